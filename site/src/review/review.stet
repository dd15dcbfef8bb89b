// The coach's review. It leaves out a race that's still being played.
import widgets/tabs
import ../coach/calls
import ../coach/turns
import ../game
import ../rules/race { Race }
import ../words
import ./chart { Chart }
import ./log { MoveLog }
import ./moments { MomentCards }
import ./summary { Summary }

pub view Review() {
  live races = game.played.decided_races()

  // A finished match is read from its start. Between races, the latest one is the news.
  var chosen = if game.played.is_over() { 0 } else { @races.size - 1 }

  // Another tab may since have replaced the match with one that has fewer races.
  live selected = min(@chosen, @races.size - 1)

  <Summary/>
  <section class="races sheet">
    <tabs.Tabs
      id="races"
      aria-label="Races"
      items={List.filled_by(@races.size, i => i)}
      selected={@selected}
      on.select={@chosen = value}
    >
      view label(index) { "Race {index + 1}" }
    </tabs.Tabs>
    <tabs.Panel id="races" class="race">
      if @races.get(@selected) is some(race) { <RaceReview race={race} key={@selected}/> }
    </tabs.Panel>
  </section>
}

view RaceReview(race: Race) {
  live all_turns = turns.turns_of(game.odds, race)
  live moments = calls.moments_in(@all_turns)

  <h2>{outcome(race)}</h2>
  <Chart turns={@all_turns} moments={@moments} ending={race.position}/>
  <MomentCards moments={@moments}/>
  <p class="muted">
    match game.unit {
      :buttons => "Each figure is the buttons that a choice wins on average, over every way that the dice could fall, if both play perfectly from there."
      :points => "Each option’s figure is the chance of winning the match, if both play perfectly from there. Costs and luck are in percentage points. The chart, and every other chance, is for this race alone."
    }
  </p>
  <details>
    <summary>"Every move"</summary>
    <MoveLog race={race}/>
  </details>
}

fn outcome(race: Race) -> Text {
  (winner, loser) = (game.name(race.position.turn), game.name(race.position.turn.other()))
  prize = words.buttons(race.position.cube.stake)
  if race.was_conceded() {
    "{loser} conceded {prize} to {winner}"
  } else {
    "{winner}’s tooth came out, for {prize}"
  }
}
