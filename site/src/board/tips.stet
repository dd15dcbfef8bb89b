// The coach at the side of the table, who only speaks during a race if she's asked.
import ../art/fairy { Fairy }
import ../coach/calls
import ../coach/notes { Choice }
import ../coach/odds { Odds }
import ../coach/rivals { Rival }
import ../game
import ../preferences
import ../review/remarks
import ../rules/position { Position }
import ../rules/series { Series }
import ../rules/side { Side }
import ../words

pub view Tips() {
  <aside class="tips" aria-label="The coach">
    <Fairy/>
    <Tip key={game.position}/>
    if preferences.shows_odds { <Chances/> }
    <label>
      <input
        type="checkbox"
        role="switch"
        checked={preferences.shows_odds}
        on.change={preferences.show_odds(checked)}
      />
      "Show the odds"
    </label>
  </aside>
}

view Tip() {
  var was_asked = false

  <div class="tip" aria-live="polite">
    if game.played.current.is_over() {
      <FirstWord/>
    } else if @was_asked and game.is_asking {
      <p>{tip(game.odds, game.played)}</p>
    } else {
      <button disabled={not game.is_asking} on.click={@was_asked = true}>"Ask the coach"</button>
    }
  </div>
}

// As soon as a race ends, the coach gives her verdict on its last offer and the answer to it.
view FirstWord() {
  live exchange = calls.last_exchange(game.odds, game.played.current)

  <p class="first-word">
    for i, call in @exchange key i {
      <span>
        "{remarks.title(call.note, game.setup)}: "
        <span class="tag {remarks.tone(call.verdict)}">{call.verdict.label}</span>
      </span>
    }
    if @exchange.is_empty() { "Nobody doubled. My review says whether anyone should have." }
  </p>
}

const gamble_warning = "That’s best for buttons, but risks a match that’s already yours"

// The coach advises what Otto would do, since that's proved to give nothing away.
fn tip(odds: Odds, played: Series) -> Text {
  spec now = played.position()

  // She warns just when following her would leave a safe match unsafe, unless the race is certain.
  claim if Rival.otto.choose(odds, now) returns choice {
    result.ends_with("That’s best for buttons, but risks a match that’s already yours.")
      == (played.is_safe_for(now.actor(), now.cube.stake)
        and not played.is_safe_for(now.actor(), stake_after(now, choice))
        and words.chance_as_percent(odds.chance(now, now.actor())) != "100%")
  }

  position = played.position()
  (side, stake) = (position.actor(), position.cube.stake)
  is_gamble = played.is_safe_for(side, stake)
    and not played.is_safe_for(side, 2 * stake)
    and words.chance_as_percent(odds.chance(position, side)) != "100%"
  deed: Text = match Rival.otto.choose(odds, position) {
    :roll(treat) => "just go for the {words.treat_name(treat).lower_ascii()}"
    :double if is_gamble => "double now. {gamble_warning}"
    :double => "double now"
    :accept if is_gamble => "accept. {gamble_warning}"
    :accept => "accept"
    :concede if played.hangs_on_accepting() => "concede. That saves buttons, but loses the match"
    :concede => "concede"
    :rest => panic("nobody is asked about the ice pack")
  }

  "Your chance is {chances_of(odds, position, side)}. I’d {deed}."
}

// Returns the stake that a choice leaves, if any offer that it makes is accepted.
spec fn stake_after(position: Position, choice: Choice) -> Int {
  next = position.after(choice.with_dice(0, 0))
  (if next.phase == :offered { next.after(:accept) } else { next }).cube.stake
}

fn chances_of(odds: Odds, position: Position, side: Side) -> Text {
  in_race = words.chance_as_percent(odds.chance(position, side))
  in_match = odds.match_chance(position, side) else return in_race
  "{in_race} in this race, and {words.chance_as_percent(in_match)} in the match"
}

view Chances() {
  <p class="chances" class.both={game.unit == :points}>
    for side in Side.all {
      <strong class={side.name}>
        "{game.name(side)} {chances_of(game.odds, game.position, side)}"
      </strong>
    }
  </p>
}
