// The top of the review: the result, and how much of it was earned.
import ../art/fairy { Fairy }
import ../coach/grade
import ../coach/tally { Tally }
import ../game
import ../rules/side { Side }
import ../screens
import ../words
import ./remarks
import ./rematch

pub view Summary() {
  live races = game.played.decided_races()
  live left = tally.tally_of(game.odds, @races, :left)
  live right = tally.tally_of(game.odds, @races, :right)

  <section class="summary">
    <header>
      <Fairy/>
      <div class="verdict">
        <h2>{words.standing(game.played, game.setup)}</h2>
        <p>
          {remarks.overall(
            @left.costs,
            @right.costs,
            game.unit,
            @races.size,
            game.played.leader(),
            game.setup,
          )}
        </p>
      </div>
      <PlayOn/>
    </header>
    <ReportCard side={:left} own={@left} theirs={@right}/>
    <ReportCard side={:right} own={@right} theirs={@left}/>
    if game.unit == :points {
      <p class="units">"These figures are percentage points of the chance to win the match."</p>
    }
  </section>
}

view PlayOn() {
  fn play_on() {
    if game.played.is_over() {
      rematch.ask()
    } else {
      game.start_next_race()
      screens.show(:board)
    }
  }

  <button class="chunky gold" on.click={play_on()}>
    if game.played.is_over() { "Rematch" } else { "Next race" }
  </button>
}

view ReportCard(side: Side, own: Tally, theirs: Tally) {
  <article class="report sheet {side.name}">
    <h3>{game.name(side)}</h3>
    <p class="calls">
      for row in own.calls {
        <span class="tag {remarks.tone(row.verdict)}">"{row.verdict.label} ×{row.count}"</span>
      }
      if own.calls.is_empty() { <span class="tag">"No doubles to offer or answer"</span> }
    </p>
    <dl>
      if game.unit == :points {
        <div><dt>"Even start"</dt><dd>{tally.even_start_points.to_fixed(2)}</dd></div>
      }
      <Entry label="Doubling mistakes" millionths={-own.costs.doubling_mistakes}/>
      <Entry label="Treat mistakes" millionths={-own.costs.treat_mistakes}/>
      <Entry label="{game.name(side.other())}’s mistakes" millionths={theirs.costs.mistakes()}/>
      <Entry label="Close calls" millionths={theirs.costs.close_calls - own.costs.close_calls}/>
      <div><dt>"Luck"</dt><dd>{words.average(own.luck)}</dd></div>
      <Total side={side}/>
    </dl>
  </article>
}

view Total(side: Side) {
  <div class="total">
    match game.unit {
      :buttons => {
        <dt>"Buttons"</dt>
        <dd>{words.signed(game.played.lead(side))}</dd>
      }
      :points => if game.played.decided_races().last() is some(race) {
        <dt>"Match chance"</dt>
        <dd>{words.points_as_percent(tally.points_after(game.odds, race, side))}</dd>
      }
    }
  </div>
}

view Entry(label: Str, millionths: Int) {
  <div><dt>{label}</dt><dd>{words.average(grade.from_millionths(millionths))}</dd></div>
}
