// The top of the review: the result, and how much of it was earned.
import ../art/fairy { Fairy }
import ../coach/tally { Tally }
import ../game
import ../rules/side { Side }
import ../screens
import ../words
import ./remarks

pub view Summary() {
  live left = tally.tally_of(game.odds, game.played.decided_races(), :left)
  live right = tally.tally_of(game.odds, game.played.decided_races(), :right)

  <section class="summary">
    <header>
      <Fairy/>
      <div class="verdict">
        <h2>{words.standing(game.played, game.setup)}</h2>
        <p>{remarks.overall(@right.cost() - @left.cost(), game.played.leader(), game.setup)}</p>
      </div>
      <PlayOn/>
    </header>
    <ReportCard side={:left} own={@left} theirs={@right}/>
    <ReportCard side={:right} own={@right} theirs={@left}/>
  </section>
}

view PlayOn() {
  fn play_on() {
    if game.played.is_over() { game.start(game.setup) } else { game.start_next_race() }
    screens.show(:board)
  }

  <button class="chunky gold" on.click={play_on()}>
    if game.played.is_over() { "Rematch" } else { "Next race" }
  </button>
}

view ReportCard(side: Side, own: Tally, theirs: Tally) {
  <article class="report sheet {side.name}">
    <h3>{game.name(side)}</h3>
    <p class="calls">
      for row in own.calls {
        <span class="tag {remarks.tone(row.verdict)}">"{row.verdict.label} ×{row.count}"</span>
      }
      if own.calls.is_empty() { <span class="tag">"No doubles to offer or answer"</span> }
    </p>
    <dl>
      <Entry label="Doubling mistakes" buttons={-own.doubling_cost}/>
      <Entry label="Treat mistakes" buttons={-own.treat_cost}/>
      <Entry label="{game.name(side.other())}’s mistakes" buttons={theirs.cost()}/>
      <Entry label="Luck" buttons={own.luck}/>
      <div class="total"><dt>"Buttons"</dt><dd>{words.signed(game.played.lead(side))}</dd></div>
    </dl>
  </article>
}

view Entry(label: Str, buttons: F64) {
  <div><dt>{label}</dt><dd>{words.average(buttons)}</dd></div>
}
