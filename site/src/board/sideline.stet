// The coach at the side of the table, who only speaks during a race if she's asked.
import ../art/fairy { Fairy }
import ../coach/calls
import ../game
import ../preferences
import ../review/remarks
import ../rules/side { Side }
import ./tips

pub view Sideline() {
  <aside class="tips" aria-label="The coach">
    <Fairy/>
    <Tip key={game.position}/>
    if preferences.shows_odds { <Chances/> }
    <label>
      <input
        type="checkbox"
        role="switch"
        checked={preferences.shows_odds}
        on.change={preferences.show_odds(checked)}
      />
      "Show the odds"
    </label>
  </aside>
}

view Tip() {
  var was_asked = false

  <div class="tip" aria-live="polite">
    if game.played.current.is_over() {
      <FirstWord/>
    } else if @was_asked and game.is_asking {
      <p>{tips.tip(game.odds, game.played)}</p>
    } else {
      <button disabled={not game.is_asking} on.click={@was_asked = true}>"Ask the coach"</button>
    }
  </div>
}

// As soon as a race ends, the coach gives her verdict on its last offer and the answer to it.
view FirstWord() {
  live exchange = calls.last_exchange(game.odds, game.played.current)

  <p class="first-word">
    for i, call in @exchange key i {
      <span>
        "{remarks.title(call.note, game.setup)}: "
        <span class="tag {remarks.tone(call.verdict)}">{call.verdict.label}</span>
      </span>
    }
    if @exchange.is_empty() { "Nobody doubled. My review says whether anyone should have." }
  </p>
}

view Chances() {
  <p class="chances" class.both={game.unit == :points}>
    for side in Side.all {
      <strong class={side.name}>
        "{game.name(side)} {tips.chances_of(game.odds, game.position, side)}"
      </strong>
    }
  </p>
}
