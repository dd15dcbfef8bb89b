// The coach at the side of the table, who only speaks during a race if she's asked.
import ../art/fairy { Fairy }
import ../coach/grade
import ../coach/notes
import ../coach/odds { Odds }
import ../game
import ../preferences
import ../review/remarks
import ../rules/position { Position }
import ../rules/side { Side }
import ../words

pub view Tips() {
  <aside class="tips" aria-label="The coach">
    <Fairy/>
    <Tip key={game.played.current.steps.size}/>
    if preferences.shows_odds { <Chances/> }
    <label>
      <input
        type="checkbox"
        role="switch"
        checked={preferences.shows_odds}
        on.change={preferences.show_odds(checked)}
      />
      "Show the odds"
    </label>
  </aside>
}

view Tip() {
  var was_asked = false

  <div class="tip" aria-live="polite">
    if game.played.current.is_over() {
      <FirstWord/>
    } else if @was_asked and game.is_asking {
      <p>{tip(game.odds, game.position)}</p>
    } else {
      <button disabled={not game.is_asking} on.click={@was_asked = true}>"Ask the coach"</button>
    }
  </div>
}

// As soon as a race ends, the coach gives her verdict on its last offer and the answer to it.
view FirstWord() {
  live all_notes = notes.notes_on(game.odds, game.played.current.steps)

  <p class="first-word">
    if @all_notes.find_last_where(note => note.choice == :double) is some(offer) {
      for i, note in @all_notes[offer..offer + 2] key i {
        verdict = note.call() else continue
        <span>
          "{remarks.title(note, game.setup)}: "
          <span class="tag {remarks.tone(verdict)}">{verdict.label}</span>
        </span>
      }
    } else {
      "Nobody doubled. My review says whether anyone should have."
    }
  </p>
}

fn tip(odds: Odds, position: Position) -> Text {
  opening = "Your chance is {words.percent(odds.chance(position, position.actor()))}."
  advice = grade.advice(odds, position)
  if position.phase == :offered {
    return if advice != :collect { "{opening} I’d accept." } else { "{opening} I’d concede." }
  }

  if advice is :raise | :collect { return "{opening} I’d double now." }
  treat = words.treat_name(grade.best_treat(odds, position)).lower_ascii()
  "{opening} I’d just go for the {treat}."
}

view Chances() {
  <p class="chances">
    for side in Side.all {
      <strong class={side.name}>
        "{game.name(side)} {words.percent(game.odds.chance(game.position, side))}"
      </strong>
    }
  </p>
}
