// One sibling's side of the table.
import ../art/face { Face, Mood }
import ../art/props { TreatPicture }
import ../game
import ../rules/race { Step }
import ../rules/series { Series }
import ../rules/side { Side }
import ../rules/tooth { ouch_level }
import ../words
import ./story

pub view Sibling(side: Side) {
  live tooth = game.position.tooth(side)
  live turns = game.played.current.steps.filter(step => step.is_turn_of(side))

  <section
    class="sibling {side.name}"
    class.active={story.spotlight(game.played) == side}
    aria-label={game.name(side)}
  >
    <Face
      tooth={@tooth}
      hair={face.hair_of(side, game.setup.rival)}
      mood={mood_of(game.played, side)}
    />
    <div class="facts">
      <h2>{game.name(side)}</h2>
      <p class="winnings">"{words.buttons(game.played.buttons_won(side))} won"</p>
      <SorenessMeter soreness={@tooth.soreness}/>
      <div class="last-turn">
        if @turns.last() is some(step) { <LastTurn step={step} key={@turns.size}/> }
      </div>
    </div>
  </section>
}

fn mood_of(played: Series, side: Side) -> Mood {
  position = played.position()
  match position.phase {
    :over => match story.spotlight(played) {
      some(winner) => if winner == side { :proud } else { :worried }
      none => :keen
    }
    :offered => if position.turn == side { :sly } else { :worried }
    :playing => if position.tooth(side).needs_ice() { :hurting } else { :keen }
  }
}

view SorenessMeter(soreness: Int) {
  <div class="soreness">
    <p>"Soreness {soreness} of {ouch_level}"</p>
    <div class="pips">
      for level in 1..=ouch_level { <span class.lit={level <= soreness}></span> }
    </div>
  </div>
}

view LastTurn(step: Step) {
  if step.move is :roll(roll) {
    <TreatPicture treat={roll.treat}/>
    <span class="die progress" class.lost={step.is_ouch()}>{roll.progress()}</span>
    <span class="die sore">{words.signed(roll.soreness())}</span>
  } else {
    <span>"Sat out a turn"</span>
  }
}
