// The two teeth side by side, on their way to coming out.
import ../art/props { ToothToken }
import ../game
import ../rules/side { Side }
import ../rules/tooth { goal }

pub view Track() {
  <section class="track sheet" aria-label="How loose the teeth are" style.--goal={goal}>
    for side in Side.all {
      looseness = game.position.tooth(side).looseness
      <div class="lane {side.name}">
        <strong>{game.name(side)}</strong>
        <div class="squares">
          <div class="covered" style.--looseness={looseness}><ToothToken/></div>
        </div>
        <span class="count">
          if looseness == goal { "Out!" } else { "{looseness} / {goal}" }
        </span>
      </div>
    }
  </section>
}
