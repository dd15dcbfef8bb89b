// The middle of the table: a saucer with the stake in it, and the cube on its holder's side.
import ../game
import ../rules/position { Position }
import ../rules/side { Side }
import ../words
import ./story

// Turning by this many degrees packs buttons evenly, like the seeds of a sunflower.
const golden_angle = 137.5

pub view Stake() {
  live cube = game.position.cube

  <section class="stake" aria-label="The stake">
    <p class="race-number">{words.race_title(game.played)}</p>
    <svg class="art" viewBox="-120 -68 240 160" aria-hidden="true">
      <g class="pot {game.position.turn.name}" class.won={game.position.phase == :over}>
        <Saucer stake={@cube.stake} proposed={proposed_stake(game.position)}/>
      </g>
      if game.position.phase != :over { <Cube position={game.position}/> }
    </svg>
    <p class="amount">"{words.buttons(@cube.stake)} at stake"</p>
    <p class="holder">
      if game.position.winner() is some(winner) {
        "Won by {game.name(winner)}"
      } else if game.position.phase == :offered {
        "{game.name(game.position.turn)} offers {proposed_stake(game.position)}"
      } else if not @cube.can_go_higher() {
        "That’s the limit"
      } else {
        {story.who_may_double(game.position, game.setup)}
      }
    </p>
  </section>
}

fn proposed_stake(position: Position) -> Int {
  if position.phase == :offered { 2 * position.cube.stake } else { position.cube.stake }
}

// The buttons that an offer would add are drawn in outline.
view Saucer(stake: Int, proposed: Int) {
  live radius = 36.0 / F64(proposed + 1).sqrt()

  <circle class="saucer" r="64"/>
  <circle class="saucer-rim" r="56"/>
  for i in 0..proposed {
    distance = if proposed == 1 { 0.0 } else { 1.32 * @radius * (F64(i) + 0.5).sqrt() }
    <g
      class="wager dye-{i % 5}"
      class.proposed={i >= stake}
      transform="rotate({F64(i) * golden_angle}) translate({distance} 0) scale({@radius / 20.0})"
    >
      <circle r="20"/>
      <circle class="ridge" r="13"/>
      <path class="holes" d="M-4-4h0M4-4h0M-4 4h0M4 4h0"/>
    </g>
  }
}

// An offer pushes the cube across to the sibling who has to answer it.
view Cube(position: Position) {
  live beside: Side? = if position.phase == :offered {
    position.actor()
  } else {
    position.cube.owner
  }

  <g
    class="cube"
    class.held-left={@beside == :left}
    class.held-right={@beside == :right}
    class.offered={position.phase == :offered}
  >
    <path class="top" d="M-22-14l8-8h36l-8 8Z"/>
    <path class="flank" d="M14-14l8-8v36l-8 8Z"/>
    <rect x="-22" y="-14" width="36" height="36"/>
    <text x="-4" y="12">{proposed_stake(position)}</text>
  </g>
}
