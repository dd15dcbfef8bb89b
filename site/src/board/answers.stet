// The buttons beside the prompt, which are for everything but rolling.
import ../game
import ../rules/cube { max_stake }

pub view Answers() {
  live stake = game.position.cube.stake

  if game.played.has_next_race() {
    <button class="chunky gold" on.click={game.start_next_race()}>"Next race"</button>
  }
  if not game.is_asking { return }
  if game.position.phase == :offered {
    <button class="chunky" on.click={game.choose(:concede)}>"Concede {@stake}"</button>
    <button class="chunky" on.click={game.choose(:accept)}>
      "Accept, and play for {2 * @stake}"
    </button>
  } else if game.position.allows(:double) {
    <span>"Pick a treat, or first"</span>
    <button class="chunky gold" on.click={game.choose(:double)}>"Double to {2 * @stake}"</button>
  } else if @stake == max_stake {
    <span>"Pick a treat. The stake can go no higher."</span>
  } else {
    <span>"Pick a treat. {game.name(game.position.turn.other())} holds the cube."</span>
  }
}
