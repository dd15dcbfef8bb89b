// The buttons beside the prompt, which are for everything but rolling.
import ../coach/notes { Choice }
import ../game
import ../screens
import ./story

pub view Answers() {
  if game.position.phase == :over {
    <AfterRace/>
  } else if game.is_asking {
    <CubeChoices stake={game.position.cube.stake}/>
  }
}

view AfterRace() {
  <button class="chunky" class.gold={game.played.is_over()} on.click={screens.show(:review)}>
    "Coach’s review"
  </button>
  if game.played.has_next_race() {
    <button class="chunky gold" on.click={game.start_next_race()}>"Next race"</button>
  }
}

view CubeChoices(stake: Int) {
  if game.position.phase == :offered {
    <ChoiceButton choice={:concede} label="Concede {stake}"/>
    <ChoiceButton choice={:accept} label="Accept, and play for {2 * stake}"/>
  } else if game.position.allows(:double) {
    <span>"Pick a treat, or first"</span>
    <ChoiceButton choice={:double} label="Double to {2 * stake}"/>
  } else if not game.position.cube.can_go_higher() {
    <span>"Pick a treat. The stake can go no higher."</span>
  } else if game.position.cube.owner is some(owner) and game.position.may_double(owner) {
    <span>"Pick a treat. {game.name(owner)} holds the cube."</span>
  } else {
    <span>"Pick a treat. {story.who_may_double(game.position, game.setup)}."</span>
  }
}

view ChoiceButton(choice: Choice, label: Str) {
  <button
    class="chunky"
    class.gold={choice == :double}
    aria-disabled={not game.can_choose}
    on.click={game.choose(choice)}
  >
    {label}
  </button>
}
