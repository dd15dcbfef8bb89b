// The keyboard's shortcuts.
import widgets/shortcuts { Command }
import ./coach/notes { Choice }
import ./game

pub type Action = choose(Choice) | next_race

pub const commands: List<Command<Action>> = [
  Command { id: :choose(:roll(:wiggle)), label: "Wiggle gently", keys: "1" },
  Command { id: :choose(:roll(:apple)), label: "Bite an apple", keys: "2" },
  Command { id: :choose(:roll(:toffee)), label: "Chew a toffee", keys: "3" },
  Command { id: :choose(:double), label: "Double", keys: "d" },
  Command { id: :choose(:accept), label: "Accept", keys: "a" },
  Command { id: :choose(:concede), label: "Concede", keys: "c" },
  Command { id: :next_race, label: "Start the next race", keys: "n" },
]

pub fn run(action: Action) {
  match action {
    :choose(choice) => game.choose(choice)
    :next_race => game.start_next_race()
  }
}
