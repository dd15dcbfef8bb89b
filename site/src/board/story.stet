// Says what has just happened, what happens next, and whom the table is looking at.
import ../record { Setup }
import ../rules/dice { Treat }
import ../rules/position { Position }
import ../rules/race { Race }
import ../rules/series { Series }
import ../rules/side { Side }
import ../words

table deed(treat: Treat) -> Str {
  :wiggle => "wiggled gently"
  :apple  => "bit an apple"
  :toffee => "chewed a toffee"
}

pub fn what_happened(race: Race, setup: Setup) -> Text {
  step = race.steps.last()
    else return "{setup.name(race.position.turn.other())} goes second, and so starts one step ahead."

  name = setup.name(step.actor())
  match step.move {
    :roll(roll) if step.is_ouch() =>
      "Ouch! {name} {deed(roll.treat)}, and loses that roll and the next turn."
    :roll(roll) if race.is_over() => "{name} {deed(roll.treat)}, and out it came!"
    :roll(roll) => "{name} {deed(roll.treat)}: {words.roll_result(roll)}."
    :rest => "{name} sat out with the ice pack, and feels fine again."
    :double => "{name} doubles the stake to {words.buttons(2 * step.before.cube.stake)}!"
    :accept => "{name} accepts, and now holds the cube."
    :concede => "{name} concedes."
  }
}

pub fn what_is_next(played: Series, setup: Setup) -> Text {
  if played.is_over() { return words.standing(played, setup) }
  position = played.position()
  name = setup.name(position.actor())
  match position.phase {
    :over => "{name} wins {words.buttons(position.cube.stake)}"
    :offered => "Will {name} accept?"
    :playing => if position.can_roll() { "{name}’s turn" } else { "{name} needs the ice pack" }
  }
}

pub fn who_may_double(position: Position, setup: Setup) -> Text {
  if position.is_quiet() { return "Quiet race: no doubling" }
  match Side.all.filter(side => position.may_double(side)) {
    [] => "Nobody may double"
    [side] => "Only {setup.name(side)} may double"
    else => "Either may double"
  }
}

// Returns whose panel is lit, and whose color the headline has.
pub fn spotlight(played: Series) -> Side? {
  // Once the match is over, that's whoever has the most buttons, and nobody in a draw.
  claim every side: Side {
    if played.is_over() {
      (result == side) == (played.buttons_won(side) > played.buttons_won(side.other()))
    }
  }

  if played.is_over() { played.leader() } else { played.position().actor() }
}
