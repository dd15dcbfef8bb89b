// What the coach's figures are counted in. Names keep to these words:
//
// - A "chance" runs from 0 to 1.
// - "Points" are percentage points of the chance to win the match, and run from 0 to 100.
// - A "worth", a cost or luck is in buttons or in points, whichever `unit_of` says.
// - A "share" is a fraction of the stake. Winning the stake is 1, and losing it is -1.
// - "Millionths" are a share or a worth as a whole number.
import ../rules/position { Position }
import ../rules/series { Series }

pub type Unit = buttons | points

// The coach plays for buttons, unless there's a score to mind. She then plays to win the match.
pub fn unit_of(position: Position) -> Unit {
  if position.score is none { :buttons } else { :points }
}

// The solver's rounding can leave a sure win just short of 1.
pub fn is_certain(chance: F64) -> Bool { chance >= 1.0 - 1e-9 }

// A match keeps to one unit, so the page can word all of its figures by the present position's.
pub proof fn one_unit_for_a_match(played: Series) {
  spec unit = if played.length is :first_to(_) { Unit.points } else { Unit.buttons }
  claim unit_of(played.position()) == unit
  claim every race in played.finished + [played.current] {
    unit_of(race.position) == unit and every step in race.steps { unit_of(step.before) == unit }
  }
}
