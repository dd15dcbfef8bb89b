// What the coach's tests share.
import ../rules/moves { toffee }
import ../rules/position { Move }
import ../rules/tooth { Tooth }

// This tooth is sure to come out on its next turn, so the sibling to move has just one roll.
pub const hanging = Tooth { looseness: 23 }

// These moves leave the left tooth at 20, with one roll to beat a right tooth at 23.
pub const to_last_roll: List<Move> = [
  toffee(6, 0), toffee(6, 0), toffee(7, 0), toffee(8, 0), toffee(7, 0), toffee(8, 0),
]

// Juno doubles with two chances in three, on a roll that decides the race.
pub const last_roll_double = to_last_roll + [Move.double, Move.accept]

pub fn is_near(a: F64, b: F64) -> Bool { (a - b).abs() < 1e-9 }
