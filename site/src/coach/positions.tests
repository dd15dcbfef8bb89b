// What the coach's tests share.
import ../rules/tooth { Tooth }

// This tooth is sure to come out on its next turn, so the sibling to move has just one roll.
pub const hanging = Tooth { looseness: 23 }

pub fn is_near(a: F64, b: F64) -> Bool { (a - b).abs() < 1e-9 }
