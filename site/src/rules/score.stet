// How a match to a target stands as a race begins.
import ./cube { Stake }
import ./side { Side }

pub const max_target = 7

pub type Target = Int where it is 3 | 5 | 7

// How many more buttons a sibling needs to win the match.
pub type Need = Int where 1 <= it <= max_target

// Who goes first in this race is part of the score, since it settles who does in the later ones.
pub data Score { left_needs: Need, right_needs: Need, first: Side, is_quiet: Bool = false }

pub fn Score.new(target: Target) -> Score {
  Score { left_needs: target, right_needs: target, first: :left }
}

pub fn Score.needs(self, side: Side) -> Need {
  if side == :left { @left_needs } else { @right_needs }
}

pub fn Score.has_one_short(self) -> Bool { @left_needs == 1 or @right_needs == 1 }

pub fn Score.lets_double(self, side: Side, stake: Stake) -> Bool {
  not @is_quiet and stake < @needs(side)
}

// Returns the score for the next race, or none if winning this one wins the match.
pub fn Score.after(self, winner: Side, stake: Stake) -> Score? {
  claim (result is none) == (stake >= @needs(winner))

  if stake >= @needs(winner) { return none }
  needs = @needs(winner) - stake
  Score {
    left_needs: if winner == :left { needs } else { @left_needs },
    right_needs: if winner == :right { needs } else { @right_needs },
    first: @first.other(),
    is_quiet: needs == 1 and not @has_one_short(),
  }
}
