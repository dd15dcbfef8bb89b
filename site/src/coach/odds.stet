// Reads the solver's answers for any position, including one in the middle of an offer.
import ../rules/dice { Treat }
import ../rules/position { Position }
import ../rules/side { Side }
import ./solver { Solution }

pub type Odds { solution: Solution }

pub fn Odds.new() -> Odds { Odds { solution: solver.solve() } }

// Returns the chance that this sibling's tooth comes out first, if the race is played to its end.
pub fn Odds.chance(self, position: Position, side: Side) -> F64 {
  claim never panics
  claim 0.0 <= result <= 1.0

  (mine, theirs) = (position.tooth(position.turn), position.tooth(position.turn.other()))
  chance = if mine.is_out() { 1.0 } else { @solution.first_out_chance(mine, theirs) }
  if side == position.turn { chance } else { 1.0 - chance }
}

// Returns how many buttons this sibling wins on average, if both play perfectly from here.
pub fn Odds.worth(self, position: Position, side: Side) -> F64 {
  F64(position.cube.stake) * @share(position, side)
}

// Returns the same, as a share of the stake.
pub fn Odds.share(self, position: Position, side: Side) -> F64 {
  claim never panics
  claim result.abs() <= if position.phase == :offered { 2.0 } else { 1.0 }

  share = match position.phase {
    :playing => @movers_share(position)
    :offered => min(1.0, 2.0 * @movers_share(position.after(:accept)))
    :over => 1.0
  }

  if side == position.turn { share } else { -share }
}

fn Odds.movers_share(self, position: Position) -> solver.Value {
  turn = position.turn
  @solution.share(position.tooth(turn), position.tooth(turn.other()), position.cube, turn)
}

// Returns what choosing this treat is worth to the sibling who is about to roll.
pub fn Odds.worth_of_treat(self, position: Position, treat: Treat) -> F64 {
  F64(position.cube.stake) * @share_of_treat(position, treat)
}

pub fn Odds.share_of_treat(self, position: Position, treat: Treat) -> F64 {
  require position.can_roll()
  claim never panics
  claim result.abs() <= 1.01

  rolls = dice.all_rolls(treat)
  var total = 0.0
  for i, roll in rolls {
    invariant -37.0 <= total <= 37.0 and total.abs() <= 1.001 * F64(i)

    total += @share(position.after(:roll(roll)), position.turn)
  }

  total / F64(rolls.size)
}

// The odds don't favor a seat. Swapping the siblings' teeth, turn and cube swaps their odds.
pub proof fn seats_are_alike(odds: Odds, one: Position, swapped: Position, side: Side) {
  require swapped.tooth(:left) == one.tooth(:right) and swapped.tooth(:right) == one.tooth(:left)
  require swapped.turn != one.turn and swapped.phase == one.phase
  require swapped.cube.stake == one.cube.stake and swapped.cube.owner == one.cube.owner?.other()

  claim odds.share(one, side) == odds.share(swapped, side.other())
  claim odds.chance(one, side) == odds.chance(swapped, side.other())
}
