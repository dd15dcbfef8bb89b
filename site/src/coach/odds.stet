// Reads the solver's answers for any position, including one in the middle of an offer.
import ../rules/cube { Limit, max_stake }
import ../rules/dice { Treat }
import ../rules/position { Position }
import ../rules/score { Score, Target }
import ../rules/side { Side }
import ./scores { Scores, Span }
import ./solver { Solution }

pub type StakeWorth = Int where 0 <= it <= 64_000_000

pub type Odds { limit: Limit, solution: Solution, scores: Scores }

// These are only for races that are played for buttons, under this limit.
pub fn Odds.new(limit: Limit = max_stake) -> Odds {
  Odds { limit, solution: solver.solve(limit), scores: Scores() }
}

// Adds every score of a match to this target, which for 7 is some twenty times the work.
pub fn Odds.with_target(self, target: Target) -> Odds {
  require @limit == max_stake

  Odds { limit: @limit, solution: @solution, scores: scores.solve(@solution, target) }
}

pub fn Odds.covers(self, position: Position) -> Bool {
  if position.cube.limit != @limit { return false }
  score = position.score else return true
  @scores.has(score)
}

// Returns the chance that this sibling's tooth comes out first, if the race is played to its end.
pub fn Odds.chance(self, position: Position, side: Side) -> F64 {
  claim never panics
  claim 0.0 <= result <= 1.0

  (mine, theirs) = (position.tooth(position.turn), position.tooth(position.turn.other()))
  chance = if mine.is_out() { 1.0 } else { @solution.first_out_chance(mine, theirs) }
  if side == position.turn { chance } else { 1.0 - chance }
}

// Returns this sibling's chance of winning a match to a target, if both play perfectly from here.
pub fn Odds.match_chance(self, position: Position, side: Side) -> F64? {
  @span(position, side)?.at(@share(position, side))
}

fn Odds.span(self, position: Position, side: Side) -> Span? {
  @scores.outlook(try position.score, side).span(position.cube.stake)
}

// Returns how many buttons this sibling wins on average, if both play perfectly from here. In a
// match to a target, it's their match chance instead, in points. See units.stet.
pub fn Odds.worth(self, position: Position, side: Side) -> F64 {
  @worth_of_share(position, side, @share(position, side))
}

pub fn Odds.worth_of_share(self, position: Position, side: Side, share: F64) -> F64 {
  span = @span(position, side) else return F64(position.cube.stake) * share
  100.0 * span.at(share)
}

// Returns what one stake is worth, in millionths of a button or of a percentage point.
pub fn Odds.stake_worth(self, position: Position) -> StakeWorth {
  require @covers(position)
  claim never panics
  claim if position.score is none { result == position.cube.stake * 1_000_000 }

  span = @span(position, position.turn) else return position.cube.stake * 1_000_000
  (100.0 * span.half_gap() * 1e6).round().to_int() else panic("a chance is always a number")
}

// No double that's accepted is worth more stakes than this, either way. It's the most that a Rise
// can make of a whole stake: a base of 4, plus a scale of 5.
pub const max_share = 9

// Returns the same as `worth`, as a share of the stake.
pub fn Odds.share(self, position: Position, side: Side) -> F64 {
  require @covers(position)
  claim never panics
  claim result.abs()
    <= if position.phase != :offered {
      1.0
    } else if position.score is none {
      2.0
    } else {
      F64(max_share)
    }

  share = match position.phase {
    :playing => @movers_share(position)
    :offered => min(1.0, @share_if_accepted(position))
    :over => 1.0
  }

  if side == position.turn { share } else { -share }
}

// Returns what a pending offer is worth to whoever made it if it's accepted, as a share of the
// stake before it.
pub fn Odds.share_if_accepted(self, position: Position) -> F64 {
  require @covers(position) and position.phase == :offered
  claim never panics
  claim result.abs() <= F64(max_share)

  doubled = @movers_share(position.after(:accept))
  score = position.score else return 2.0 * doubled
  @scores.outlook(score, position.turn).rise(position.cube.stake).apply(doubled)
}

fn Odds.movers_share(self, position: Position) -> solver.MoversShare {
  turn = position.turn
  solution = if position.score is some(score) {
    @scores.outlook(score, turn).solution
  } else {
    @solution
  }

  solution.share(position.tooth(turn), position.tooth(turn.other()), position.cube, turn)
}

// Returns what choosing this treat is worth to the sibling who is about to roll.
pub fn Odds.worth_of_treat(self, position: Position, treat: Treat) -> F64 {
  @worth_of_share(position, position.turn, @share_of_treat(position, treat))
}

pub fn Odds.share_of_treat(self, position: Position, treat: Treat) -> F64 {
  require @covers(position) and position.can_roll()
  claim never panics

  // This is the average of 36 shares, none of them over 1. The extra 0.01 is room for rounding.
  claim result.abs() <= 1.01

  rolls = dice.all_rolls(treat)
  var total = 0.0
  for i, roll in rolls {
    // The proof lets each roll add 0.001 for rounding. A sum's rounding error grows with its size,
    // so it needs a fixed bound too, and 37 is the next whole number above 36 × 1.001.
    invariant -37.0 <= total <= 37.0 and total.abs() <= 1.001 * F64(i)

    total += @share(position.after(:roll(roll)), position.turn)
  }

  total / F64(rolls.size)
}

// The odds don't favor a seat. Swapping the siblings' teeth, turn, cube and score swaps their odds.
pub proof fn seats_are_alike(odds: Odds, one: Position, swapped: Position, side: Side) {
  require swapped.tooth(:left) == one.tooth(:right) and swapped.tooth(:right) == one.tooth(:left)
  require swapped.turn != one.turn and swapped.phase == one.phase
  require swapped.cube.stake == one.cube.stake and swapped.cube.owner == one.cube.owner?.other()
  require swapped.cube.limit == one.cube.limit
  require odds.covers(one)
    and swapped.score == one.score.map(score => Score {
      left_needs: score.right_needs,
      right_needs: score.left_needs,
      first: score.first.other(),
      is_quiet: score.is_quiet,
    })

  claim odds.share(one, side) == odds.share(swapped, side.other())
  claim odds.chance(one, side) == odds.chance(swapped, side.other())
  claim identical(odds.match_chance(one, side), odds.match_chance(swapped, side.other()))
}
