// Works out what every position is worth when both siblings play as well as they can.
//
// A tooth never returns to a state that it has been in, so the solver can start at the finish and
// work backward, weighing every fall of the dice. Nothing is sampled or estimated.
import ../rules/cube { Cube, Limit, Stake }
import ../rules/dice { Treat }
import ../rules/side { Side }
import ../rules/tooth { Tooth, goal, ouch_level }

const soreness_levels = ouch_level + 1
const stage_count = goal * soreness_levels

// Numbers a tooth's states so that every turn leads to a higher stage. An ouch and then the ice
// pack leave the looseness as it was, so within one looseness, no soreness at all comes last.
fn stage_of(tooth: Tooth) -> Int {
  tooth.looseness * soreness_levels + (tooth.soreness + ouch_level) % soreness_levels
}

fn tooth_at(stage: Int) -> Tooth {
  Tooth { looseness: stage / soreness_levels, soreness: (stage + 1) % soreness_levels }
}

// The solver relies on this, and it's also why no race goes on forever.
pub proof fn every_turn_advances(tooth: Tooth, roll: dice.Roll) {
  require not tooth.is_out()
  claim stage_of(if tooth.needs_ice() { tooth.iced() } else { tooth.after(roll) }) > stage_of(tooth)
}

// The solver sees a cube from the side of whoever is to move, as a "grip". That's how many times
// the stake has been doubled, and it's negative if the other sibling holds the cube.
pub const max_grip = doublings(cube.max_stake)
const grip_count = 2 * max_grip + 1

pub fn doublings(stake: Int) -> Int { stake.trailing_zeros() }

fn grip_of(cube: Cube, side: Side) -> Int {
  if cube.owner == side { doublings(cube.stake) } else { -doublings(cube.stake) }
}

// The share of the stake that the sibling to move wins on average.
pub type MoversShare = F64 where -1.0 <= it <= 1.0

// One sibling's share for each pair of teeth, with the cube in one place.
pub type Table { shares: List<MoversShare> }
  claim @shares.size == stage_count * stage_count

fn index_of(mine: Int, theirs: Int) -> Int { mine * stage_count + theirs }

// One sibling's table for each grip. Wherever nobody can double any more, they share one table.
pub type Solution { tables: List<Frozen<Table>> }
  claim @tables.size == grip_count

fn Solution.at_grip(self, grip: Int) -> edit Frozen<Table> { @tables[grip + max_grip] }

// Returns the share of the stake that `side`, whose turn is starting, wins on average.
pub fn Solution.share(self, mine: Tooth, theirs: Tooth, cube: Cube, side: Side) -> MoversShare {
  require not mine.is_out() and not theirs.is_out()
  claim never panics

  @at_grip(grip_of(cube, side)).shares[index_of(stage_of(mine), stage_of(theirs))]
}

// Returns the chance that the tooth whose turn is starting comes out first, if nobody concedes.
// That's the race at the highest stake, where no double is left to offer.
pub fn Solution.first_out_chance(self, mine: Tooth, theirs: Tooth) -> F64 {
  require not mine.is_out() and not theirs.is_out()
  claim never panics
  claim 0.0 <= result <= 1.0

  (@at_grip(max_grip).shares[index_of(stage_of(mine), stage_of(theirs))] + 1.0) / 2.0
}

// Where a turn can leave a tooth: out, or at one of these stages, each with its chance.
pub type Spread { out_chance: F64, stages: List<(Int, F64)> }

// Returns a spread for each way that a sibling with this tooth may spend a turn.
fn options(tooth: Tooth) -> List<Spread> {
  if tooth.needs_ice() {
    return [Spread { out_chance: 0.0, stages: [(stage_of(tooth.iced()), 1.0)] }]
  }

  Treat.all.map(treat => spread_of(tooth, treat))
}

fn spread_of(tooth: Tooth, treat: Treat) -> Spread {
  rolls = dice.all_rolls(treat)
  var counts = Map<Int, Int>()
  for roll in rolls {
    next = tooth.after(roll)
    if not next.is_out() { counts.get_or_insert(stage_of(next), 0) += 1 }
  }

  stages = counts.map((stage, count) => (stage, F64(count) / F64(rolls.size)))
  Spread { out_chance: tooth.out_chance(treat), stages }
}

pub fn all_options() -> List<List<Spread>> {
  List.filled_by(stage_count, stage => options(tooth_at(stage)))
}

// Turns a share of the doubled stake into a share of the stake before it. For buttons, that's just
// twice as much. At a score, a double can change a win more than a loss, so there's a base too.
//
// The bounds aren't a rule of the game. They're there so that a share has a range, which the proofs
// need, and they're the next whole numbers above the steepest rise in a match to 7. That has a base
// of 3.002 and a scale of 4.002 (see scores.tests). A longer match might need wider ones.
pub data Rise { base: F64, scale: F64 } where -4.0 <= base <= 4.0 and 0.0 < scale <= 5.0

pub fn Rise.apply(self, share: MoversShare) -> F64 { @base + @scale * share }

// A double that a sibling may offer, with their table for when it has been accepted.
data Offer { rise: Rise, accepted: Frozen<Table> }

fn Solution.offer(self, grip: Int, rise: Rise) -> Offer {
  Offer { rise, accepted: @at_grip(-(grip + 1)) }
}

// Playing for buttons, both siblings have the same solution. Doubling leads to a higher stake, so
// the stakes are solved from the top.
pub fn solve(limit: Limit) -> Solution {
  spreads = all_options()
  var solution = Solution { tables: List.filled(grip_count, solve_cube(spreads, none, none).0) }
  for grip in reverse 0..max_grip {
    if not cube.can_double(1 << grip, limit) { continue }
    offer = solution.offer(grip, Rise { base: 0.0, scale: 2.0 })
    (holder, other) = solve_cube(spreads, offer, if grip == 0 { offer } else { none })
    solution.at_grip(grip) = holder
    solution.at_grip(-grip) = other
  }

  solution
}

// Returns each sibling's solution for a race at some score, given the one for buttons. `rise_for`
// is none wherever the score bars a double, and then all that's left to play for is the tooth.
pub fn solve_at_score(
  spreads: [List<Spread>],
  for_buttons: Solution,
  rise_for: fn(Side, Stake) -> Rise?,
) -> (Solution, Solution) {
  var left = Solution { tables: List.filled(grip_count, for_buttons.at_grip(max_grip)) }
  var right = copy left
  for grip in reverse 0..max_grip {
    stake: Stake = 1 << grip
    lefts = rise_for(:left, stake).map(rise => left.offer(grip, rise))
    rights = rise_for(:right, stake).map(rise => right.offer(grip, rise))
    if grip == 0 {
      if lefts is none and rights is none { continue }
      (left.at_grip(0), right.at_grip(0)) = solve_cube(spreads, lefts, rights)
      continue
    }

    if lefts is not none {
      (left.at_grip(grip), right.at_grip(-grip)) = solve_cube(spreads, lefts, none)
    }

    if rights is not none {
      (right.at_grip(grip), left.at_grip(-grip)) = solve_cube(spreads, rights, none)
    }
  }

  (left, right)
}

// Returns both siblings' tables for one place of the cube, given the double that each may offer.
fn solve_cube(
  spreads: [List<Spread>],
  one: Offer?,
  other: Offer?,
) -> (Frozen<Table>, Frozen<Table>) {
  var ones = List<MoversShare>.filled(stage_count * stage_count, 0.0), others = copy ones
  last = stage_count - 1
  for total in reverse 0..=2 * last {
    for mine in max(0, total - last)..=min(total, last) {
      theirs = total - mine
      ones[index_of(mine, theirs)] = best_share(mine, theirs, spreads[mine], others, one)
      others[index_of(mine, theirs)] = best_share(mine, theirs, spreads[mine], ones, other)
    }
  }

  (Frozen.of(Table { shares: ones }), Frozen.of(Table { shares: others }))
}

fn best_share(
  mine: Int,
  theirs: Int,
  spreads: [Spread],
  replies: [MoversShare],
  offer: Offer?,
) -> MoversShare {
  var best = -1.0
  for spread in spreads { best = max(best, share_of(spread, theirs, replies)) }
  if offer is some(double) and not tooth_at(mine).needs_ice() {
    if_accepted = double.rise.apply(double.accepted.shares[index_of(mine, theirs)])
    best = max(best, min(if_accepted, 1.0))
  }

  // Rounding can carry a sure win just past the whole stake.
  min(best, 1.0)
}

fn share_of(spread: Spread, theirs: Int, replies: [MoversShare]) -> F64 {
  row = index_of(theirs, 0)
  var share = spread.out_chance
  for (stage, chance) in spread.stages { share -= chance * replies[row + stage] }
  share
}
