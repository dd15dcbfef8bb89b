// Works out what every position is worth when both siblings play as well as they can.
//
// A tooth never returns to a state that it has been in, so the solver can start at the finish and
// work backward, weighing every fall of the dice. Nothing is sampled or estimated.
import ../rules/cube { Cube }
import ../rules/dice { Treat }
import ../rules/side { Side }
import ../rules/tooth { Tooth, goal, ouch_level }

const soreness_levels = ouch_level + 1
const stage_count = goal * soreness_levels

// Numbers a tooth's states so that every turn leads to a higher stage. An ouch and then the ice
// pack leave the looseness as it was, so within one looseness, no soreness at all comes last.
fn stage_of(tooth: Tooth) -> Int {
  tooth.looseness * soreness_levels + (tooth.soreness + ouch_level) % soreness_levels
}

fn tooth_at(stage: Int) -> Tooth {
  Tooth { looseness: stage / soreness_levels, soreness: (stage + 1) % soreness_levels }
}

// The solver relies on this, and it's also why no race goes on forever.
pub proof fn every_turn_advances(tooth: Tooth, roll: dice.Roll) {
  require not tooth.is_out()
  claim stage_of(if tooth.needs_ice() { tooth.iced() } else { tooth.after(roll) }) > stage_of(tooth)
}

// The solver sees a cube from the side of whoever is to move, as a "grip". That's how many times
// the stake has been doubled, and it's negative if the other sibling holds the cube.
const max_grip = doublings(cube.max_stake)
const grip_count = 2 * max_grip + 1

fn doublings(stake: Int) -> Int { stake.trailing_zeros() }

fn grip_of(cube: Cube, side: Side) -> Int {
  if cube.owner == side { doublings(cube.stake) } else { -doublings(cube.stake) }
}

// The share of the stake that the sibling to move wins on average.
pub type Value = F64 where -1.0 <= it <= 1.0

pub type Solution { values: List<Value> }
  claim @values.size == grip_count * stage_count * stage_count

fn index_of(mine: Int, theirs: Int, grip: Int) -> Int {
  ((grip + max_grip) * stage_count + mine) * stage_count + theirs
}

// Returns the share of the stake that `side`, whose turn is starting, wins on average.
pub fn Solution.share(self, mine: Tooth, theirs: Tooth, cube: Cube, side: Side) -> Value {
  require not mine.is_out() and not theirs.is_out()
  claim never panics

  @values[index_of(stage_of(mine), stage_of(theirs), grip_of(cube, side))]
}

// Returns the chance that the tooth whose turn is starting comes out first, if nobody concedes.
// That's the race at the highest stake, where no double is left to offer.
pub fn Solution.first_out_chance(self, mine: Tooth, theirs: Tooth) -> F64 {
  require not mine.is_out() and not theirs.is_out()
  claim never panics
  claim 0.0 <= result <= 1.0

  (@values[index_of(stage_of(mine), stage_of(theirs), max_grip)] + 1.0) / 2.0
}

// Where a turn can leave a tooth: out, or at one of these stages, each with its chance.
data Spread { out_chance: F64, stages: List<(Int, F64)> }

// Returns a spread for each way that a sibling with this tooth may spend a turn.
fn options(tooth: Tooth) -> List<Spread> {
  if tooth.needs_ice() {
    return [Spread { out_chance: 0.0, stages: [(stage_of(tooth.iced()), 1.0)] }]
  }

  Treat.all.map(treat => spread_of(tooth, treat))
}

fn spread_of(tooth: Tooth, treat: Treat) -> Spread {
  rolls = dice.all_rolls(treat)
  var counts = Map<Int, Int>()
  for roll in rolls {
    next = tooth.after(roll)
    if not next.is_out() { counts.get_or_insert(stage_of(next), 0) += 1 }
  }

  stages = counts.map((stage, count) => (stage, F64(count) / F64(rolls.size)))
  Spread { out_chance: tooth.out_chance(treat), stages }
}

pub fn solve() -> Solution {
  all_options = List.filled_by(stage_count, stage => options(tooth_at(stage)))
  var solution = Solution { values: List.filled(grip_count * stage_count * stage_count, 0.0) }
  last = stage_count - 1
  for total in reverse 0..=2 * last {
    for mine in max(0, total - last)..=min(total, last) {
      solution.solve_pair(mine, total - mine, all_options[mine])
    }
  }

  solution
}

// The grips go up from the lowest, since doubling leads to a negative one with the same teeth.
fn Solution.solve_pair(edit self, mine: Int, theirs: Int, spreads: [Spread]) {
  for grip in -max_grip..=max_grip {
    var best = -1.0
    for spread in spreads { best = max(best, @value_of(spread, theirs, grip)) }
    if 0 <= grip < max_grip and not tooth_at(mine).needs_ice() {
      if_accepted = 2.0 * @values[index_of(mine, theirs, -(grip + 1))]
      best = max(best, min(if_accepted, 1.0))
    }

    // Rounding can carry a sure win just past the whole stake.
    @values[index_of(mine, theirs, grip)] = min(best, 1.0)
  }
}

fn Solution.value_of(self, spread: Spread, theirs: Int, grip: Int) -> F64 {
  replies = index_of(theirs, 0, -grip)
  var value = spread.out_chance
  for (stage, chance) in spread.stages { value -= chance * @values[replies + stage] }
  value
}
