// Reads the solver's answers for any position, including one in the middle of an offer.
import ../rules/dice { Treat }
import ../rules/position { Position }
import ../rules/side { Side }
import ./solver { Solution }

pub type Odds { solution: Solution }

pub fn Odds.new() -> Odds { Odds { solution: solver.solve() } }

// Returns the chance that this sibling's tooth comes out first, if the race is played to its end.
pub fn Odds.chance(self, position: Position, side: Side) -> F64 {
  (mine, theirs) = (position.tooth(position.turn), position.tooth(position.turn.other()))
  chance = if mine.is_out() { 1.0 } else { @solution.first_out_chance(mine, theirs) }
  if side == position.turn { chance } else { 1.0 - chance }
}

// Returns how many buttons this sibling wins on average, if both play perfectly from here.
pub fn Odds.worth(self, position: Position, side: Side) -> F64 {
  (turn, cube) = (position.turn, position.cube)
  stake = F64(cube.stake)
  worth = match position.phase {
    :playing =>
      stake * @solution.share(position.tooth(turn), position.tooth(turn.other()), cube, turn)
    :offered => min(stake, @worth(position.after(:accept), turn))
    :over => stake
  }

  if side == turn { worth } else { -worth }
}

// Returns what choosing this treat is worth to the sibling who is about to roll.
pub fn Odds.worth_of_treat(self, position: Position, treat: Treat) -> F64 {
  rolls = dice.all_rolls(treat)
  rolls.sum(roll => @worth(position.after(:roll(roll)), position.turn)) / F64(rolls.size)
}
