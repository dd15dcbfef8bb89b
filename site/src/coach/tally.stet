// Splits the result of a match into what the siblings chose and what the dice did.
import ../rules/race { Race, Step }
import ../rules/side { Side }
import ./grade { Verdict }
import ./notes
import ./odds { Odds }

// The numbers are in buttons. A sibling's lead is their luck, less what their own choices cost,
// plus what the other's choices cost.
pub data Tally { luck: F64, doubling_cost: F64, treat_cost: F64, calls: List<Verdict> }

pub fn Tally.cost(self) -> F64 { @doubling_cost + @treat_cost }

pub fn tally_of(odds: Odds, races: [Race], side: Side) -> Tally {
  own = races
    .flat_map(race => notes.notes_on(odds, race.steps))
    .filter(note => note.actor() == side)
  Tally {
    luck: races.sum(race => luck_in(odds, race, side)),
    doubling_cost: own.sum(note => note.doubling_cost()),
    treat_cost: own.sum(note => note.treat_cost()),
    calls: own.filter_map(note => note.call()),
  }
}

// Going first is worth a little, and that counts as luck since nobody chooses it.
fn luck_in(odds: Odds, race: Race, side: Side) -> F64 {
  opening = race.steps.first() else return 0.0
  odds.worth(opening.before, side) + race.steps.sum(step => luck_of(odds, step, side))
}

// Returns how much better this step's dice fell for a sibling than they do on average.
pub fn luck_of(odds: Odds, step: Step, side: Side) -> F64 {
  :roll(roll) = step.move else return 0.0
  luck = odds.worth(step.after(), step.actor()) - odds.worth_of_treat(step.before, roll.treat)
  if side == step.actor() { luck } else { -luck }
}
