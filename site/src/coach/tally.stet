// Splits the result of a match into what the siblings chose and what the dice did.
import ../rules/race { Race, Step }
import ../rules/side { Side }
import ./grade { Verdict }
import ./notes { Note }
import ./odds { Odds }

// The numbers are in buttons. A sibling's lead is their luck, less what their own choices cost,
// plus what the other's choices cost.
pub data Tally { luck: F64, doubling_cost: F64, treat_cost: F64, calls: List<CallCount> }

pub data CallCount { key verdict: Verdict, count: Int }

pub fn Tally.cost(self) -> F64 { @doubling_cost + @treat_cost }

pub fn tally_of(odds: Odds, races: [Race], side: Side) -> Tally {
  claim counts_calls_of(
    result.calls,
    races.flat_map(race => notes.notes_on(odds, race.steps)),
    side,
  )

  all_notes = races.flat_map(race => notes.notes_on(odds, race.steps))
  own = all_notes.filter(note => note.actor() == side)
  Tally {
    luck: races.sum(race => luck_in(odds, race, side)),
    doubling_cost: own.sum(note => note.doubling_cost()),
    treat_cost: own.sum(note => note.treat_cost()),
    calls: count_calls(all_notes, side),
  }
}

spec fn times_called(all_notes: [Note], side: Side, verdict: Verdict) -> Int {
  all_notes.count(note => note.actor() == side and note.call() == verdict)
}

// Each call that this sibling got has one row, which counts it. The other's calls are left out.
spec fn counts_calls_of(rows: [CallCount], all_notes: [Note], side: Side) -> Bool {
  (every row in rows {
    row.count == times_called(all_notes, side, row.verdict) and row.count > 0
  })
    and (every verdict: Verdict {
      if times_called(all_notes, side, verdict) > 0 {
        any row in rows { row.verdict == verdict }
      }
    })
    and every i in 1..rows.size { Int(rows[i - 1].verdict) < Int(rows[i].verdict) }
}

fn count_calls(all_notes: [Note], side: Side) -> List<CallCount> {
  claim counts_calls_of(result, all_notes, side)

  var rows = List<CallCount>()
  for at, verdict in Verdict.all {
    invariant every row in rows { Int(row.verdict) < at }
    invariant every earlier: Verdict {
      if Int(earlier) < at and times_called(all_notes, side, earlier) > 0 {
        any row in rows { row.verdict == earlier }
      }
    }

    count = all_notes.count(note => note.actor() == side and note.call() == verdict)
    if count > 0 { rows.push(CallCount { verdict, count }) }
  }

  rows
}

// Going first is worth a little, and that counts as luck since nobody chooses it.
fn luck_in(odds: Odds, race: Race, side: Side) -> F64 {
  opening = race.steps.first() else return 0.0
  odds.worth(opening.before, side) + race.steps.sum(step => luck_of(odds, step, side))
}

// Returns how much better this step's dice fell for a sibling than they do on average.
pub fn luck_of(odds: Odds, step: Step, side: Side) -> F64 {
  :roll(roll) = step.move else return 0.0
  luck = odds.worth(step.after(), step.actor()) - odds.worth_of_treat(step.before, roll.treat)
  if side == step.actor() { luck } else { -luck }
}
