// Splits the result of a match into what the siblings chose and what the dice did.
import ../rules/position { Position }
import ../rules/race { Race, Step }
import ../rules/series { Series }
import ../rules/side { Side }
import ./grade { Grade, Verdict }
import ./notes { Note }
import ./odds { Odds }
import ./units { unit_of }

// A sibling's lead is their luck, less what their own choices cost, plus what the other's choices
// cost. The luck is in buttons. In a match to a target, all of these are in percentage points, and
// they add up to how far the match chance has moved from an even start.
pub data Tally { luck: F64, costs: Costs, calls: List<CallCount> }

pub data CallCount { key verdict: Verdict, count: Int }

// What one sibling's choices gave away, in millionths of a button or of a point.
pub data Costs { doubling_mistakes: Int = 0, treat_mistakes: Int = 0, close_calls: Int = 0 }

pub fn Costs.mistakes(self) -> Int { @doubling_mistakes + @treat_mistakes }
pub fn Costs.total(self) -> Int { @mistakes() + @close_calls }

pub const even_start_points = 50.0

// Returns a sibling's match chance after this finished race, in points.
pub fn points_after(odds: Odds, race: Race, side: Side) -> F64 {
  require race.is_over() and unit_of(race.position) == :points

  winner = race.position.turn
  next = race.position.score?.after(winner, race.position.cube.stake)
    else return if winner == side { 100.0 } else { 0.0 }
  odds.worth(Position.opening(next.first, score: next), side)
}

// Once a match to a target is over, its winner's report card ends at 100, and its loser's at 0.
pub proof fn ends_at_all_or_nothing(odds: Odds, played: Series, side: Side) {
  require played.length is :first_to(_) and played.is_over()

  claim played.current.is_over() and unit_of(played.position()) == :points
  claim if played.leader() returns leader
      and points_after(odds, played.current, side) returns points {
    points == if leader == side { 100.0 } else { 0.0 }
  }

  if played.length is :first_to(target) { series.a_target_has_a_winner(played, target) }
}

pub fn tally_of(odds: Odds, races: [Race], side: Side) -> Tally {
  spec graded = races.flat_map(race => notes.notes_on(odds, race.steps))
  claim counts_calls_of(result.calls, graded, side)
  claim are_costs_of(result.costs, graded, side)

  all_notes = races.flat_map(race => notes.notes_on(odds, race.steps))
  Tally {
    luck: luck_of_openings(odds, races, side)
      + races.sum(race => race.steps.sum(step => luck_of(odds, step, side))),
    costs: add_up_costs(all_notes, side),
    calls: count_calls(all_notes, side),
  }
}

// Returns what this grade cost a sibling, if it's theirs and over `floor` millionths of the stake.
spec fn cost_over(floor: Int, given: Grade?, note: Note, side: Side) -> Int {
  cost = given?.cost else 0
  if note.actor() == side and cost > floor { note.price(cost) } else { 0 }
}

// A mistake is a double, a wait, an answer or a treat that by itself cost over a hundredth of the
// stake. The close calls are all the rest, so nothing is left out or charged twice.
spec fn are_costs_of(costs: Costs, all_notes: [Note], side: Side) -> Bool {
  costs.doubling_mistakes == all_notes.sum(note => cost_over(10_000, note.doubling, note, side))
    and costs.treat_mistakes == all_notes.sum(note => cost_over(10_000, note.treat, note, side))
    and costs.doubling_mistakes + costs.treat_mistakes + costs.close_calls
      == all_notes.sum(note => {
        cost_over(0, note.doubling, note, side) + cost_over(0, note.treat, note, side)
      })
}

fn add_up_costs(all_notes: [Note], side: Side) -> Costs {
  claim are_costs_of(result, all_notes, side)

  // Nobody is charged for a mistake unless the coach called one of their own choices a mistake.
  claim if result.doubling_mistakes != 0 or result.treat_mistakes != 0 {
    any note in all_notes {
      note.actor() == side
        and (note.doubling?.verdict.is_mistake == true or note.treat?.verdict.is_mistake == true)
    }
  }

  var costs = Costs {}
  for note in all_notes {
    if note.actor() != side { continue }
    if note.doubling is some(given) {
      edit line = if given.verdict.is_mistake { costs.doubling_mistakes } else { costs.close_calls }
      line += note.price(given.cost)
    }

    if note.treat is some(given) {
      edit line = if given.verdict.is_mistake { costs.treat_mistakes } else { costs.close_calls }
      line += note.price(given.cost)
    }
  }

  costs
}

spec fn times_called(all_notes: [Note], side: Side, verdict: Verdict) -> Int {
  all_notes.count(note => note.actor() == side and note.call() == verdict)
}

// Each call that this sibling got has one row, which counts it. The other's calls are left out.
spec fn counts_calls_of(rows: [CallCount], all_notes: [Note], side: Side) -> Bool {
  (every row in rows {
    row.count == times_called(all_notes, side, row.verdict) and row.count > 0
  })
    and (every verdict: Verdict {
      if times_called(all_notes, side, verdict) > 0 {
        any row in rows { row.verdict == verdict }
      }
    })
    and every i in 1..rows.size { Int(rows[i - 1].verdict) < Int(rows[i].verdict) }
}

fn count_calls(all_notes: [Note], side: Side) -> List<CallCount> {
  claim counts_calls_of(result, all_notes, side)

  var rows = List<CallCount>()
  for at, verdict in Verdict.all {
    invariant every row in rows { Int(row.verdict) < at }
    invariant every earlier: Verdict {
      if Int(earlier) < at and times_called(all_notes, side, earlier) > 0 {
        any row in rows { row.verdict == earlier }
      }
    }

    count = all_notes.count(note => note.actor() == side and note.call() == verdict)
    if count > 0 { rows.push(CallCount { verdict, count }) }
  }

  rows
}

// Going first is worth a little, and that counts as luck since nobody chooses it. A match chance
// already takes in who goes first in the later races, so there it only counts once.
fn luck_of_openings(odds: Odds, races: [Race], side: Side) -> F64 {
  openings = races.filter_map(race => race.steps.first()?.before)
  if openings.first() is some(opening) and unit_of(opening) == :points {
    return odds.worth(opening, side) - even_start_points
  }

  openings.sum(opening => odds.worth(opening, side))
}

// Returns how much better this step's dice fell for a sibling than they do on average.
pub fn luck_of(odds: Odds, step: Step, side: Side) -> F64 {
  :roll(roll) = step.move else return 0.0
  luck = odds.worth(step.after(), step.actor()) - odds.worth_of_treat(step.before, roll.treat)
  if side == step.actor() { luck } else { -luck }
}
