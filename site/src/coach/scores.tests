// Checks the coach on random matches to a target. This goes by match chances alone, as README.md
// does, and knows nothing of shares of the stake.
import ../rules/dice { Treat }
import ../rules/race { Race, Step }
import ./grade { Grade }
import ./notes
import ./odds { Odds }
import ./playouts { play_to_target, random_race }
import ./tally

fn random_match(target: Target, seed: Int) -> List<Race> {
  play_to_target(
    target,
    (index, score) => random_race(13 * seed + index, score.first, score: score),
  )
}

// Returns a sibling's match chance, in points, once this race's present stake has gone to `winner`.
fn points_if_won_by(odds: Odds, position: Position, winner: Side, side: Side) -> F64 {
  next = position.score?.after(winner, position.cube.stake)
    else return if winner == side { 100.0 } else { 0.0 }
  odds.worth(Position.opening(next.first, score: next), side)
}

fn points_with_treat(odds: Odds, position: Position, treat: Treat) -> F64 {
  dice.all_rolls(treat).sum(roll => odds.worth(position.after(:roll(roll)), position.turn)) / 36.0
}

// Returns what a step's double, wait or answer gave away, and what its treat did.
fn losses_of(odds: Odds, step: Step) -> (F64, F64) {
  (before, side) = (step.before, step.actor())
  best = odds.worth(before, side)
  :roll(roll) = step.move else return (best - odds.worth(step.after(), side), 0.0)
  waiting =
    Treat.all.map(treat => points_with_treat(odds, before, treat)).max() else panic("no treat")
  (best - waiting, waiting - points_with_treat(odds, before, roll.treat))
}

test "a choice costs the match chance that it gave away, and is a mistake past a two-hundredth of the gap" {
  set_time_limit(120s)
  target: Target = each(3, 5, 7)
  odds = Odds().with_target(target)
  var close_calls = 0, changed = Set<Bool>()
  for seed in 0..60 {
    for race in random_match(target, seed) {
      for i, note in notes.notes_on(odds, race.steps) {
        (position, side) = (note.position, note.actor())
        gap = points_if_won_by(odds, position, side, side)
          - points_if_won_by(odds, position, side.other(), side)
        (doubling, treat) = losses_of(odds, race.steps[i])
        expect (note.doubling_cost() - doubling).abs() < 1e-4
          and (note.treat_cost() - treat).abs() < 1e-4
        expect is_mistake(note.doubling) == (doubling > gap / 200.0)
        expect is_mistake(note.treat) == (treat > gap / 200.0)
        if 1e-4 < treat < gap / 200.0 { close_calls += 1 }

        step = Step { before: position.for_buttons(), move: race.steps[i].move }
        is_mistake_for_buttons = losses_of(odds, step).0 > 0.01 * F64(position.cube.stake)
        if note.call() is some(verdict) {
          expect note.is_changed_by_score(odds) == (verdict.is_mistake != is_mistake_for_buttons)
          if note.is_changed_by_score(odds) { changed.add(verdict.is_mistake) }
        }
      }
    }
  }

  // The score made mistakes of some choices, and excused others.
  expect close_calls > 10 and changed.size == 2
}

fn is_mistake(given: Grade?) -> Bool { given?.verdict.is_mistake else false }

test "after every race, a report card's lines add up to the match chance" {
  set_time_limit(120s)
  target: Target = each(3, 5, 7)
  odds = Odds().with_target(target)
  for seed in 0..40 {
    races = random_match(target, seed)
    for count in 1..=races.size {
      tallies = Side.all.map(side => tally.tally_of(odds, races[..count], side))

      // Each grade is rounded to a millionth of its stake, which is at most 50 points.
      rounding = 1e-4 * F64(races[..count].sum(race => race.steps.size))
      for side in Side.all {
        (own, theirs) = (tallies[Int(side)], tallies[Int(side.other())])
        total = 50.0 + own.luck + grade.from_millionths(theirs.costs.total() - own.costs.total())
        points = tally.points_after(odds, races[count - 1], side)
        expect (total - points).abs() < rounding
        expect (points == 100.0) == (races[..count].sum(race => race.buttons_won(side)) >= target)
      }
    }
  }
}

// These figures are this solver's own. They're here since they explain the bounds on Rise.
test "the steepest rise is from a stake of 4, for a sibling who needs 7 against 1" {
  set_time_limit(120s)
  solved = solve(solver.solve(64), 7)
  steepest = solved.outlook(Score { left_needs: 7, right_needs: 1, first: :left }, :left).rise(4)
  expect (steepest.base.to_fixed(3), steepest.scale.to_fixed(3)) == ("3.002", "4.002")
  for rise in solved.outlooks.filter_map(outlook => outlook).flat_map(outlook => outlook.rises) {
    expect rise.base.abs() < 3.002 and rise.scale < 4.002
  }
}
