import ../rules/moves { race_of, toffee, wiggle }
import ../rules/position { Move }
import ./positions { to_last_roll }

test "a missed double and a weak treat are charged separately" {
  odds = Odds()
  before = tally_of(odds, [race_of(to_last_roll)], :left).costs
  after = tally_of(odds, [race_of(to_last_roll + [wiggle(1, 0)])], :left).costs
  expect grade.from_millionths(after.doubling_mistakes - before.doubling_mistakes).to_fixed(3)
    == "0.333"
  expect grade.from_millionths(after.treat_mistakes - before.treat_mistakes).to_fixed(3) == "1.333"
}

// Juno rolls for two buttons, and the wait and the treat each cost this many millionths of that.
fn costs_of_roll(wait_cost: Int, treat_cost: Int) -> Costs {
  note = Note {
    position: race_of([:double, :accept]).position,
    choice: :roll(:apple),
    turn_number: 1,
    doubling: Grade {
      verdict: if wait_cost > 10_000 { :missed } else { :waited },
      cost: wait_cost,
    },
    treat: Grade {
      verdict: if treat_cost > 10_000 { :bad_treat } else { :good_treat },
      cost: treat_cost,
    },
    stake_worth: 2_000_000,
  }

  add_up_costs([note], :left)
}

test "two close calls in a turn don't make a mistake, and a mistake doesn't take one in" {
  expect costs_of_roll(10_000, 10_000) == Costs { close_calls: 40_000 }
  expect costs_of_roll(10_001, 4000) == Costs { doubling_mistakes: 20_002, close_calls: 8000 }
  expect costs_of_roll(4000, 10_001) == Costs { treat_mistakes: 20_002, close_calls: 8000 }
}

test "winning two buttons with two chances in three is a button and a third of luck" {
  race = race_of(to_last_roll + [Move.double, Move.accept, toffee(8, 0)])
  expect luck_of(Odds(), race.steps[8], :left).to_fixed(3) == "1.333"
}

test "luck and choices add up to the result, however the races are played" (
  plans: List<List<Move>>,
) {
  set_time_limit(120s)
  odds = Odds()
  for plan in plans {
    var race = Race(:right)
    for move in plan { _ = race.play(move) }
    while not race.is_over() {
      _ = race.play(:accept) or race.play(:rest) or race.play(toffee(4, 1))
    }

    (left, right) = (tally_of(odds, [race], :left), tally_of(odds, [race], :right))
    lead = race.buttons_won(:left) - race.buttons_won(:right)

    // Each grade is rounded to a millionth of its stake.
    rounding = 2e-6 * F64(race.steps.size * race.position.cube.stake)
    edge = grade.from_millionths(right.costs.total() - left.costs.total())
    expect (left.luck + edge - F64(lead)).abs() < rounding
    expect (left.luck + right.luck).abs() < 1e-9
  }
}
