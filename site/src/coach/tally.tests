import ../rules/moves { race_of, toffee, wiggle }
import ../rules/position { Move }
import ./positions { to_last_roll }

test "a missed double and a weak treat are charged separately" {
  odds = Odds()
  before = tally_of(odds, [race_of(to_last_roll)], :left)
  after = tally_of(odds, [race_of(to_last_roll + [wiggle(1, 0)])], :left)
  expect (after.doubling_cost - before.doubling_cost).to_fixed(3) == "0.333"
  expect (after.treat_cost - before.treat_cost).to_fixed(3) == "1.333"
}

test "winning two buttons with two chances in three is a button and a third of luck" {
  race = race_of(to_last_roll + [Move.double, Move.accept, toffee(8, 0)])
  expect luck_of(Odds(), race.steps[8], :left).to_fixed(3) == "1.333"
}

test "luck and choices add up to the result, however the races are played" (
  plans: List<List<Move>>,
) {
  set_time_limit(120s)
  odds = Odds()
  for plan in plans {
    var race = Race(:right)
    for move in plan { _ = race.play(move) }
    while not race.is_over() {
      _ = race.play(:accept) or race.play(:rest) or race.play(toffee(4, 1))
    }

    (left, right) = (tally_of(odds, [race], :left), tally_of(odds, [race], :right))
    lead = race.buttons_won(:left) - race.buttons_won(:right)

    // Each grade is rounded to a millionth of its stake.
    rounding = 2e-6 * F64(race.steps.size * race.position.cube.stake)
    expect (left.luck - left.cost() + right.cost() - F64(lead)).abs() < rounding
    expect (left.luck + right.luck).abs() < 1e-9
  }
}
