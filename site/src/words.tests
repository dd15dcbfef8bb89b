import ./coach/odds { Odds }
import ./coach/positions { hanging }
import ./rules/cube { Cube }
import ./rules/position { Position }
import ./rules/score { Score }
import ./rules/side { Side }
import ./rules/tooth { Tooth }

test "a rounding error either way doesn't change how a chance reads" {
  for error in [-1e-10, -1e-16, -0.0, 1e-16, 1e-10] {
    for whole in 0..=100 {
      chance = if whole == 0 { error } else { F64(whole) / 100.0 + error }
      expect chance_as_percent(chance) == "{whole}%"
        and points_as_percent(100.0 * chance) == "{whole}.00%"
    }
  }
}

test "at every score, a hopeless race for the match reads 0% and 100%, even during an offer" {
  set_time_limit(120s)
  odds = Odds().with_target(7)
  first = each(Side.left, Side.right)
  for cube in [Cube(), Cube().accepted_by(:left), Cube().accepted_by(:right).accepted_by(:left)] {
    for left_needs in cube.stake + 1..=7 {
      for right_needs in 1..=min(2 * cube.stake, 7) {
        // The right tooth is sure to come out next, and the doubled stake would win the match.
        score = Score { left_needs, right_needs, first }
        offered = Position(Tooth {}, hanging, :left, cube, score: score).after(:double)
        for position in [offered, offered.after(:accept)] {
          expect Side.all
              .filter_map(side => odds.match_chance(position, side))
              .map(chance_as_percent)
            == ["0%", "100%"]
        }
      }
    }
  }
}

test "a chance only reads 100% within a billionth of 1" {
  for chance in [0.5, 0.99, 0.9949999, 0.995, 0.999, 1.0 - 2e-9] {
    expect chance_as_percent(chance) != "100%"
  }

  for chance in [1.0 - 1e-9, 1.0 - 1e-16, 1.0] { expect chance_as_percent(chance) == "100%" }
}
