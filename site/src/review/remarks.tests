const worth_accepting = Prospects { waiting: 333_333, accepted: 666_667 }
const worth_conceding = Prospects { waiting: 666_667, accepted: 1_333_333 }
const likely_loss = Prospects { waiting: -333_333, accepted: -666_667 }
const slight_lead = Prospects { waiting: 150_000, accepted: -100_000 }
const dead_heat = Prospects { waiting: 1_000_000, accepted: 1_000_000 }

test "the coach's reason fits the position" {
  expect explanation(:early, likely_loss, 0.33).contains("price of a likely loss")
  expect explanation(:early, slight_lead, 0.55).contains("wasn’t yet worth")
  expect explanation(:missed, worth_accepting, 0.67).contains("playing for twice as much")
  expect explanation(:missed, worth_conceding, 0.83).contains("ended the race on the spot")
  expect explanation(:just_right, worth_accepting, 0.67).contains("time to raise the stake")
  expect explanation(:just_right, worth_conceding, 0.83).contains("time to collect")
  expect explanation(:just_right, dead_heat, 0.78).contains("equally good")
  expect explanation(:good_concede, dead_heat, 0.22).contains("either answer")
  expect explanation(:bad_accept, worth_conceding, 0.17).contains("paying up was cheaper")
  expect explanation(:bad_concede, worth_accepting, 0.33).contains("playing on was a better deal")
}

fn slips(millionths: Int) -> Costs { Costs { treat_mistakes: millionths } }

test "a small gap doesn't make either sibling the better player" {
  expect overall(slips(each(0, 40_000, 80_000)), slips(40_000), :buttons, 1, :left, Setup {})
    .starts_with("You chose equally well")
  expect overall(slips(60_000), slips(0), :buttons, 1, :right, Setup {})
    .starts_with("Sam made the better choices, and")
}

test "close calls count toward who made the better choices" {
  expect overall(Costs { close_calls: 90_000 }, slips(20_000), :buttons, 1, :right, Setup {})
    .starts_with("Sam made the better choices, and")
}

test "praise stops just past a quarter of a button of mistakes a race, in a loss or a draw" {
  (races, leader) = (each(1, 7), each(some(Side.right), none))
  at_limit = Costs { doubling_mistakes: 250_000 * races, close_calls: 90_000 }
  worse = slips(9_000_000)
  expect overall(at_limit, worse, :buttons, races, leader, Setup {})
    .ends_with("the buttons will come.")
  expect overall(Costs { ..at_limit, treat_mistakes: 1 }, worse, :buttons, races, leader, Setup {})
    == "Juno made the better choices, but the dice had other ideas."
}

test "level siblings only chose equally well if each one's mistakes are within the limit" {
  races = each(1, 7)
  at_limit = Costs { doubling_mistakes: 250_000 * races, close_calls: 90_000 }
  over = Costs { ..at_limit, treat_mistakes: 1 }
  expect overall(at_limit, at_limit, :buttons, races, :left, Setup {})
    == "You chose equally well, so the dice did the talking."
  for (left, right) in [(over, at_limit), (at_limit, over), (over, over)] {
    expect overall(left, right, :buttons, races, :left, Setup {})
      == "Your mistakes canceled out, so the dice did the talking."
  }
}

test "in a match to a target, costs that differ by under half a point are level" {
  expect overall(slips(499_999), slips(0), :points, 1, :right, Setup {})
    .starts_with("You chose equally well")
  expect overall(slips(500_000), slips(0), :points, 1, :right, Setup {})
    == "Sam made the better choices, and has the buttons to show for it."
}

test "in a match to a target, praise stops just past 2 points of mistakes a race" {
  races = each(1, 13)
  (at_limit, over, worse) =
    (slips(2_000_000 * races), slips(2_000_000 * races + 1), slips(99_000_000))
  expect overall(at_limit, worse, :points, races, :right, Setup {})
    .ends_with("the buttons will come.")
  expect overall(over, worse, :points, races, :right, Setup {})
    .ends_with("the dice had other ideas.")
  expect overall(at_limit, at_limit, :points, races, :right, Setup {})
    .starts_with("You chose equally well")
  expect overall(at_limit, over, :points, races, :right, Setup {})
    .starts_with("Your mistakes canceled out")
}
