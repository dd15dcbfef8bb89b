const worth_accepting = Prospects { waiting: 333_333, accepted: 666_667 }
const worth_conceding = Prospects { waiting: 666_667, accepted: 1_333_333 }
const likely_loss = Prospects { waiting: -333_333, accepted: -666_667 }
const slight_lead = Prospects { waiting: 150_000, accepted: -100_000 }
const dead_heat = Prospects { waiting: 1_000_000, accepted: 1_000_000 }

test "the coach's reason fits the position" {
  expect explanation(:early, likely_loss, 0.33).contains("price of a likely loss")
  expect explanation(:early, slight_lead, 0.55).contains("wasn’t yet worth")
  expect explanation(:missed, worth_accepting, 0.67).contains("playing for twice as much")
  expect explanation(:missed, worth_conceding, 0.83).contains("ended the race on the spot")
  expect explanation(:just_right, worth_accepting, 0.67).contains("time to raise the stake")
  expect explanation(:just_right, worth_conceding, 0.83).contains("time to collect")
  expect explanation(:just_right, dead_heat, 0.78).contains("equally good")
  expect explanation(:good_concede, dead_heat, 0.22).contains("either answer")
  expect explanation(:bad_accept, worth_conceding, 0.17).contains("paying up was cheaper")
  expect explanation(:bad_concede, worth_accepting, 0.33).contains("playing on was a better deal")
}

test "a small gap doesn't make either sibling the better player" {
  expect overall(each(-0.04, 0.0, 0.04), :left, Setup {}).starts_with("You chose equally well")
  expect overall(-0.06, :right, Setup {}).starts_with("Sam made the better choices, and")
}
