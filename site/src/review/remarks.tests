const worth_accepting = Prospects { waiting: 333_333, accepted: 666_667 }
const worth_conceding = Prospects { waiting: 666_667, accepted: 1_333_333 }
const dead_heat = Prospects { waiting: 1_000_000, accepted: 1_000_000 }

test "the coach's reason fits the position" {
  expect explanation(:missed, worth_accepting, 0.67).contains("playing for twice as much")
  expect explanation(:missed, worth_conceding, 0.83).contains("ended the race on the spot")
  expect explanation(:just_right, worth_accepting, 0.67).contains("time to raise the stake")
  expect explanation(:just_right, worth_conceding, 0.83).contains("time to collect")
  expect explanation(:just_right, dead_heat, 0.78).contains("equally good")
  expect explanation(:good_concede, dead_heat, 0.22).contains("either answer")
  expect explanation(:bad_accept, worth_conceding, 0.17).contains("paying up was cheaper")
  expect explanation(:bad_concede, worth_accepting, 0.33).contains("playing on was a better deal")
}
