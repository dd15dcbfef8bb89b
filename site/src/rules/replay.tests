import ./moves { apple, conceded, conceded_race, longest_match, won_for_four }
import ./side { Side }

test "a record that breaks a rule is refused" {
  expect replay(:races(1, 64), [conceded, []]) is none
  expect replay(:races(3, 64), [[apple(2, 0)], []]) is none
  expect replay(:races(3, 64), [[:double, :accept, :double]]) is none
}

test "a record with an offer over its limit is refused, in whichever race" {
  earlier = List.filled(each(0, 1, 2), conceded)
  to_eight = conceded_race(Side.all[earlier.size % 2], :left, doublings: 2)
  races = earlier + [to_eight[..to_eight.size - 1].list()]
  expect replay(:races(3, 8), races)?.position().phase == :offered
  expect replay(:races(3, 7), races) is none and replay(:races(3, 4), races) is none
}

test "a record with a double in its quiet race, or a race after its target is reached, is refused" {
  races = longest_match()
  expect replay(:first_to(7), races) is not none
  expect replay(:first_to(7), races[..11] + [[Move.double, Move.accept] + races[11]]) is none
  expect replay(:first_to(7), races + [[]]) is none
  expect replay(:first_to(3), [won_for_four, []]) is none
}
