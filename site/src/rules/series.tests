import ./moves { apple }

const conceded: List<Move> = [:double, :concede]

test "each race starts afresh, with the other sibling first" {
  for count, first in [Side.left, Side.right, Side.left] {
    series = replay(3, List.filled(count, conceded) + [[]]) else panic("refused")
    expect series.position() == Position.opening(first)
    expect series.race_number() == count + 1 and not series.is_over()
  }
}

test "buttons decide a match, and not races" {
  redoubled: List<Move> = [
    :double, :accept, apple(2, 0), :double, :accept, apple(2, 0), :double, :concede,
  ]
  series = replay(3, [conceded, redoubled, conceded]) else panic("refused")
  expect (series.buttons_won(:left), series.buttons_won(:right)) == (2, 4)
  expect series.is_over() and series.leader() == :right and series.lead(:left) == -2
}

test "a match can be level" {
  series = replay(2, [conceded, conceded]) else panic("refused")
  expect series.is_over() and series.leader() is none
}

test "a record that breaks a rule is refused" {
  expect replay(1, [conceded, []]) is none
  expect replay(3, [[apple(2, 0)], []]) is none
  expect replay(3, [[:double, :accept, :double]]) is none
}
