import ./moves { apple, race_of, toffee, wiggle }
import ./tooth { Tooth }

test "whoever goes second has a head start" (first: Side) {
  expect Race(first).position.tooth(first).looseness == 0
  expect Race(first).position.tooth(first.other()).looseness == 1
}

test "the first tooth out wins the stake, and ends the race" (move: Move) {
  var race =
    race_of([toffee(8, 0), apple(2, 0), :double, :accept, toffee(8, 0), apple(2, 0), toffee(8, 0)])
  expect (race.buttons_won(:left), race.buttons_won(:right)) == (2, 0)
  expect not race.was_conceded()
  expect not race.play(move)
}

test "either sibling may offer the first double" {
  expect race_of([]).position.allows(:double)
  expect race_of([apple(2, 0)]).position.allows(:double)
}

test "conceding costs the stake from before the offer" {
  race = race_of([:double, :accept, apple(2, 0), :double, :concede])
  expect (race.buttons_won(:left), race.buttons_won(:right)) == (0, 2)
  expect race.was_conceded()
}

test "an offer has to be answered before anything else" (move: Move) {
  expect race_of([:double]).position.allows(move) == (move == :accept or move == :concede)
}

test "nobody doubles twice in a row" {
  expect not race_of([:double, :accept]).position.allows(:double)
  expect not race_of([:double, :accept, apple(2, 0), apple(2, 0)]).position.allows(:double)
}

test "the stake stops at 64" {
  var race = Race(:left)
  for stake in [2, 4, 8, 16, 32, 64] {
    expect race.play(:double) and race.play(:accept) and race.play(wiggle(1, 0))
    expect race.position.cube.stake == stake
  }

  expect not race.play(:double)
}

test "an ouch costs the next turn, and the chance to double in it" {
  var race = race_of([toffee(4, 3), apple(2, 0), toffee(8, 2), apple(2, 0)])
  expect not race.play(wiggle(1, 0)) and not race.play(:double)
  expect race.play(:rest)
  expect race.position.tooth(:left) == Tooth { looseness: 4, soreness: 0 }
  expect race.position.turn == :right and not race.play(:rest)
}

test "under every limit, the stake doubles for as long as it fits, and stays a power of two" {
  limit: Limit = each(4..=64)
  var race = Race(:left, limit: limit)
  for stake in [2, 4, 8, 16, 32, 64].filter(stake => stake <= limit) {
    expect race.play(:double) and race.play(:accept) and race.play(wiggle(1, 0))
    expect race.position.cube.stake == stake
  }

  expect not race.play(:double) and race.play(wiggle(1, 0)) and not race.play(:double)
}
