import ../rules/moves { apple, race_of, toffee, wiggle }
import ./grade { Verdict }
import ./positions { to_last_roll }

fn verdicts(moves: [Move]) -> List<Verdict?> {
  notes_on(Odds(), race_of(moves).steps).map(note => note.doubling?.verdict)
}

test "a good double is just right, whether it wins or loses" {
  ending: List<Move> = if each(true, false) { [toffee(8, 0)] } else { [toffee(1, 0), wiggle(1, 0)] }
  found = verdicts(to_last_roll + [Move.double, Move.accept] + ending)
  expect found[6] == :just_right and found[7] == :good_accept
}

test "a double at the start is early, even if it's conceded" {
  expect verdicts([:double, :concede]) == [:early, :bad_concede]
}

test "a double is late if it was already due on the turn before" {
  found = verdicts([toffee(8, 0), wiggle(1, 0), apple(4, 0), wiggle(1, 0), :double, :concede])
  expect found == [:waited, :waited, :missed, :waited, :late, :good_concede]
}

test "a double isn't late if the lead was lost and won again in between" {
  found = verdicts([
    toffee(8, 0), wiggle(1, 0), wiggle(1, 0), toffee(8, 0), toffee(8, 0), wiggle(1, 0), :double,
  ])
  expect (found[2], found[4], found[6]) == (:missed, :waited, :just_right)
}

test "a sibling without the cube can't miss a double" {
  expect verdicts([:double, :accept, toffee(8, 0), wiggle(1, 0), apple(4, 0)])[4] is none
}

test "an offer, its answer and the roll are all one turn, and so is a rest" {
  race = race_of([
    toffee(1, 4), apple(2, 0), :double, :accept, toffee(1, 4), apple(2, 0), :rest, apple(2, 0),
    apple(2, 0),
  ])
  expect notes_on(Odds(), race.steps).map(note => note.turn_number) == [1, 1, 2, 2, 2, 2, 3, 3, 4]
}

test "a double is late even if the lead was so safe that waiting cost nothing" {
  found =
    verdicts([toffee(8, 1), toffee(7, 2), toffee(8, 2), toffee(7, 3), wiggle(1, 0), :rest, :double])
  expect (found[4], found[6]) == (:waited, :late)
}

test "a turn with the ice pack doesn't excuse a late double" {
  found = verdicts([
    toffee(8, 1), wiggle(1, 0), toffee(8, 2), wiggle(1, 0), toffee(1, 4), wiggle(1, 0), :rest,
    wiggle(1, 0), :double,
  ])
  expect found[8] == :late
}
