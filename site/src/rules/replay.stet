// Takes a saved match back by playing its moves again, and refuses one that breaks a rule.
import ./position { Move, Position }
import ./race { Race }
import ./series { Length, Series, first_in }

// Returns where these moves lead from the opening, or none if any of them isn't allowed.
pub spec fn reached(opening: Position, moves: [Move]) -> Position? {
  last = moves.last() else return opening
  before = try reached(opening, moves[..moves.size - 1])
  if before.allows(last) { before.after(last) } else { none }
}

// Returns how the race after these opens. That's none if any of them breaks a rule or is
// unfinished, or if they leave no race to play.
pub spec fn opening_after(length: Length, earlier: [List<Move>]) -> Position? {
  latest = earlier.last()
    else return Position.opening(:left, score: length.opening_score(), limit: length.limit())
  end = try reached(try opening_after(length, earlier[..earlier.size - 1]), latest)
  winner = try end.winner()
  first = first_in(earlier.size)
  match length {
    :races(count, limit) => if earlier.size < count {
      Position.opening(first, limit: limit)
    } else {
      none
    }
    :first_to(_) =>
      Position.opening(first, score: try (try end.score).after(winner, end.cube.stake))
  }
}

// There aren't too many races, every move is allowed, and only the last race can be unfinished.
pub spec fn is_legal(length: Length, races: [List<Move>]) -> Bool {
  latest = races.last() else return true
  opening_after(length, races[..races.size - 1]) is some(opening)
    and reached(opening, latest) is not none
}

spec fn opening_of(race: Race) -> Position {
  Position.opening(race.first, score: race.position.score, limit: race.position.cube.limit)
}

spec fn is_played_from(race: Race, moves: [Move]) -> Bool {
  race.steps.map(step => step.move) == moves and reached(opening_of(race), moves) == race.position
}

// Plays out each race's moves in turn. Returns none if any of them breaks a rule.
pub fn replay(length: Length, races: [List<Move>]) -> Series? {
  // A legal match is always taken back, with just the moves that were saved.
  claim (result is not none) == is_legal(length, races)
  claim if races.is_empty() { result == Series(length) }
  claim if result is some(played) and races.last() is some(latest) {
    played.length == length
      and played.finished.size == races.size - 1
      and opening_after(length, races[..races.size - 1]) == opening_of(played.current)
      and is_played_from(played.current, latest)
      and every index, race in played.finished { is_played_from(race, races[index]) }
  }

  var played = Series(length)
  for index, moves in races {
    invariant played.length == length and played.finished.size == max(index - 1, 0)

    // The races that have been put away are the saved ones, move for move.
    invariant every i, race in played.finished { is_played_from(race, races[i]) }
    invariant if index == 0 {
      played.current.steps.is_empty()
    } else {
      is_played_from(played.current, races[index - 1])
    }

    invariant opening_after(length, races[..max(index - 1, 0)]) == opening_of(played.current)

    proof no_race_after_the_last(length, races, index)
    proof no_race_after_the_last(length, races, index + 1)
    if index > 0 and not played.start_next_race() { return none }
    for at, move in moves {
      invariant is_played_from(played.current, moves[..at])
      invariant opening_after(length, races[..index]) == opening_of(played.current)

      proof illegal_stays_illegal(opening_of(played.current), moves, at + 1)
      if not played.play(move) { return none }
    }
  }

  played
}

proof fn illegal_stays_illegal(opening: Position, moves: [Move], count: Size) {
  require count <= moves.size
  claim if reached(opening, moves[..count]) is none { reached(opening, moves) is none }

  if count < moves.size {
    illegal_stays_illegal(opening, moves[..moves.size - 1], count)
  }
}

proof fn no_race_after_the_last(length: Length, races: [List<Move>], count: Size) {
  claim if count < races.size and opening_after(length, races[..count]) is none {
    not is_legal(length, races)
  }

  if count < races.size - 1 { no_race_after_the_last(length, races, count + 1) }
}
