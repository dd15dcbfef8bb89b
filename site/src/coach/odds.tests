import random
import ../rules/cube { Cube }
import ../rules/moves { wiggle }
import ../rules/position { Move }
import ../rules/tooth { Tooth }
import ./positions { hanging, is_near }

test "a last roll with two chances in three, worked out by hand" {
  odds = Odds()

  // A toffee's 4, 6, 7 or 8 wins. That's worth a third of the stake, which is then doubled.
  position = Position(Tooth { looseness: 20 }, hanging, :left)
  expect is_near(odds.chance(position, :left), 2.0 / 3.0)
  expect is_near(odds.chance(position, :right), 1.0 / 3.0)
  expect is_near(odds.worth_of_treat(position, :toffee), 1.0 / 3.0)
  expect is_near(odds.worth_of_treat(position, :apple), -1.0 / 3.0)
  expect is_near(odds.worth(position, :left), 2.0 / 3.0)
  expect is_near(odds.worth(position, :right), -2.0 / 3.0)
}

test "a sure win is worth one stake, since a double would be conceded" {
  expect is_near(Odds().worth(Position(hanging, hanging, :right), :right), 1.0)
}

test "the head start makes a race almost even" {
  expect Odds().chance(Position.opening(:right), :right).to_fixed(3) == "0.510"
}

type Doublings = Int where 0 <= it <= 6

fn cube_after(doublings: Doublings, first_to_accept: Side, limit: Limit = 64) -> Cube {
  var cube = Cube(limit)
  for _ in 0..doublings {
    cube = cube.accepted_by(cube.owner?.other() else first_to_accept)
  }

  cube
}

// Only the true values can meet this equation everywhere, since every race ends. It goes through
// the game's own moves, and knows nothing of the solver's stages or grips.
fn expect_worth_its_best_move(odds: Odds, position: Position) {
  side = position.turn
  var worths = List<F64>()
  if position.can_roll() {
    worths = Treat.all.map(treat => odds.worth_of_treat(position, treat))
  }

  if position.allows(:rest) { worths.push(odds.worth(position.after(:rest), side)) }
  if position.allows(:double) { worths.push(odds.worth(position.after(:double), side)) }
  expect is_near(odds.worth(position, side), worths.max() else panic("no move"))
}

fn all_teeth() -> List<Tooth> {
  var teeth = List<Tooth>()
  for looseness in 0..24 {
    for soreness in 0..=5 { teeth.push(Tooth { looseness, soreness }) }
  }

  teeth
}

test "every position is worth what its best move is" {
  set_time_limit(120s)
  odds = Odds()
  cube = cube_after(each(0..=6), each(Side.left, Side.right))
  teeth = all_teeth()
  for left in teeth {
    for right in teeth {
      expect_worth_its_best_move(odds, Position(left, right, :left, cube))
    }
  }
}

test "under every limit and with every cube, a position is worth what its best move is" {
  set_time_limit(120s)
  limit: Limit = each(4..=64)
  odds = Odds(limit)
  teeth = all_teeth()
  var rng = random.new(u64(limit))
  for doublings in 0..=6 {
    if 1 << doublings > limit { break }
    for side in Side.all {
      cube = cube_after(doublings, side, limit: limit)
      for _ in 0..100 {
        (left, right) = (teeth[rng.below(teeth.size)], teeth[rng.below(teeth.size)])
        expect_worth_its_best_move(odds, Position(left, right, :left, cube))
      }
    }
  }
}

test "every winning chance is what the best treat, or the ice pack, leads to on average" {
  set_time_limit(120s)
  odds = Odds()
  teeth = all_teeth()
  for left in teeth {
    for right in teeth {
      position = Position(left, right, :left)
      chances: List<F64> = if left.needs_ice() {
        [odds.chance(position.after(:rest), :left)]
      } else {
        Treat.all.map(treat => {
          dice.all_rolls(treat).sum(roll => odds.chance(position.after(:roll(roll)), :left)) / 36.0
        })
      }

      expect is_near(odds.chance(position, :left), chances.max() else panic("no move"))
    }
  }
}

// Returns each score that a match to this target can reach.
fn all_scores(target: Target) -> List<Score> {
  var found: List<Score> = [Score(target)], at = 0
  while found.get(at) is some(score) {
    following =
      Side.all.flat_map(winner => [1, 2, 4].filter_map(stake => score.after(winner, stake)))
    for next in following {
      if not found.has(next) { found.push(next) }
    }

    at += 1
  }

  found
}

fn all_cubes() -> List<Cube> {
  [Cube()] + Side.all.flat_map(side => List.filled_by(3, i => cube_after(i + 1, side)))
}

fn match_chance_of(odds: Odds, position: Position, side: Side) -> F64 {
  odds.match_chance(position, side) else panic("no target")
}

// Works out a position's match chance from those that its moves lead to, and a finished race's from
// the opening of the next. It knows nothing of shares or rises. Only the true chances can be equal
// to this everywhere, since every match ends.
fn chance_by_moves(odds: Odds, position: Position, side: Side) -> F64 {
  if position.winner() is some(winner) {
    next = position.score?.after(winner, position.cube.stake)
      else return if winner == side { 1.0 } else { 0.0 }
    return match_chance_of(odds, Position.opening(next.first, score: next), side)
  }

  actor = position.actor()
  var chances = [Move.rest, Move.double, Move.accept, Move.concede]
    .filter(move => position.allows(move))
    .map(move => match_chance_of(odds, position.after(move), actor))
  if position.can_roll() {
    chances += Treat.all.map(treat => {
      dice.all_rolls(treat).sum(roll => match_chance_of(odds, position.after(:roll(roll)), actor))
        / 36.0
    })
  }

  best = chances.max() else panic("no move")
  if side == actor { best } else { 1.0 - best }
}

fn expect_true_chances(odds: Odds, start: Position) {
  var positions: List<Position> = [start]
  if start.allows(:double) {
    positions += [start.after(:double), start.after(:double).after(:concede)]
  }

  for position in positions {
    for side in Side.all {
      expect is_near(match_chance_of(odds, position, side), chance_by_moves(odds, position, side))
    }
  }
}

test "at every score and with every cube, a match chance is what the best move leads to" {
  set_time_limit(120s)
  target: Target = each(3, 5, 7)
  odds = Odds().with_target(target)
  teeth = all_teeth()
  var rng = random.new(14)
  for score in all_scores(target) {
    expect_true_chances(odds, Position.opening(score.first, score: score))
    for cube in all_cubes() {
      for turn in Side.all {
        pulled = Position(hanging, hanging, turn, cube, score: score).after(wiggle(1, 0))
        expect is_near(match_chance_of(odds, pulled, :left), chance_by_moves(odds, pulled, :left))
        for _ in 0..40 {
          (left, right) = (teeth[rng.below(teeth.size)], teeth[rng.below(teeth.size)])
          expect_true_chances(odds, Position(left, right, turn, cube, score: score))
        }
      }
    }
  }
}

test "with one button to go for each, the match chance is the race's" {
  odds = Odds().with_target(3)
  score = Score { left_needs: 1, right_needs: 1, first: :left }
  position = Position(Tooth { looseness: 20 }, hanging, :left, score: score)
  expect is_near(match_chance_of(odds, position, :left), 2.0 / 3.0)
  expect odds.match_chance(Position.opening(:left), :left) is none
}
