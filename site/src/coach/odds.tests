import ../rules/cube { Cube }
import ../rules/tooth { Tooth }
import ./positions { hanging, is_near }

test "a last roll with two chances in three, worked out by hand" {
  odds = Odds()

  // A toffee's 4, 6, 7 or 8 wins. That's worth a third of the stake, which is then doubled.
  position = Position(Tooth { looseness: 20 }, hanging, :left)
  expect is_near(odds.chance(position, :left), 2.0 / 3.0)
  expect is_near(odds.chance(position, :right), 1.0 / 3.0)
  expect is_near(odds.worth_of_treat(position, :toffee), 1.0 / 3.0)
  expect is_near(odds.worth_of_treat(position, :apple), -1.0 / 3.0)
  expect is_near(odds.worth(position, :left), 2.0 / 3.0)
  expect is_near(odds.worth(position, :right), -2.0 / 3.0)
}

test "a sure win is worth one stake, since a double would be conceded" {
  expect is_near(Odds().worth(Position(hanging, hanging, :right), :right), 1.0)
}

test "the head start makes a race almost even" {
  expect Odds().chance(Position.opening(:right), :right).to_fixed(3) == "0.510"
}

type Doublings = Int where 0 <= it <= 6

fn cube_after(doublings: Doublings, first_to_accept: Side) -> Cube {
  var cube = Cube()
  for _ in 0..doublings {
    cube = cube.accepted_by(cube.owner?.other() else first_to_accept)
  }

  cube
}

// Only the true values can meet this equation everywhere, since every race ends. It goes through
// the game's own moves, and knows nothing of the solver's stages or grips.
fn expect_worth_its_best_move(odds: Odds, position: Position) {
  side = position.turn
  var worths = List<F64>()
  if position.can_roll() {
    worths = Treat.all.map(treat => odds.worth_of_treat(position, treat))
  }

  if position.allows(:rest) { worths.push(odds.worth(position.after(:rest), side)) }
  if position.allows(:double) { worths.push(odds.worth(position.after(:double), side)) }
  expect is_near(odds.worth(position, side), worths.max() else panic("no move"))
}

fn all_teeth() -> List<Tooth> {
  var teeth = List<Tooth>()
  for looseness in 0..24 {
    for soreness in 0..=5 { teeth.push(Tooth { looseness, soreness }) }
  }

  teeth
}

test "every position is worth what its best move is" {
  set_time_limit(120s)
  odds = Odds()
  cube = cube_after(each(0..=6), each(Side.left, Side.right))
  teeth = all_teeth()
  for left in teeth {
    for right in teeth {
      expect_worth_its_best_move(odds, Position(left, right, :left, cube))
    }
  }
}

test "every winning chance is what the best treat, or the ice pack, leads to on average" {
  set_time_limit(120s)
  odds = Odds()
  teeth = all_teeth()
  for left in teeth {
    for right in teeth {
      position = Position(left, right, :left)
      chances: List<F64> = if left.needs_ice() {
        [odds.chance(position.after(:rest), :left)]
      } else {
        Treat.all.map(treat => {
          dice.all_rolls(treat).sum(roll => odds.chance(position.after(:roll(roll)), :left)) / 36.0
        })
      }

      expect is_near(odds.chance(position, :left), chances.max() else panic("no move"))
    }
  }
}
