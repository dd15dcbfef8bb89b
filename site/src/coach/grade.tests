import ../rules/tooth { Tooth }
import ./positions { hanging, is_near }

// The sibling on the left has one roll in which to win.
fn last_roll(looseness: tooth.Looseness) -> Position {
  Position(Tooth { looseness }, hanging, :left)
}

fn prospects_at(position: Position) -> Prospects {
  prospects(Odds(), position) else panic("no double")
}

test "with two chances in three on the last roll, double and accept" {
  found = prospects_at(last_roll(20))
  expect found == Prospects { waiting: 333_333, accepted: 666_667 }
  expect found == prospects_at(last_roll(20).after(:double))
  expect found.grade_offer(false) == Grade { verdict: :just_right, cost: 0 }
  expect found.grade_offer(true) == Grade { verdict: :late, cost: 0 }
  expect found.grade_wait() == Grade { verdict: :missed, cost: 333_334 }
  expect found.grade_accept() == Grade { verdict: :good_accept, cost: 0 }
  expect found.grade_concede() == Grade { verdict: :bad_concede, cost: 333_333 }
}

test "with five chances in six, double and concede" {
  // At this soreness, one face of the apple's die is an ouch.
  found = prospects_at(Position(Tooth { looseness: 22, soreness: 3 }, hanging, :left))
  expect found.grade_wait() == Grade { verdict: :missed, cost: 333_333 }
  expect found.grade_accept() == Grade { verdict: :bad_accept, cost: 333_333 }
  expect found.grade_concede() == Grade { verdict: :good_concede, cost: 0 }
}

test "with one chance in three, a double is early even after a miss" {
  found = prospects_at(last_roll(17))
  expect found.grade_offer(each(false, true)) == Grade { verdict: :early, cost: 333_334 }
  expect found.grade_wait() == Grade { verdict: :waited, cost: 0 }
}

test "with even chances, doubling and waiting are both right" {
  found = prospects_at(last_roll(18))
  expect (found.grade_offer(false).verdict, found.grade_wait().verdict) == (:just_right, :waited)
}

test "there's nothing to grade when the other sibling holds the cube" {
  expect prospects(Odds(), last_roll(20).after(:double).after(:accept)) is none
}

test "a treat is graded against the best one" {
  odds = Odds()
  expect best_treat(odds, last_roll(20)) == :toffee and best_treat(odds, last_roll(22)) == :apple
  expect grade_treat(odds, last_roll(20), :toffee) == Grade { verdict: :good_treat, cost: 0 }
  expect grade_treat(odds, last_roll(20), :apple) == Grade { verdict: :bad_treat, cost: 666_666 }
}

test "where every treat wins the whole stake, the best one is the best for the tooth" {
  odds = Odds()
  position = Position(Tooth { looseness: 16 }, Tooth { looseness: 1 }, :left)
  expect Treat.all.all(treat => treat_millionths(odds, position, treat) == whole_stake)
  keeps_the_chance = Treat.all.filter(treat => {
    total = dice.all_rolls(treat).sum(roll => odds.chance(position.after(:roll(roll)), :left))
    is_near(total / 36.0, odds.chance(position, :left))
  })

  expect keeps_the_chance == [best_treat(odds, position)]
}
