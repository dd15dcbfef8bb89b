import test_tabs { BrowserTab, css, open_tab, wait }
import ../coach/positions { to_last_roll }
import ../opening { open_match }
import ../rules/moves { apple, toffee, wiggle }
import ../rules/position { Move }

with test_tabs

fn open_review(races: List<List<Move>>) -> BrowserTab {
  tab = open_match(races)
  tab.click("Coach’s review")
  tab
}

// Juno doubles with two chances in three, on a roll that decides the race.
const last_roll_double = to_last_roll + [Move.double, Move.accept]

const late_double: List<Move> = [
  toffee(8, 0), wiggle(1, 0), apple(4, 1), wiggle(1, 0), :double, :concede,
]

test "a double gets the same review whether it wins or loses" {
  wins = each(true, false)
  ending: List<Move> = if wins { [toffee(8, 0)] } else { [toffee(1, 0), wiggle(1, 0)] }
  tab = open_review([last_roll_double + ending])
  expect tab.is_visible("{if wins { "Juno" } else { "Sam" }}’s tooth came out, for 2 buttons")
  expect tab.texts(css(".moment:last-of-type .snapshot"))
    == ["Juno 20 / 24, soreness 0", "Sam 23 / 24, soreness 0"]
  expect tab.texts(css(".moment:last-of-type .tag")) == ["Just right", "Right to accept"]
  expect tab.texts(css(".moment:last-of-type dt")) == ["Double", "Wait", "Accept", "Concede"]
  expect tab.texts(css(".moment:last-of-type dd")) == ["+0.67", "+0.33", "−0.67", "−1.00"]
  expect tab.texts(css(".moment:last-of-type .chosen dt")) == ["Double", "Accept"]
  expect tab.is_visible(
    "With a winning chance of 33%, playing on was a better deal than paying up."
  )
}

test "a redouble's figures are in buttons, at the stake of that moment" {
  moves = to_last_roll[..1] + [Move.double, Move.accept] + last_roll_double[1..] + [toffee(8, 0)]
  tab = open_review([moves])
  expect tab.texts(css(".moment:last-of-type .call strong"))
    == ["Juno doubled to 4", "Sam accepted"]
  expect tab.texts(css(".moment:last-of-type dd")) == ["+1.33", "+0.67", "−1.33", "−2.00"]
}

test "each race has its own early, missed and late doubles" {
  tab = open_review([late_double, [:double, :concede]])
  expect tab.is_visible("Juno conceded 1 button to Sam")
  expect tab.texts(css(".call .tag")) == ["Early", "Should have accepted"]
  tab.click("Race 1")
  expect tab.texts(css(".call .tag")) == ["Missed double", "Late", "Right to concede"]
  expect tab.texts(css(".call strong"))
    == ["Juno didn’t double", "Juno doubled to 2", "Sam conceded 1"]
}

test "the review closes if another tab starts a new match" {
  tab = open_review([late_double])
  other = open_tab("/")
  other.click("New match")
  other.click("Start wobbling")
  wait(1s)
  expect tab.is_visible("Juno’s turn")
}
