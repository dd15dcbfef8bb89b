// The cards for each offer, answer and missed double.
import test_tabs { css }
import ../coach/positions { last_roll_double, to_last_roll }
import ../helpers { call_cards, open_review, store_match, to_five, to_three }
import ../rules/moves { best, late_double, slow, through_the_quiet_race, toffee, wiggle }
import ../rules/position { Move }

with test_tabs

// A toffee wins this last roll on four faces of six, so these figures can be worked out by hand.
test "a double gets the same review whether it wins or loses" {
  wins = each(true, false)
  ending: List<Move> = if wins { [toffee(8, 0)] } else { [toffee(1, 0), wiggle(1, 0)] }
  tab = open_review([last_roll_double + ending])
  expect tab.is_visible("{if wins { "Juno" } else { "Sam" }}’s tooth came out, for 2 buttons")
  expect tab.texts(css(".moment:last-of-type .snapshot"))
    == ["Juno 20 / 24, soreness 0", "Sam 23 / 24, soreness 0"]
  expect tab.texts(css(".moment:last-of-type .tag")) == ["Just right", "Right to accept"]
  expect tab.texts(css(".moment:last-of-type dt")) == ["Double", "Wait", "Accept", "Concede"]
  expect tab.texts(css(".moment:last-of-type dd")) == ["+0.67", "+0.33", "−0.67", "−1.00"]
  expect tab.texts(css(".moment:last-of-type .chosen dt")) == ["Double", "Accept"]
  expect tab.is_visible(
    "With a winning chance of 33%, playing on was a better deal than paying up."
  )
}

test "a redouble's figures are in buttons, at the stake of that moment" {
  moves = to_last_roll[..1] + [Move.double, Move.accept] + last_roll_double[1..] + [toffee(8, 0)]
  tab = open_review([moves])
  expect tab.texts(css(".moment:last-of-type .call strong"))
    == ["Juno doubled to 4", "Sam accepted"]
  expect tab.texts(css(".moment:last-of-type dd")) == ["+1.33", "+0.67", "−1.33", "−2.00"]
}

test "a moment's bars and its place in the strip match its turn" {
  tab = open_review([late_double])
  expect tab.attribute(css(".moment:last-of-type .left .bar div"), "style") == "width: 50%;"
  expect tab.attribute(css(".moment:last-of-type .right .bar div"), "style") == "width: 12%;"

  // The offer came in the fifth of six columns.
  expect tab.attribute(css(".strip.left :last-child"), "style") == "grid-column: 5;"
  expect (tab.attribute(css(".marker:last-child"), "style") else "").starts_with("left: 75%;")
}

const changed = "The score changes this one."

// The owner worked out the figures in this test and the next two separately.
test "an answer that's right for buttons is a mistake in a match to 3, however the race ends" {
  accepted: List<Move> = [toffee(6, 0), slow, :double, :accept]
  won: List<Move> = [best, slow, best, slow, best]
  moves = accepted + each(won, [slow] + won)
  tab = open_review([moves], setup: to_three)
  expect tab.texts(css(".moment:first-of-type .call:last-child :is(.tag, em, dd)"))
    == ["Should have conceded", changed, "37.34%", "38.83%"]
  expect tab.has_text(css(".moment:first-of-type .call:last-child"), "chance of 24%")
  tab.click("Every move")
  expect tab.texts(css(".log tbody tr > :nth-child(6)"))[3] == "1.49"

  store_match(tab, [moves])
  expect tab.texts(css(".moment:first-of-type .call:last-child .tag")) == ["Right to accept"]
  expect not tab.has_text(css("main"), changed)
    and not tab.has_text(css("main"), "percentage points")
}

test "a leader's double is early because of the score, and its answer is wrong regardless" {
  set_time_limit(120s)
  races = through_the_quiet_race()[..2] + [[toffee(6, 1), slow, Move.double, Move.concede]]
  tab = open_review(races, setup: to_five)
  expect call_cards(tab).join(" ")
    == "Early {changed} Double 73.29% Wait 74.54% Should have accepted Accept 26.71% Concede 20.99%"
}

test "after the quiet race, the trailer misses a double by not offering it at once" {
  tab = open_review(
    through_the_quiet_race() + [[best, slow, Move.double, Move.concede]],
    setup: to_three,
  )
  expect call_cards(tab)[..7]
    == ["Missed double", changed, "Double", "49.00%", "Wait", "42.26%", "Late"]
  expect tab.texts(css(".moment h3")).map(heading => heading.replace(" ", ""))
    == ["1Sam’sturn1", "2Sam’sturn2"]
}
