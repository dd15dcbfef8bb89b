// The review of a match to a target. The figures are the ticket's, and weren't taken from this
// solver.
import test_tabs { BrowserTab, css, wait }
import ../helpers { open_review, store_match, to_five, to_seven, to_three }
import ../rules/moves { best, slow, through_the_quiet_race, toffee, won_for_four }
import ../rules/position { Move }

with test_tabs

// Returns each card's verdict and options, and whether it says that the score changes it.
fn cards(tab: BrowserTab) -> List<Text> { tab.texts(css(".call :is(.tag, em, dt, dd)")) }

const changed = "The score changes this one."

test "a double and a concession that are right at any score, and the card that they lead to" {
  set_time_limit(120s)
  tab = open_review([[best, slow, :double, :concede]], setup: to_seven)
  expect cards(tab).join(" ")
    == "Just right Double 57.35% Wait 56.67% Right to concede Accept 39.83% Concede 42.65%"
  expect tab.texts(css(".report.left dt")) == [
    "Even start", "Doubling mistakes", "Treat mistakes", "Sam’s mistakes", "Close calls", "Luck",
    "Match chance",
  ]
  expect tab.texts(css(".report.left dd"))
    == ["50.00", "0.00", "0.00", "+1.30", "0.00", "+6.05", "57.35%"]
  expect tab.has_text(css(".summary"), "percentage points")
    and tab.has_text(css(".race"), "percentage points")

  // The chart and the log keep the race's chances.
  expect (tab.attribute(css(".plot polyline"), "points") else "").starts_with("12.5,49.0 ")
  tab.click("Every move")
  expect tab.texts(css(".log tbody tr > :nth-child(3)")) == ["51%", "21%", "85%", "15%"]
  expect tab.texts(css(".log tbody tr > :nth-child(6)")) == ["0.00", "1.30", "0.00", "0.00"]
}

test "an answer that's right for buttons is a mistake in a match to 3, however the race ends" {
  accepted: List<Move> = [toffee(6, 0), slow, :double, :accept]
  won: List<Move> = [best, slow, best, slow, best]
  moves = accepted + each(won, [slow] + won)
  tab = open_review([moves], setup: to_three)
  expect tab.texts(css(".moment:first-of-type .call:last-child :is(.tag, em, dd)"))
    == ["Should have conceded", changed, "37.34%", "38.83%"]
  expect tab.has_text(css(".moment:first-of-type .call:last-child"), "chance of 24%")
  tab.click("Every move")
  expect tab.texts(css(".log tbody tr > :nth-child(6)"))[3] == "1.49"

  store_match(tab, [moves])
  expect tab.texts(css(".moment:first-of-type .call:last-child .tag")) == ["Right to accept"]
  expect not tab.has_text(css("main"), changed)
    and not tab.has_text(css("main"), "percentage points")
}

test "a leader's double is early because of the score, and its answer is wrong regardless" {
  set_time_limit(120s)
  races = through_the_quiet_race()[..2] + [[toffee(6, 1), slow, Move.double, Move.concede]]
  tab = open_review(races, setup: to_five)
  expect cards(tab).join(" ")
    == "Early {changed} Double 73.29% Wait 74.54% Should have accepted Accept 26.71% Concede 20.99%"
}

test "the quiet race's chart says that nobody can double, on every turn" {
  tab = open_review(through_the_quiet_race(), setup: to_three)
  expect tab.count(css(".strip .advice")) == 6
    and tab.count(css(".strip [aria-label$='Can’t double']")) == 6
  expect cards(tab) == []
}

test "after the quiet race, the trailer misses a double by not offering it at once" {
  tab = open_review(
    through_the_quiet_race() + [[best, slow, Move.double, Move.concede]],
    setup: to_three,
  )
  expect cards(tab)[..7] == ["Missed double", changed, "Double", "49.00%", "Wait", "42.26%", "Late"]
  expect tab.texts(css(".moment h3")).map(heading => heading.replace(" ", ""))
    == ["1Sam’sturn1", "2Sam’sturn2"]
}

test "a finished match's cards end at 100 and 0, and a rematch keeps the target" {
  tab = open_review([won_for_four], setup: to_three)
  expect tab.is_visible("Juno wins the match by 4 buttons")
  expect tab.texts(css(".report.left dd"))
    == ["50.00", "−4.91", "−1.16", "+19.74", "0.00", "+36.34", "100.00%"]
  expect tab.texts(css(".report.right dd"))
    == ["50.00", "−14.20", "−5.54", "+6.08", "0.00", "−36.34", "0.00%"]
  wait(1s)
  tab.click("Rematch")
  wait(1s)
  tab.click("Start the rematch")
  expect tab.is_visible("Race 1, first to 3")
}

test "the match chance leaves out a race that's under way" {
  set_time_limit(120s)
  races: List<List<Move>> = [[best, slow, :double, :concede]]
  tab = open_review(races, setup: to_seven)
  before = tab.texts(css(".report dd"))
  store_match(tab, races + [[best, Move.double]], setup: to_seven)
  expect tab.texts(css(".report dd")) == before
}
