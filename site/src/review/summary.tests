// The top of the review: the report cards, and the coach's last word on the match.
import test_tabs { css }
import ../helpers { one_race, open_review, report_card, store_match, to_seven, to_three }
import ../rules/moves { apple, best, conceded, slow, toffee, wiggle, won_for_four }
import ../rules/position { Move }

with test_tabs

test "the report cards count each call, and add up to the result" {
  tab = open_review([[:double, :concede]])
  expect tab.texts(css(".report.left .tag")) == ["Early ×1"]
  expect tab.texts(css(".report.right .tag")) == ["Should have accepted ×1"]

  // These four figures come from a solver that was written separately.
  // Each mistake is the gap between two of them, and the only luck was in going first.
  expect tab.texts(css(".options dd")) == ["−0.30", "+0.03", "+0.30", "−1.00"]
  expect report_card(tab, :left) == "−0.33 0.00 +1.30 0.00 +0.03 +1"
  expect report_card(tab, :right) == "−1.30 0.00 +0.33 0.00 −0.03 −1"
  expect tab.is_visible("Juno leads by 1 button")
  expect tab.is_visible("Juno made the better choices, and has the buttons to show for it.")
  tab.click("Next race")
  expect tab.is_visible("Race 2 of 3")
}

test "a weak treat is charged to the sibling who chose it" {
  tab = open_review([[wiggle(1, 0), :double, :concede]])
  expect tab.texts(css(".report.left dd"))[1].starts_with("−")
  expect tab.texts(css(".report.right dd"))[1] == "0.00"
}

// The owner gave these figures for the two cards.
test "a close call has its own line on both cards, and still has its cost in the log" {
  tab = open_review([[toffee(6, 1), toffee(4, 2), :double, :concede]], setup: one_race)
  expect tab.texts(css(".report.left .tag")) == ["Just right ×1"]
  expect tab.texts(css(".report.left dt"))
    == ["Doubling mistakes", "Treat mistakes", "Sam’s mistakes", "Close calls", "Luck", "Buttons"]
  expect report_card(tab, :left) == "0.00 0.00 +0.45 −0.01 +0.56 +1"
  expect report_card(tab, :right) == "−0.45 0.00 0.00 +0.01 −0.56 −1"
  tab.click("Every move")
  expect tab.texts(css(".log tbody tr > :nth-child(6)")) == ["0.00", "0.00", "0.01", "0.45"]
}

// The owner worked out these figures separately.
test "in a match to a target, a finished match's cards end at 100 and 0" {
  tab = open_review([won_for_four], setup: to_three)
  expect tab.is_visible("Juno wins the match by 4 buttons")
  expect report_card(tab, :left) == "50.00 −4.91 −1.16 +19.74 0.00 +36.34 100.00%"
  expect report_card(tab, :right) == "50.00 −14.20 −5.54 +6.08 0.00 −36.34 0.00%"
}

test "the match chance leaves out a race that's under way" {
  set_time_limit(120s)
  races: List<List<Move>> = [[best, slow, :double, :concede]]
  tab = open_review(races, setup: to_seven)
  before = tab.texts(css(".report dd"))
  store_match(tab, races + [[best, Move.double]], setup: to_seven)
  expect tab.texts(css(".report dd")) == before
}

test "the coach praises the better player, even in defeat" {
  tab = open_review([
    [:double, :accept, toffee(8, 0), toffee(1, 0), toffee(8, 0), toffee(1, 0), toffee(8, 0)],
  ])
  expect tab.is_visible("Juno leads by 2 buttons")
  expect tab.has_text(css(".verdict"), "Sam made the better choices, but the dice had other ideas.")
}

// Juno accepts a foolish double, rolls this twice, and loses to three perfect toffees.
fn verdict_after(junos_roll: Move) -> List<Text> {
  moves: List<Move> = [best, :double, :accept, best, junos_roll, best, junos_roll, best]
  open_review([moves], setup: one_race).texts(css(".verdict p"))
}

test "the coach doesn't tell a sibling who gave away half a button to keep it up" {
  expect verdict_after(wiggle(1, 0))
    == ["Juno made the better choices, but the dice had other ideas."]
}

test "the coach tells a sibling who lost without a mistake to keep it up" {
  expect verdict_after(toffee(1, 0)) == [
    "Juno made the better choices, but the dice had other ideas. Keep choosing like that, and the buttons will come.",
  ]
}

test "siblings who gave away over three buttons each aren't told that they chose well" {
  tab = open_review([
    [:double, :accept, wiggle(1, 0), :double, :concede],
    [wiggle(1, 0), :double, :concede],
    [:double, :concede],
  ])
  expect tab.texts(css(".verdict p"))
    == ["Your mistakes canceled out, so the dice did the talking."]
  expect tab.texts(css(".report dl > :nth-child(3) dd")) == ["+3.26", "+3.26"]
}

// The owner read the figures in this test and the next two off the page.
test "siblings who make the same mistakes are all square, with the same report card" {
  tab = open_review([conceded, conceded])
  expect tab.texts(css(".verdict :is(h2, p)"))
    == ["All square so far", "Your mistakes canceled out, so the dice did the talking."]
  for side in Side.all {
    expect report_card(tab, side) == "−1.64 0.00 +1.64 0.00 0.00 0"
  }
}

fn conceded_after(opening_roll: Move) -> List<Move> {
  [opening_roll, best, toffee(1, 0)] + conceded
}

test "in a match to a target, a slip of under half a point leaves the siblings level" {
  tab = open_review([conceded_after(apple(2, 0))], setup: to_three)
  expect report_card(tab, :left) == "50.00 0.00 −0.23 0.00 0.00 −10.84 38.93%"
  expect tab.texts(css(".verdict p")) == ["You chose equally well, so the dice did the talking."]
}

test "in a match to a target, a larger slip makes the other sibling the better player" {
  tab = open_review([conceded_after(slow)], setup: to_three)
  expect tab.texts(css(".report.left dd"))[2] == "−1.69"
  expect tab.texts(css(".verdict p"))
    == ["Sam made the better choices, and has the buttons to show for it."]
}
