import test_tabs { css, open_tab, wait }
import ../coach/positions { to_last_roll }
import ../helpers { is_stored, one_race, open_match, open_review, store_match }
import ../rules/moves { apple, best, toffee, wiggle }
import ../rules/position { Move }

with test_tabs

// Juno doubles with two chances in three, on a roll that decides the race.
const last_roll_double = to_last_roll + [Move.double, Move.accept]

const late_double: List<Move> = [
  toffee(8, 0), wiggle(1, 0), apple(4, 1), wiggle(1, 0), :double, :concede,
]

test "a double gets the same review whether it wins or loses" {
  wins = each(true, false)
  ending: List<Move> = if wins { [toffee(8, 0)] } else { [toffee(1, 0), wiggle(1, 0)] }
  tab = open_review([last_roll_double + ending])
  expect tab.is_visible("{if wins { "Juno" } else { "Sam" }}’s tooth came out, for 2 buttons")
  expect tab.texts(css(".moment:last-of-type .snapshot"))
    == ["Juno 20 / 24, soreness 0", "Sam 23 / 24, soreness 0"]
  expect tab.texts(css(".moment:last-of-type .tag")) == ["Just right", "Right to accept"]
  expect tab.texts(css(".moment:last-of-type dt")) == ["Double", "Wait", "Accept", "Concede"]
  expect tab.texts(css(".moment:last-of-type dd")) == ["+0.67", "+0.33", "−0.67", "−1.00"]
  expect tab.texts(css(".moment:last-of-type .chosen dt")) == ["Double", "Accept"]
  expect tab.is_visible(
    "With a winning chance of 33%, playing on was a better deal than paying up."
  )
}

test "a redouble's figures are in buttons, at the stake of that moment" {
  moves = to_last_roll[..1] + [Move.double, Move.accept] + last_roll_double[1..] + [toffee(8, 0)]
  tab = open_review([moves])
  expect tab.texts(css(".moment:last-of-type .call strong"))
    == ["Juno doubled to 4", "Sam accepted"]
  expect tab.texts(css(".moment:last-of-type dd")) == ["+1.33", "+0.67", "−1.33", "−2.00"]
}

test "each race has its own early, missed and late doubles" {
  tab = open_review([late_double, [:double, :concede]])
  expect tab.is_visible("Juno conceded 1 button to Sam")
  expect tab.texts(css(".call .tag")) == ["Early", "Should have accepted"]
  tab.click("Race 1")
  expect tab.texts(css(".call .tag")) == ["Missed double", "Late", "Right to concede"]
  expect tab.texts(css(".call strong"))
    == ["Juno didn’t double", "Juno doubled to 2", "Sam conceded 1"]
  expect tab.texts(css(".chosen dt")) == ["Wait", "Double", "Concede"]
}

test "the review closes if another tab starts a new match" {
  tab = open_review([late_double])
  other = open_tab("/")
  other.click("New match")
  other.click("Start wobbling")
  wait(1s)
  expect tab.is_visible("Juno’s turn")
}

test "the chart follows the chances, and marks the offer where it was made" {
  tab = open_review([last_roll_double + [toffee(1, 0), wiggle(1, 0)]])

  // There are eight turns and the ending. Sam's chance goes from 49% to a third, and then to 100%.
  points = tab.attribute(css(".plot polyline"), "points") else ""
  expect points.starts_with("5.6,49.0 ") and points.ends_with(" 72.2,33.3 83.3,100.0 94.4,100.0")
  expect tab.attribute(css(".marker.good"), "style") == "left: 72.2%; top: 33.3%;"
  expect tab.texts(css(".marker .tag")) == ["Just right"]
  expect tab.attribute(css(".strip.left :last-child"), "aria-label")
    == "Turn 4: Double: the other should accept"
  expect tab.attribute(css(".strip.right :last-child"), "aria-label")
    == "Turn 4: Double: the other should concede"
}

test "the chart's key says that it's the other sibling who answers a double" {
  tab = open_review([late_double])
  expect tab.texts(css(".chart figcaption span"))[3..]
    == ["Double: the other should accept", "Double: the other should concede"]
}

test "the chart's strips show who could double, and its markers match the cards" {
  tab = open_review([[:double, :accept, apple(2, 0), apple(2, 0), apple(2, 0), :double, :concede]])
  expect tab.texts(css(".strip.left .wait")) == ["1"]
    and tab.texts(css(".strip.left .barred")) == ["2"]
  expect tab.texts(css(".strip.right .wait")) == ["1", "2"]
  expect tab.texts(css(".marker .pin")) == ["1", "2"]
    and tab.texts(css(".moment .pin")) == ["1", "2"]
}

test "the report cards count each call, and add up to the result" {
  tab = open_review([[:double, :concede]])
  expect tab.texts(css(".report.left .tag")) == ["Early ×1"]
  expect tab.texts(css(".report.right .tag")) == ["Should have accepted ×1"]

  // These four figures come from a solver that was written separately.
  // Each mistake is the gap between two of them, and the only luck was in going first.
  expect tab.texts(css(".options dd")) == ["−0.30", "+0.03", "+0.30", "−1.00"]
  expect tab.texts(css(".report.left dd")) == ["−0.33", "0.00", "+1.30", "0.00", "+0.03", "+1"]
  expect tab.texts(css(".report.right dd")) == ["−1.30", "0.00", "+0.33", "0.00", "−0.03", "−1"]
  expect tab.is_visible("Juno leads by 1 button")
  expect tab.is_visible("Juno made the better choices, and has the buttons to show for it.")
  tab.click("Next race")
  expect tab.is_visible("Race 2 of 3")
}

test "a close call has its own line on both cards, and still has its cost in the log" {
  tab = open_review([[toffee(6, 1), toffee(4, 2), :double, :concede]], setup: one_race)
  expect tab.texts(css(".report.left .tag")) == ["Just right ×1"]
  expect tab.texts(css(".report.left dt"))
    == ["Doubling mistakes", "Treat mistakes", "Sam’s mistakes", "Close calls", "Luck", "Buttons"]
  expect tab.texts(css(".report.left dd")) == ["0.00", "0.00", "+0.45", "−0.01", "+0.56", "+1"]
  expect tab.texts(css(".report.right dd")) == ["−0.45", "0.00", "0.00", "+0.01", "−0.56", "−1"]
  tab.click("Every move")
  expect tab.texts(css(".log tbody tr > :nth-child(6)")) == ["0.00", "0.00", "0.01", "0.45"]
}

test "the coach praises the better player, even in defeat" {
  tab = open_review([
    [:double, :accept, toffee(8, 0), toffee(1, 0), toffee(8, 0), toffee(1, 0), toffee(8, 0)],
  ])
  expect tab.is_visible("Juno leads by 2 buttons")
  expect tab.has_text(css(".verdict"), "Sam made the better choices, but the dice had other ideas.")
}

// Juno accepts a foolish double, rolls this twice, and loses to three perfect toffees.
fn verdict_after(junos_roll: Move) -> List<Text> {
  moves: List<Move> = [best, :double, :accept, best, junos_roll, best, junos_roll, best]
  open_review([moves], setup: one_race).texts(css(".verdict p"))
}

test "the coach doesn't tell a sibling who gave away half a button to keep it up" {
  expect verdict_after(wiggle(1, 0))
    == ["Juno made the better choices, but the dice had other ideas."]
}

test "the coach tells a sibling who lost without a mistake to keep it up" {
  expect verdict_after(toffee(1, 0)) == [
    "Juno made the better choices, but the dice had other ideas. Keep choosing like that, and the buttons will come.",
  ]
}

test "siblings who gave away over three buttons each aren't told that they chose well" {
  tab = open_review([
    [:double, :accept, wiggle(1, 0), :double, :concede],
    [wiggle(1, 0), :double, :concede],
    [:double, :concede],
  ])
  expect tab.texts(css(".verdict p"))
    == ["Your mistakes canceled out, so the dice did the talking."]
  expect tab.texts(css(".report dl > :nth-child(3) dd")) == ["+3.26", "+3.26"]
}

test "a finished match names its winner, and offers a rematch" {
  tab = open_match([
    late_double,
    [:double, :accept, apple(2, 0), :double, :accept, apple(2, 0), :double, :concede],
    late_double,
  ])
  expect tab.is_visible("Sam wins the match by 2 buttons") and not tab.is_visible("Next race")
  tab.click("Coach’s review")
  expect tab.has_text(css(".report.left"), "Late ×2")
  expect tab.texts(css("[role=tab][aria-selected=true]")) == ["Race 1"]
  tab.click("Rematch")
  wait(1s)
  tab.click("Start the rematch")
  expect tab.is_visible("Race 1 of 3")
  expect tab.texts(css(".winnings")) == ["0 buttons won", "0 buttons won"]
}

test "a rematch doesn't erase a match that another tab has just started" {
  tab = open_review(List.filled(3, late_double))
  store_match(tab, [[toffee(7, 3)]], is_heard: false)
  wait(1s)
  tab.click("Rematch")
  wait(1s)
  tab.click("Start the rematch")
  expect is_stored(tab, [[toffee(7, 3)]])
  expect tab.texts(css(".lane .count")) == ["7 / 24", "1 / 24"]
}

test "the log gives each move's chance, cost and luck" {
  tab = open_review([to_last_roll + [apple(4, 1)]])
  tab.click("Every move")
  expect tab.count(css(".log tbody tr")) == 7

  // A double was worth 2/3 of a button, the apple was worth -1/3, and its roll won 1.
  cells = tab.texts(css(".log tbody tr:last-child > *"))
  expect cells[..4] == ["7", "Juno", "67%", "Apple: 4 looser, soreness +1"]
  expect cells[5..] == ["1.00", "+1.33"]
  expect tab.texts(css(".log tbody tr:last-child .tag"))
    == ["Missed double", "Sticky toffee was better"]
}

test "the log names who made each move, and gives them its luck" {
  tab = open_review([
    [toffee(1, 4), toffee(8, 0), toffee(8, 1), :double, :accept, toffee(8, 0), :rest, toffee(8, 0)],
  ])
  tab.click("Every move")
  expect tab.texts(css(".log tbody tr > :nth-child(2)"))
    == ["Juno", "Sam", "Juno", "Sam", "Juno", "Sam", "Juno", "Sam"]
  expect tab.texts(css(".log tbody tr > :nth-child(4)"))[2..7] == [
    "Sticky toffee: ouch!",
    "Double to 2",
    "Accept",
    "Sticky toffee: 8 looser, soreness 0",
    "Ice pack",
  ]

  // Juno's first roll was the worst that a toffee has, and Sam's was the best.
  luck = tab.texts(css(".log tbody tr > :nth-child(7)"))
  expect luck[0].starts_with("−") and luck[1].starts_with("+") and luck[3..5] == ["0.00", "0.00"]
}

test "a moment's bars and its place in the strip match its turn" {
  tab = open_review([late_double])
  expect tab.attribute(css(".moment:last-of-type .left .bar div"), "style") == "width: 50%;"
  expect tab.attribute(css(".moment:last-of-type .right .bar div"), "style") == "width: 12%;"

  // The offer came in the fifth of six columns.
  expect tab.attribute(css(".strip.left :last-child"), "style") == "grid-column: 5;"
  expect (tab.attribute(css(".marker:last-child"), "style") else "").starts_with("left: 75%;")
}

test "each sibling's own chances and treats are the ones reported" {
  tab = open_review([[wiggle(1, 0), :double, :concede]])
  expect tab.texts(css(".report.left dd"))[1].starts_with("−")
  expect tab.texts(css(".report.right dd"))[1] == "0.00"
  tab.close()

  ending = open_review([last_roll_double + [toffee(8, 0)]])
  ending.click("Every move")
  expect ending.texts(css(".log tbody tr > :nth-child(3)"))[6..] == ["67%", "33%", "67%"]
}

test "a race with nothing to call has no cards, markers or counts" {
  // Neither sibling ever starts a turn in the lead.
  tab = open_review([List.filled(5, toffee(8, 0))])
  expect tab.is_visible("Nobody doubled in this race, and nobody needed to.")
  expect tab.count(css(".moment, .marker")) == 0
  expect tab.texts(css(".report .tag")) == List.filled(2, "No doubles to offer or answer")
}
