// Reviews read as a whole: a tab for each race, and parts that go by the same limit or target.
import json
import test_tabs { BrowserTab, css }
import ../helpers { call_cards, open_match, open_review, report_card, to_seven }
import ../record { Setup }
import ../rules/moves { best, late_double, lost_redouble, slow, toffee }

with test_tabs

test "each race has its own early, missed and late doubles" {
  tab = open_review([late_double, [:double, :concede]])
  expect tab.is_visible("Juno conceded 1 button to Sam")
  expect tab.texts(css(".call .tag")) == ["Early", "Should have accepted"]
  tab.click("Race 1")
  expect tab.texts(css(".call .tag")) == ["Missed double", "Late", "Right to concede"]
  expect tab.texts(css(".call strong"))
    == ["Juno didn’t double", "Juno doubled to 2", "Sam conceded 1"]
  expect tab.texts(css(".chosen dt")) == ["Wait", "Double", "Concede"]
}

test "a race with nothing to call has no cards, markers or counts" {
  // Neither sibling ever starts a turn in the lead.
  tab = open_review([List.filled(5, toffee(8, 0))])
  expect tab.is_visible("Nobody doubled in this race, and nobody needed to.")
  expect tab.count(css(".moment, .marker")) == 0
  expect tab.texts(css(".report .tag")) == List.filled(2, "No doubles to offer or answer")
}

// Returns the verdicts and the options on the card for Sam's offer and Juno's answer.
fn redouble_card(tab: BrowserTab) -> Text {
  tab.texts(css(".moment:nth-of-type(2) .call :is(.tag, dt, dd)")).join(" ")
}

// The owner worked out the figures in this test and the next three separately.
test "under a limit of 4 the redouble should be conceded, since nobody can double after it" {
  tab = open_review([lost_redouble], setup: Setup { limit: each(4, 7) })
  expect tab.is_visible("Sam’s tooth came out, for 4 buttons")
  expect redouble_card(tab)
    == "Just right Double +2.00 Wait +1.59 Should have conceded Accept −2.07 Concede −2.00"
  expect report_card(tab, :left) == "−0.50 −0.92 +0.11 0.00 −2.70 −4"
  for side in ["left", "right"] {
    expect tab.texts(css(".strip.{side} .advice")) == ["1", "2", "3", "4"]
  }

  // Juno's second turn is barred too, as Sam held the cube then.
  expect tab.texts(css(".strip.left [aria-label$='Can’t double']")) == ["2", "3", "4"]
  expect tab.texts(css(".strip.right [aria-label$='Can’t double']")) == ["3", "4"]
}

test "under a limit of 8 the same redouble should be accepted" {
  tab = open_review([lost_redouble], setup: Setup { limit: each(8, 10, 15) })
  expect redouble_card(tab)
    == "Just right Double +1.75 Wait +1.51 Right to accept Accept −1.75 Concede −2.00"
  expect report_card(tab, :left) == "−0.32 −0.77 +0.14 +0.01 −3.06 −4"
  expect tab.texts(css(".strip.left [aria-label$='Can’t double']")) == ["2"]
}

test "a match that was saved before there were limits is graded as it was then" {
  tab = open_match([[]], setup: Setup { limit: 4 })
  setup = `{"left_name":"Juno","right_name":"Sam","race_count":3}`
  tab.store(:local, "match", `{"setup":` + setup + `,"races":` + json.encode([lost_redouble]) + "}")
  tab.reload()
  expect tab.is_visible("Race 1 of 3")
  tab.click("Coach’s review")
  expect redouble_card(tab).starts_with("Just right Double +1.81 Wait +1.52 ")
  expect report_card(tab, :left) == "−0.33 −0.81 +0.14 0.00 −2.99 −4"
}

test "a double and a concession that are right at any score, and the card that they lead to" {
  set_time_limit(120s)
  tab = open_review([[best, slow, :double, :concede]], setup: to_seven)
  expect call_cards(tab).join(" ")
    == "Just right Double 57.35% Wait 56.67% Right to concede Accept 39.83% Concede 42.65%"
  expect tab.texts(css(".report.left dt")) == [
    "Even start", "Doubling mistakes", "Treat mistakes", "Sam’s mistakes", "Close calls", "Luck",
    "Match chance",
  ]
  expect report_card(tab, :left) == "50.00 0.00 0.00 +1.30 0.00 +6.05 57.35%"
  expect tab.has_text(css(".summary"), "percentage points")
    and tab.has_text(css(".race"), "percentage points")

  // The chart and the log keep the race's chances.
  expect (tab.attribute(css(".plot polyline"), "points") else "").starts_with("12.5,49.0 ")
  tab.click("Every move")
  expect tab.texts(css(".log tbody tr > :nth-child(3)")) == ["51%", "21%", "85%", "15%"]
  expect tab.texts(css(".log tbody tr > :nth-child(6)")) == ["0.00", "1.30", "0.00", "0.00"]
}
