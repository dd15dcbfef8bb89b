// The coach under a stake limit. The figures are the ticket's, and weren't taken from this solver.
import json
import test_tabs { BrowserTab, css }
import ../helpers { open_match, open_review, store_match }
import ../record { Setup }
import ../rules/moves { best, redouble, slow, won_for_four }
import ../rules/position { Move }

with test_tabs

// Juno accepts the redouble, and Sam pulls through for 4 buttons.
const lost_race: List<Move> = redouble + [Move.accept, best, slow, best, slow, best]

// Returns the verdicts and the options on the card for Sam's offer and Juno's answer.
fn redouble_card(tab: BrowserTab) -> Text {
  tab.texts(css(".moment:nth-of-type(2) .call :is(.tag, dt, dd)")).join(" ")
}

fn junos_card(tab: BrowserTab) -> Text { tab.texts(css(".report.left dd")).join(" ") }

test "under a limit of 4 the redouble should be conceded, since nobody can double after it" {
  tab = open_review([lost_race], setup: Setup { limit: each(4, 7) })
  expect tab.is_visible("Sam’s tooth came out, for 4 buttons")
  expect redouble_card(tab)
    == "Just right Double +2.00 Wait +1.59 Should have conceded Accept −2.07 Concede −2.00"
  expect junos_card(tab) == "−0.50 −0.92 +0.11 0.00 −2.70 −4"
  for side in ["left", "right"] {
    expect tab.texts(css(".strip.{side} .advice")) == ["1", "2", "3", "4"]
  }

  // Juno's second turn is barred too, as Sam held the cube then.
  expect tab.texts(css(".strip.left [aria-label$='Can’t double']")) == ["2", "3", "4"]
  expect tab.texts(css(".strip.right [aria-label$='Can’t double']")) == ["3", "4"]
}

test "under a limit of 8 the same redouble should be accepted" {
  tab = open_review([lost_race], setup: Setup { limit: each(8, 10, 15) })
  expect redouble_card(tab)
    == "Just right Double +1.75 Wait +1.51 Right to accept Accept −1.75 Concede −2.00"
  expect junos_card(tab) == "−0.32 −0.77 +0.14 +0.01 −3.06 −4"
  expect tab.texts(css(".strip.left [aria-label$='Can’t double']")) == ["2"]
}

test "a match that was saved before there were limits is graded as it was then" {
  tab = open_match([[]], setup: Setup { limit: 4 })
  setup = `{"left_name":"Juno","right_name":"Sam","race_count":3}`
  tab.store(:local, "match", `{"setup":` + setup + `,"races":` + json.encode([lost_race]) + "}")
  tab.reload()
  expect tab.is_visible("Race 1 of 3")
  tab.click("Coach’s review")
  expect redouble_card(tab).starts_with("Just right Double +1.81 Wait +1.52 ")
  expect junos_card(tab) == "−0.33 −0.81 +0.14 0.00 −2.99 −4"
}

test "an open review follows another tab's match to its limit, or to its target" {
  tab = open_review([lost_race], setup: Setup { limit: 4 })
  store_match(tab, [lost_race], setup: Setup { limit: 8 })
  expect junos_card(tab) == "−0.32 −0.77 +0.14 +0.01 −3.06 −4"
  store_match(tab, [won_for_four], setup: Setup { limit: 8, target: 3 })
  expect junos_card(tab) == "50.00 −4.91 −1.16 +19.74 0.00 +36.34 100.00%"
}
