// What a tab shows once another tab has replaced its match.
import test_tabs { BrowserTab, css, open_tab, wait }
import ./helpers { open_match, open_review, report_card, store_match }
import ./record { Setup }
import ./rules/moves { conceded, late_double, lost_redouble, won_for_four }
import ./rules/position { Move }
import ./rules/score { Target }

with test_tabs

test "a review that was closed by a new match doesn't open again when a race ends" {
  tab = open_review([conceded])
  store_match(tab, [[:double]])
  wait(1s)
  tab.click("Concede 1")
  expect tab.texts(css(".prompt h2")) == ["Juno wins 1 button"]
}

test "a review shows the latest race if the one that was chosen has gone" {
  tab = open_review(List.filled(3, conceded))
  tab.click("Race 3")
  store_match(tab, [conceded, conceded])
  wait(1s)
  expect tab.texts(css(".race h2")) == ["Juno conceded 1 button to Sam"]
}

test "a tip that Juno asked for isn't given to Sam in another race" {
  tab = open_match([[]])
  tab.click("Ask the coach")
  store_match(tab, [conceded, []])
  wait(1s)
  expect tab.is_visible("Sam’s turn") and tab.is_visible("Ask the coach")
}

const matches: List<List<List<Move>>> = [
  [[]],
  [[:double]],
  [conceded],
  [conceded, []],
  [conceded, [:double]],
  List.filled(3, conceded),
]

// Asks for whatever this match has to offer. Returns true if that was its review.
fn look_closer(tab: BrowserTab, race_count: Int) -> Bool {
  if tab.is_visible("Ask the coach") {
    tab.click("Ask the coach")
    expect tab.has_text(css(".tip"), "Your chance")
    return false
  }

  tab.click("Coach’s review")
  tab.click("Race {race_count}")
  true
}

test "whichever match replaces another, the tab shows only what was asked for and still applies" {
  set_time_limit(120s)
  first = matches[each(0..matches.size)]
  tab = open_match(first)
  for second in matches.filter(races => races != first) {
    store_match(tab, first)
    wait(1s)
    var is_reviewing = look_closer(tab, first.size)
    for races in [second, [conceded, conceded]] {
      store_match(tab, races)
      wait(1s)
      is_reviewing = is_reviewing and races[0] == conceded
      expect tab.count(css(".stage")) == if is_reviewing { 0 } else { 1 }
      expect tab.count(css(".race h2")) == if is_reviewing { 1 } else { 0 }
      expect tab.count(css("[role=tab][aria-selected=true]")) == if is_reviewing { 1 } else { 0 }
      expect not tab.has_text(css("main"), "Your chance")
    }

    if is_reviewing { tab.click("Back to the match") }
  }
}

test "a tab follows another from one kind of match to the next, at the table or in the review" {
  set_time_limit(120s)
  tab = open_match([conceded])
  tab.click("Show the odds")
  is_reviewing = each(false, true)
  if is_reviewing { tab.click("Coach’s review") }
  targets: List<Target?> = [3, 5, 3, none, 5, none]
  for target in targets {
    store_match(tab, [conceded], setup: Setup { target })
    wait(1s)
    expect tab.count(css("[role=alert]")) == 0
    if is_reviewing {
      expect tab.texts(css(".total dt"))
        == List.filled(2, Text(if target is none { "Buttons" } else { "Match chance" }))
      expect tab.texts(css(".options dd")).count(text => text.ends_with("%"))
        == if target is none { 0 } else { 4 }
    } else {
      expect tab.has_text(css(".chances"), "in the match") == (target is not none)
    }
  }
}

test "the review closes if another tab starts a new match" {
  tab = open_review([late_double])
  other = open_tab("/")
  other.click("New match")
  other.click("Start wobbling")
  wait(1s)
  expect tab.is_visible("Juno’s turn")
}

// These are the owner's figures, from review/review.tests and review/summary.tests.
test "an open review follows another tab's match to its limit, or to its target" {
  tab = open_review([lost_redouble], setup: Setup { limit: 4 })
  store_match(tab, [lost_redouble], setup: Setup { limit: 8 })
  expect report_card(tab, :left) == "−0.32 −0.77 +0.14 +0.01 −3.06 −4"
  store_match(tab, [won_for_four], setup: Setup { limit: 8, target: 3 })
  expect report_card(tab, :left) == "50.00 −4.91 −1.16 +19.74 0.00 +36.34 100.00%"
}
