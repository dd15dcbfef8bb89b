// Rematch, and the question that it asks first.
import test_tabs { BrowserTab, css, open_tab, role, wait }
import ../helpers { is_stored, one_race, open_match, open_review, store_match, to_three }
import ../record { Record, Setup }
import ../rules/cube { Limit }
import ../rules/moves { apple, conceded_race, late_double, toffee, won_for_four }
import ../rules/position { Move }
import ../rules/side { Side }

with test_tabs

const played: List<Move> = [toffee(6, 1), toffee(4, 2), :double, :concede]

fn open_question() -> BrowserTab {
  tab = open_review([played], setup: one_race)
  wait(1s)
  tab.click("Rematch")
  wait(1s)
  expect tab.has_text(css("dialog"), "This match’s review will be lost.")
  tab
}

test "a finished match names its winner, and offers a rematch" {
  tab = open_match([
    late_double,
    [:double, :accept, apple(2, 0), :double, :accept, apple(2, 0), :double, :concede],
    late_double,
  ])
  expect tab.is_visible("Sam wins the match by 2 buttons") and not tab.is_visible("Next race")
  tab.click("Coach’s review")
  expect tab.has_text(css(".report.left"), "Late ×2")
  expect tab.texts(css("[role=tab][aria-selected=true]")) == ["Race 1"]
  tab.click("Rematch")
  wait(1s)
  tab.click("Start the rematch")
  expect tab.is_visible("Race 1 of 3")
  expect tab.texts(css(".winnings")) == ["0 buttons won", "0 buttons won"]
}

test "Keep the review, or Escape, leaves the review open and the match saved" {
  tab = open_question()
  if each(true, false) { tab.click("Keep the review") } else { tab.press("escape") }
  expect tab.count(css("dialog")) == 0 and tab.count(css(".report")) == 2
  tab.reload()
  expect tab.is_visible("Juno wins the match by 1 button")
    and is_stored(tab, [played], setup: one_race)
}

test "Start the rematch begins a match of the same length, between the same siblings" {
  tab = open_question()
  tab.click("Start the rematch")
  expect tab.is_visible("Race 1 of 1") and tab.texts(css(".sibling h2")) == ["Juno", "Sam"]
  expect is_stored(tab, [[]], setup: one_race)
}

test "a rematch keeps the limit, and the first screen starts at it" {
  limit: Limit = each(16, 10)
  races = List.filled_by(3, i => conceded_race(Side.all[i % 2], :left))
  tab = open_match(races, setup: Setup { limit })
  for label in ["Coach’s review", "Rematch", "Start the rematch"] {
    tab.click(label)
    wait(1s)
  }

  expect tab.is_visible("Race 1 of 3, limit {limit}")
  tab.click("New match")
  expect tab.value("Stake limit") == "{limit}"

  // Only starting a match changes its limit.
  tab.type("Stake limit", "4")
  tab.click("Back to the match")
  expect tab.is_visible("Race 1 of 3, limit {limit}")
}

test "a rematch keeps the target" {
  tab = open_review([won_for_four], setup: to_three)
  wait(1s)
  tab.click("Rematch")
  wait(1s)
  tab.click("Start the rematch")
  expect tab.is_visible("Race 1, first to 3")
}

test "pressing Enter twice on Rematch starts nothing" {
  tab = open_review([played], setup: one_race)
  wait(1s)
  tab.press_in("Rematch", "enter")
  tab.press("enter")
  wait(1s)
  expect is_stored(tab, [played], setup: one_race)
}

test "a double click on Rematch starts nothing, even if the answer appears under the pointer" {
  set_time_limit(120s)
  tab = open_review([played], setup: one_race)
  wait(1s)

  // The question is in the middle of the window, so some height puts its answer over Rematch.
  var hits = 0
  for height in 360..=600 by 30 {
    tab.resize(340, height)
    button = tab.bounding_box("Rematch")
    tab.double_click("Rematch")
    wait(1s)
    expect is_stored(tab, [played], setup: one_race)
    answer = tab.bounding_box("Start the rematch")
    middle = test_tabs.BoundingBox {
      x: button.x + button.width / 2.0,
      y: button.y + button.height / 2.0,
      width: 1.0,
      height: 1.0,
    }

    if answer.overlaps(middle) { hits += 1 }
    tab.press("escape")
    wait(1s)
  }

  expect hits > 0
}

test "the question closes if another tab starts a match, and both tabs show that one" {
  tab = open_question()
  other = open_tab("/")
  other.click("New match")
  other.type("Your name", "Ada")
  other.click("5 races")
  other.click("Start wobbling")
  wait(1s)
  expect tab.count(css("dialog")) == 0
  for window in [tab, other] {
    expect window.is_visible("Race 1 of 5") and window.is_visible("Ada’s turn")
  }
}

const replacements: List<Record> = [
  Record { setup: one_race, races: [[]] },
  Record { setup: one_race, races: [[:double, :concede]] },
  Record { setup: Setup { left_name: "Ada", race_count: 1 }, races: [played] },
  Record { setup: Setup {}, races: [played] },
  Record {},
]

test "the question closes for good, whichever match replaces the one that it was about" {
  tab = open_question()
  newer = replacements[each(0..replacements.size)]
  for record in [newer, Record { setup: one_race, races: [played] }] {
    store_match(tab, record.races, setup: record.setup)
    wait(1s)
    expect tab.count(css("dialog")) == 0 and tab.count(role(:alert)) == 0
    expect is_stored(tab, record.races, setup: record.setup)
  }
}

test "a rematch doesn't erase a match that another tab has just started" {
  tab = open_review(List.filled(3, late_double))
  store_match(tab, [[toffee(7, 3)]], is_heard: false)
  wait(1s)
  tab.click("Rematch")
  wait(1s)
  tab.click("Start the rematch")
  expect is_stored(tab, [[toffee(7, 3)]])
  expect tab.texts(css(".lane .count")) == ["7 / 24", "1 / 24"]
}

test "agreeing to lose one match doesn't erase another that the tab hasn't heard of" {
  tab = open_question()
  newer = replacements[each(0..replacements.size)]
  store_match(tab, newer.races, setup: newer.setup, is_heard: false)
  tab.click("Start the rematch")
  wait(1s)
  expect is_stored(tab, newer.races, setup: newer.setup)
}
