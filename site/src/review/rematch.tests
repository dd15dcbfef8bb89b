import test_tabs { BrowserTab, css, open_tab, role, wait }
import ../helpers { is_stored, one_race, open_review, store_match }
import ../record { Record, Setup }
import ../rules/moves { toffee }
import ../rules/position { Move }

with test_tabs

const played: List<Move> = [toffee(6, 1), toffee(4, 2), :double, :concede]

fn open_question() -> BrowserTab {
  tab = open_review([played], setup: one_race)
  wait(1s)
  tab.click("Rematch")
  wait(1s)
  expect tab.has_text(css("dialog"), "This match’s review will be lost.")
  tab
}

test "Keep the review, or Escape, leaves the review open and the match saved" {
  tab = open_question()
  if each(true, false) { tab.click("Keep the review") } else { tab.press("escape") }
  expect tab.count(css("dialog")) == 0 and tab.count(css(".report")) == 2
  tab.reload()
  expect tab.is_visible("Juno wins the match by 1 button")
    and is_stored(tab, [played], setup: one_race)
}

test "Start the rematch begins a match of the same length, between the same siblings" {
  tab = open_question()
  tab.click("Start the rematch")
  expect tab.is_visible("Race 1 of 1") and tab.texts(css(".sibling h2")) == ["Juno", "Sam"]
  expect is_stored(tab, [[]], setup: one_race)
}

test "pressing Enter twice on Rematch starts nothing" {
  tab = open_review([played], setup: one_race)
  wait(1s)
  tab.press_in("Rematch", "enter")
  tab.press("enter")
  wait(1s)
  expect is_stored(tab, [played], setup: one_race)
}

test "a double click on Rematch starts nothing, even if the answer appears under the pointer" {
  set_time_limit(120s)
  tab = open_review([played], setup: one_race)
  wait(1s)

  // The question is in the middle of the window, so some height puts its answer over Rematch.
  var hits = 0
  for height in 360..=600 by 30 {
    tab.resize(340, height)
    button = tab.bounding_box("Rematch")
    tab.double_click("Rematch")
    wait(1s)
    expect is_stored(tab, [played], setup: one_race)
    answer = tab.bounding_box("Start the rematch")
    middle = test_tabs.BoundingBox {
      x: button.x + button.width / 2.0,
      y: button.y + button.height / 2.0,
      width: 1.0,
      height: 1.0,
    }

    if answer.overlaps(middle) { hits += 1 }
    tab.press("escape")
    wait(1s)
  }

  expect hits > 0
}

test "the question closes if another tab starts a match, and both tabs show that one" {
  tab = open_question()
  other = open_tab("/")
  other.click("New match")
  other.type("Your name", "Ada")
  other.click("5 races")
  other.click("Start wobbling")
  wait(1s)
  expect tab.count(css("dialog")) == 0
  for window in [tab, other] {
    expect window.is_visible("Race 1 of 5") and window.is_visible("Ada’s turn")
  }
}

const replacements: List<Record> = [
  Record { setup: one_race, races: [[]] },
  Record { setup: one_race, races: [[:double, :concede]] },
  Record { setup: Setup { left_name: "Ada", race_count: 1 }, races: [played] },
  Record { setup: Setup {}, races: [played] },
  Record {},
]

test "the question closes for good, whichever match replaces the one that it was about" {
  tab = open_question()
  newer = replacements[each(0..replacements.size)]
  for record in [newer, Record { setup: one_race, races: [played] }] {
    store_match(tab, record.races, setup: record.setup)
    wait(1s)
    expect tab.count(css("dialog")) == 0 and tab.count(role(:alert)) == 0
    expect is_stored(tab, record.races, setup: record.setup)
  }
}

test "agreeing to lose one match doesn't erase another that the tab hasn't heard of" {
  tab = open_question()
  newer = replacements[each(0..replacements.size)]
  store_match(tab, newer.races, setup: newer.setup, is_heard: false)
  tab.click("Start the rematch")
  wait(1s)
  expect is_stored(tab, newer.races, setup: newer.setup)
}
