// What the page's tests share: setups, and the steps that many of them take. Moves and races are
// in rules/moves.tests.
import json
import test_tabs { BoundingBox, BrowserTab, css, open_blank_tab, wait }
import ./record { Record, Setup }
import ./rules/position { Move }
import ./rules/side { Side }

pub const one_race = Setup { race_count: 1 }
pub const to_three = Setup { target: 3 }
pub const to_five = Setup { target: 5 }
pub const to_seven = Setup { target: 7 }

// The first screen takes no longer names, and no letters are wider.
pub const widest_names = Setup { left_name: "WWWWWWWWWWWW", right_name: "MMMMMMMMMMMM" }

// Opens the page in the middle of a match.
pub fn open_match(races: List<List<Move>>, setup: Setup = Setup {}) -> BrowserTab {
  tab = open_blank_tab()
  store_match(tab, races, setup: setup)
  tab.visit("/")
  tab
}

pub fn open_review(races: List<List<Move>>, setup: Setup = Setup {}) -> BrowserTab {
  tab = open_match(races, setup: setup)
  tab.click("Coach’s review")
  tab
}

// Saves a match as another tab would. Unless it `is_heard`, this tab goes on showing the old one.
pub fn store_match(
  tab: BrowserTab,
  races: List<List<Move>>,
  setup: Setup = Setup {},
  is_heard: Bool = true,
) {
  tab.store(:local, "match", json.encode(Record { setup, races }), is_heard: is_heard)
}

pub fn is_stored(tab: BrowserTab, races: List<List<Move>>, setup: Setup = Setup {}) -> Bool {
  tab.stored(:local, "match") == json.encode(Record { setup, races })
}

// The page ignores a choice while the last one settles, so this waits for that.
pub fn press(tab: BrowserTab, key: Str) {
  tab.press(key)
  wait(1s)
}

pub fn ask_the_coach(tab: BrowserTab) -> Text {
  tab.click("Ask the coach")
  [tip] = tab.texts(css(".tip p")) else panic("she gives just one tip")
  tip
}

// Returns the figures on a sibling's report card, from top to bottom.
pub fn report_card(tab: BrowserTab, side: Side) -> Text {
  tab.texts(css(".report.{side.name} dd")).join(" ")
}

// Returns each call's verdict and options, and whether its card says that the score changes it.
pub fn call_cards(tab: BrowserTab) -> List<Text> { tab.texts(css(".call :is(.tag, em, dt, dd)")) }

pub fn expect_apart(boxes: [BoundingBox]) {
  for i, box in boxes {
    expect boxes[..i].filter(earlier => earlier.overlaps(box)) == []
  }
}

// Bites an apple on every turn, and accepts every offer, until the match is over.
pub fn play_to_the_end(tab: BrowserTab) {
  for _ in 0..300 {
    if tab.is_visible("Next race") {
      tab.click("Next race")
    } else if tab.is_visible("Coach’s review") {
      return
    } else {
      tab.press(if tab.has_text(css(".prompt"), "accept?") { "a" } else { "2" })
    }

    wait(3s)
  }
}
