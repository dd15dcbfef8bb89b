// What a tab shows once another tab has replaced its match.
import json
import test_tabs { BrowserTab, css, wait }
import ./opening { open_match }
import ./record { Record, Setup }
import ./rules/position { Move }

with test_tabs

const conceded: List<Move> = [:double, :concede]

fn replace_match(tab: BrowserTab, races: List<List<Move>>) {
  tab.store(:local, "match", json.encode(Record { setup: Setup {}, races }))
  wait(1s)
}

test "a review that was closed by a new match doesn't open again when a race ends" {
  tab = open_match([conceded])
  tab.click("Coach’s review")
  replace_match(tab, [[:double]])
  tab.click("Concede 1")
  expect tab.texts(css(".prompt h2")) == ["Juno wins 1 button"]
}

test "a review shows the latest race if the one that was chosen has gone" {
  tab = open_match(List.filled(3, conceded))
  tab.click("Coach’s review")
  tab.click("Race 3")
  replace_match(tab, [conceded, conceded])
  expect tab.texts(css(".race h2")) == ["Juno conceded 1 button to Sam"]
}

test "a tip that Juno asked for isn't given to Sam in another race" {
  tab = open_match([[]])
  tab.click("Ask the coach")
  replace_match(tab, [conceded, []])
  expect tab.is_visible("Sam’s turn") and tab.is_visible("Ask the coach")
}
