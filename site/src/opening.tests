// Opens the page in the middle of a match.
import json
import test_tabs { BrowserTab, open_blank_tab }
import ./record { Record, Setup }
import ./rules/position { Move }

pub fn open_match(races: List<List<Move>>, setup: Setup = Setup {}) -> BrowserTab {
  tab = open_blank_tab()
  tab.store(:local, "match", json.encode(Record { setup, races }))
  tab.visit("/")
  tab
}
