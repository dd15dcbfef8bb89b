// The rules, as the page gives them.
import test_tabs { css, open_tab }

with test_tabs

test "the rules explain the limit" {
  tab = open_tab("/")
  tab.click("Rules")
  for words in ["The stake limit", "from 4 to 64 buttons", "a limit of 10 stops the stake at 8"] {
    expect tab.has_text(css("dialog"), words)
  }
}

test "the rules explain a match to a target" {
  tab = open_tab("/")
  tab.click("Rules")
  for words in [
    "First to 3, 5 or 7",
    "would already win you the match",
    "quiet race",
    "plays to win the match",
  ] {
    expect tab.has_text(css("dialog"), words)
  }
}
