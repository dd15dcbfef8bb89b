import test_tabs { css, wait }
import ./helpers { open_match, press }

with test_tabs

test "a race can be played from the keyboard, which can't make a move that's barred" {
  tab = open_match([[]])
  for (key, prompt) in [
    ("c", "Juno’s turn"),
    ("n", "Juno’s turn"),
    ("1", "Juno wiggled gently"),
    ("2", "Sam bit an apple"),
    ("d", "Will Sam accept?"),
    ("3", "Will Sam accept?"),
    ("a", "Sam accepts"),
    ("d", "Sam accepts"),
    ("3", "Juno chewed a toffee"),
    ("d", "Will Juno accept?"),
    ("c", "Sam wins 2 buttons"),
    ("n", "Juno goes second"),
  ] {
    press(tab, key)
    expect tab.has_text(css(".prompt"), prompt)
  }
}

test "keys make no moves behind the rules or the first screen" {
  tab = open_match([[]])
  tab.click("Rules")
  tab.press("d")
  tab.click("Got it")
  tab.click("New match")
  press(tab, "d")
  tab.click("Back to the match")
  expect tab.is_visible("Juno’s turn")
}

test "asking for a race after the last one doesn't lose the match" {
  tab = open_match(List.filled(3, [:double, :concede]))
  press(tab, "n")
  expect tab.is_visible("Juno wins the match by 1 button")
}

test "a key that's held down doesn't roll for the other sibling" {
  tab = open_match([[]])
  tab.key_down("2")
  wait(1s)
  tab.key_repeat("2")
  wait(1s)
  expect tab.is_visible("Sam’s turn")
}
