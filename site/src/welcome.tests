// The first screen: the names, the length of the match and its stake limit.
import test_tabs { css, open_tab, role }
import ./helpers { is_stored, open_match }
import ./rules/moves { apple }

with test_tabs

test "a match starts with the chosen names, sibling and length" {
  tab = open_tab("/")
  tab.type("Your name", " Ada ")
  tab.click("Mabel, age 8")
  tab.click("5 races")
  tab.click("Start wobbling")
  expect tab.texts(css(".sibling h2")) == ["Ada", "Mabel"] and tab.is_visible("Race 1 of 5")
}

test "looking at a new match doesn't change this one until it's started" {
  tab = open_match([[apple(4, 0)]])
  tab.click("New match")
  tab.type("Your name", "Ada")
  tab.click("Back to the match")
  expect tab.texts(css(".lane.left strong, .left .count")) == ["Juno", "4 / 24"]
}

test "a match needs two different names" {
  tab = open_tab("/")
  tab.type("Your name", "Pip")
  expect tab.is_disabled("Start wobbling")
    and tab.is_visible("The two siblings need different names.")
  tab.click("A real one")
  expect not tab.is_disabled("Start wobbling")
  tab.type("Their name", "  ")
  tab.press_in("Their name", "enter")
  expect tab.is_disabled("Start wobbling") and tab.is_visible("Each sibling needs a name.")
}

test "a name that's only a wide or no-break space is no name" {
  tab = open_tab("/")
  tab.type("Your name", each("\u{3000}", "\u{a0}"))
  expect tab.is_disabled("Start wobbling") and tab.is_visible("Each sibling needs a name.")
}

test "the same name typed two ways is still the same name" {
  tab = open_tab("/")
  tab.click("A real one")
  tab.type("Your name", "Zo\u{eb}")
  tab.type("Their name", "Zoe")
  expect not tab.is_disabled("Start wobbling")
  tab.type("Their name", each("Zo\u{eb}\u{3000}", "Zoe\u{308}", "zo\u{eb}"))
  expect tab.is_disabled("Start wobbling")
    and tab.is_visible("The two siblings need different names.")
}

test "the choice of length says what the coach plays for" {
  tab = open_tab("/")
  expect tab.texts(css(".length small, .length [aria-pressed=true]"))
    == ["The coach plays for every button, whatever the score.", "3 races"]
}

test "a target takes the place of a count of races, and the coach then plays to win the match" {
  set_time_limit(120s)
  target = each(3, 5, 7)
  tab = open_tab("/")
  choice = css(".length small, .length [aria-pressed=true]")
  tab.click("First to {target}")
  expect tab.texts(choice) == ["The coach plays to win the match.", "First to {target}"]
  tab.click("Start wobbling")
  expect tab.is_visible("Race 1, first to {target}")

  tab.click("New match")
  expect tab.texts(choice)[1] == "First to {target}"
  tab.click("3 races")
  expect tab.texts(choice) == ["The coach plays for every button, whatever the score.", "3 races"]
  tab.click("Start wobbling")
  expect tab.is_visible("Race 1 of 3")
}

const refusal = "The limit must be a whole number from 4 to 64."

test "the limit starts at 64, and a match of any count of races starts with the one that's typed" {
  (length, typed, title) = each(
    ("1 race", "4", "Race 1 of 1, limit 4"),
    ("3 races", " 8 ", "Race 1 of 3, limit 8"),
    ("5 races", "63", "Race 1 of 5, limit 63"),
    ("7 races", "64", "Race 1 of 7"),
  )
  tab = open_tab("/")
  tab.click(length)
  expect tab.value("Stake limit") == "64"
  tab.type("Stake limit", typed)
  tab.click("Start wobbling")
  expect tab.texts(css(".race-number")) == [title]
}

test "no match starts with a limit that isn't a whole number from 4 to 64" {
  tab = open_tab("/")
  tab.type("Stake limit", each("3", "65", "-8", "−8", "4.5", "", " ", "ten", "9".repeat(30)))
  expect tab.texts(role(:alert)) == [refusal] and tab.is_disabled("Start wobbling")
  tab.press_in("Stake limit", "enter")
  expect tab.is_visible(refusal) and tab.stored(:local, "match") is none
  tab.type("Stake limit", "16")
  expect not tab.is_visible(refusal) and not tab.is_disabled("Start wobbling")
}

test "a bad limit and a bad name are both pointed out" {
  tab = open_tab("/")
  tab.type("Your name", "")
  tab.type("Stake limit", "3")
  expect tab.texts(role(:alert)) == ["Each sibling needs a name.", refusal]
}

test "a target hides the field and its notices, and ignores what it held" {
  set_time_limit(120s)
  typed = each("3", "", "4", "10")
  tab = open_tab("/")
  tab.type("Stake limit", typed)
  tab.click("First to 5")
  expect tab.count(css(".limit, .setup > p")) == 0
  tab.click("3 races")
  expect tab.value("Stake limit") == typed
  tab.click("First to 5")
  tab.click("Start wobbling")
  expect tab.is_visible("Race 1, first to 5")
  expect is_stored(tab, [[]], setup: Setup { rival: :pip, target: 5 })

  tab.click("New match")
  tab.click("3 races")
  expect tab.value("Stake limit") == "64"
}

test "the first screen says where the stake will stop, if that's short of the limit" {
  tab = open_tab("/")
  for (typed, highest) in [("5", 4), ("10", 8), ("31", 16), ("63", 32)] {
    tab.type("Stake limit", typed)
    expect tab.texts(css(".setup > p"))
      == ["The stake only ever doubles, so it will stop at {highest}."]
  }

  for typed in ["4", "8", "16", "32", "64"] {
    tab.type("Stake limit", typed)
    expect tab.count(css(".setup > p")) == 0
  }
}
