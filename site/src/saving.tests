// The match in the browser's storage: reloads, other tabs, and saves that are old, bad or refused.
import test_tabs { css, open_tab, wait }
import ./helpers { is_stored, open_match, store_match, to_seven }
import ./record { Setup }
import ./rules/moves { apple, longest_match, to_eight, toffee }
import ./rules/position { Move }

with test_tabs

test "a reload in the middle of a redouble keeps the score, the stake and the offer" {
  tab = open_match([[:double, :concede], [:double, :accept, apple(4, 1)]])
  tab.click("Double to 4")
  tab.reload()
  expect tab.is_visible("Race 2 of 3") and tab.is_visible("2 buttons at stake")
  expect tab.texts(css(".winnings")) == ["1 button won", "0 buttons won"]
  expect tab.is_visible("Juno doubles the stake to 4 buttons!")
    and tab.is_visible("Will Sam accept?")
  expect tab.texts(css(".cube.offered.held-right")) == ["4"]
}

test "two tabs share one match, and only one of them passes a turn" {
  tab = open_match([[toffee(4, 3), apple(2, 0), toffee(8, 2), apple(2, 0)]])
  other = open_tab("/")
  wait(10s)
  expect tab.is_visible("Sam’s turn") and other.texts(css(".lane .count")) == ["4 / 24", "5 / 24"]
}

test "if two tabs move at once, the first move stands and the second is dropped" {
  tab = open_match([[]])
  store_match(tab, [[toffee(7, 3)]], is_heard: false)
  expect tab.is_visible("Juno’s turn")
  tab.click("Double to 2")
  wait(1s)
  expect is_stored(tab, [[toffee(7, 3)]])
  expect tab.is_visible("Sam’s turn") and tab.texts(css(".lane .count")) == ["7 / 24", "1 / 24"]
}

test "a match that was saved before there were targets still opens" {
  tab = open_match([[]])
  setup = `{"left_name":"Ada","right_name":"Bo","race_count":5}`
  tab.store(:local, "match", `{"setup":` + setup + `,"races":[["double","concede"],["double"]]}`)
  tab.reload()
  expect tab.is_visible("Race 2 of 5") and tab.is_visible("Will Ada accept?")
}

test "a limit that was saved beside a target has no effect" {
  tab = open_match([to_eight], setup: Setup { limit: 4, target: 7 })
  expect tab.texts(css(".race-number, .amount, .holder"))
    == ["Race 1, first to 7", "8 buttons at stake", "Nobody may double"]
}

test "a saved match that breaks a rule isn't played" {
  tab = open_match([[:double, :accept, :double, :accept]])
  expect tab.is_visible("Start wobbling")
}

test "a saved match that goes over its limit isn't played" {
  tab = open_match([to_eight], setup: Setup { limit: 8 })
  expect tab.is_visible("8 buttons at stake")
  store_match(tab, [to_eight], setup: Setup { limit: 4 })
  tab.reload()
  expect tab.is_visible("Start wobbling") and not tab.is_visible("Back to the match")
}

test "a saved match with a double in its quiet race, or a race after its end, isn't played" {
  races = longest_match()
  doubled = races[..11] + [[Move.double, Move.accept] + races[11]]
  tab = open_match(each(doubled, doubled + [races[12]], races + [[]]), setup: to_seven)
  expect tab.is_visible("Start wobbling") and not tab.is_visible("Back to the match")
}

test "a new match can be started over one that can't be read" {
  tab = open_match([[]])
  tab.store(
    :local,
    "match",
    each(
      "",
      "\{",
      `{"setup":{"race_count":0},"races":[[]]}`,
      `{"setup":{"target":9},"races":[[]]}`,
      `{"setup":{"limit":3},"races":[[]]}`,
      `{"setup":{"limit":65},"races":[[]]}`,
    ),
  )
  tab.reload()
  tab.click("Start wobbling")
  expect tab.is_visible("Race 1 of 3") and tab.is_visible("Juno’s turn")
}

test "a match can be played when nothing can be saved" {
  tab = open_tab("/")
  tab.set_storage_full(true)
  tab.click("A real one")
  tab.click("Start wobbling")
  tab.click("Apple")
  wait(1s)
  tab.click("Apple")
  expect tab.count(css(".last-turn .die")) == 4
}

test "a new match can be started and played after the storage fills up, and is saved once it can be" {
  tab = open_match([[apple(4, 0)]])
  tab.set_storage_full(true)
  tab.click("Double to 2")
  tab.click("New match")
  tab.click("Start wobbling")
  wait(1s)
  tab.click("Double to 2")
  wait(1s)
  tab.set_storage_full(false)
  tab.press("a")
  expect is_stored(tab, [[:double, :accept]])
}
