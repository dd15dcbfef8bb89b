import test_tabs { css, open_tab, wait }
import ./helpers { is_stored, open_match, store_match }
import ./record { Setup }
import ./rules/moves { apple, toffee }
import ./rules/position { Move }

with test_tabs

test "the board shows each tooth, and the dice that brought it there" {
  tab = open_match([[toffee(7, 3), apple(4, 1)]])
  expect tab.texts(css(".lane .count")) == ["7 / 24", "5 / 24"]
  expect tab.attribute(css(".lane.left .covered"), "style") == "--looseness: 7;"
  expect tab.texts(css(".soreness")) == ["Soreness 3 of 5", "Soreness 1 of 5"]
  expect tab.count(css(".left .lit")) == 3
  expect tab.texts(css(".last-turn .die")) == ["7", "+3", "4", "+1"]
  expect tab.is_visible("Sam bit an apple: 4 looser, soreness +1.")
    and tab.is_visible("Juno’s turn")
}

test "each treat shows its risks for the sibling whose turn it is" {
  tab = open_match([
    [toffee(8, 3), apple(2, 0), toffee(8, 0), apple(2, 0), toffee(4, 0), apple(2, 0)],
  ])
  expect tab.texts(css(".risks .tag")) == ["Safe", "28% out", "17% ouch", "22% out", "67% ouch"]
  expect tab.texts(css(".die.ouch")) == ["+2", "+2", "+2", "+3", "+4"]
}

test "the risks are the other tooth's once the turn has passed" {
  tab = open_match([[toffee(8, 4)]])
  expect tab.texts(css(".risks .tag")) == ["Safe", "Safe", "Safe"]
}

test "a roll moves the tooth by what its die shows, and a reload doesn't undo it" {
  tab = open_match([[]])
  tab.click("Sticky toffee")
  rolled = tab.texts(css(".last-turn .progress"))
  tab.reload()
  expect tab.texts(css(".lane .count")) == ["{rolled[0]} / 24", "1 / 24"]
  expect tab.has_text(css(".prompt"), "Juno chewed a toffee")
}

test "a double click doesn't roll for both siblings" {
  tab = open_match([[]])
  tab.double_click("Apple")
  wait(1s)
  expect tab.is_visible("Sam’s turn")
  tab.click("Apple")
  expect tab.is_visible("Juno’s turn")
}

test "an ouch loses the roll, and the next turn passes by itself" {
  tab = open_match([[toffee(4, 3), apple(2, 0), toffee(8, 2)]])
  expect tab.is_visible("Ouch! Juno chewed a toffee, and loses that roll and the next turn.")
  expect tab.texts(css(".die.lost")) == ["8"] and tab.count(css(".left .ice-pack")) == 1
  tab.click("Gentle wiggle")
  wait(1s)
  expect tab.is_visible("Juno needs the ice pack") and tab.is_disabled("Apple")
  wait(1s)
  expect tab.is_visible("Sam’s turn") and tab.texts(css(".left .soreness")) == ["Soreness 0 of 5"]
  expect tab.texts(css(".left .count")) == ["4 / 24"]
}

test "the tooth comes out, and the other sibling starts the next race" {
  tab = open_match([
    [toffee(8, 0), apple(2, 0), toffee(8, 0), apple(2, 0), toffee(7, 0), apple(2, 0)],
  ])
  tab.click("Gentle wiggle")
  expect tab.is_visible("Juno wins 1 button") and tab.count(css(".left .wobbly.out")) == 1
  wait(1s)
  tab.click("Next race")
  expect tab.is_visible("Race 2 of 3") and tab.is_visible("Sam’s turn")
  expect tab.texts(css(".winnings")) == ["1 button won", "0 buttons won"]
}

test "two tabs share one match, and only one of them passes a turn" {
  tab = open_match([[toffee(4, 3), apple(2, 0), toffee(8, 2), apple(2, 0)]])
  other = open_tab("/")
  wait(10s)
  expect tab.is_visible("Sam’s turn") and other.texts(css(".lane .count")) == ["4 / 24", "5 / 24"]
}

test "if two tabs move at once, the first move stands and the second is dropped" {
  tab = open_match([[]])
  store_match(tab, [[toffee(7, 3)]], is_heard: false)
  expect tab.is_visible("Juno’s turn")
  tab.click("Double to 2")
  wait(1s)
  expect is_stored(tab, [[toffee(7, 3)]])
  expect tab.is_visible("Sam’s turn") and tab.texts(css(".lane .count")) == ["7 / 24", "1 / 24"]
}

test "a reload in the middle of a redouble keeps the score, the stake and the offer" {
  tab = open_match([[:double, :concede], [:double, :accept, apple(4, 1)]])
  tab.click("Double to 4")
  tab.reload()
  expect tab.is_visible("Race 2 of 3") and tab.is_visible("2 buttons at stake")
  expect tab.texts(css(".winnings")) == ["1 button won", "0 buttons won"]
  expect tab.is_visible("Juno doubles the stake to 4 buttons!")
    and tab.is_visible("Will Sam accept?")
  expect tab.texts(css(".cube.offered.held-right")) == ["4"]
}

test "a match that ends level is a draw" {
  tab = open_match([
    [:double, :concede],
    [apple(2, 0), :double, :accept, apple(2, 0), :double, :concede],
    [:double, :concede],
  ])
  expect tab.texts(css(".winnings")) == ["2 buttons won", "2 buttons won"]
  expect tab.is_visible("The match is a draw")
}

test "an accepted double raises the stake and hands over the cube" {
  tab = open_match([[]])
  expect tab.is_visible("Either may double") and tab.count(css(".wager")) == 1
  tab.click("Double to 2")
  wait(1s)
  expect tab.is_visible("Will Sam accept?") and tab.is_visible("1 button at stake")
  expect tab.is_disabled("Apple") and tab.count(css(".wager.proposed")) == 1
  tab.click("Accept, and play for 2")
  wait(1s)
  expect tab.is_visible("2 buttons at stake") and tab.count(css(".wager:not(.proposed)")) == 2
  expect tab.is_visible("Only Sam may double") and tab.texts(css(".cube.held-right")) == ["2"]
  expect tab.texts(css(".answers")) == ["Pick a treat. Sam holds the cube."]
  tab.click("Apple")
  expect tab.is_visible("Double to 4")
}

test "conceding pays the stake from before the offer" {
  tab = open_match([[:double, :accept, apple(2, 0), :double]])
  tab.click("Concede 2")
  expect tab.is_visible("Sam wins 2 buttons") and tab.is_visible("Won by Sam")
  expect tab.texts(css(".winnings")) == ["0 buttons won", "2 buttons won"]
}

test "a double click on Double doesn't answer for the other sibling" {
  tab = open_match([[]])
  tab.double_click("Double to 2")
  wait(1s)
  expect tab.is_visible("Will Sam accept?")
}

test "nobody can double at 64 buttons" {
  turn: List<Move> = [:double, :accept, apple(2, 0)]
  tab = open_match([turn + turn + turn + turn + turn + turn])
  expect tab.is_visible("64 buttons at stake") and tab.count(css(".wager")) == 64
  expect tab.texts(css(".answers")) == ["Pick a treat. The stake can go no higher."]
}

test "a match starts with the chosen names, sibling and length" {
  tab = open_tab("/")
  tab.type("Your name", " Ada ")
  tab.click("Mabel, age 8")
  tab.click("5 races")
  tab.click("Start wobbling")
  expect tab.texts(css(".sibling h2")) == ["Ada", "Mabel"] and tab.is_visible("Race 1 of 5")
}

test "the choice of length says what the coach plays for" {
  tab = open_tab("/")
  expect tab.texts(css(".length small, .length [aria-pressed=true]"))
    == ["The coach plays for every button, whatever the score.", "3 races"]
}

test "a target takes the place of a count of races, and the coach then plays to win the match" {
  set_time_limit(120s)
  target = each(3, 5, 7)
  tab = open_tab("/")
  choice = css(".length small, .length [aria-pressed=true]")
  tab.click("First to {target}")
  expect tab.texts(choice) == ["The coach plays to win the match.", "First to {target}"]
  tab.click("Start wobbling")
  expect tab.is_visible("Race 1, first to {target}")

  tab.click("New match")
  expect tab.texts(choice)[1] == "First to {target}"
  tab.click("3 races")
  expect tab.texts(choice) == ["The coach plays for every button, whatever the score.", "3 races"]
  tab.click("Start wobbling")
  expect tab.is_visible("Race 1 of 3")
}

test "the rules explain a match to a target" {
  tab = open_tab("/")
  tab.click("Rules")
  for words in [
    "First to 3, 5 or 7",
    "would already win you the match",
    "quiet race",
    "plays to win the match",
  ] {
    expect tab.has_text(css("dialog"), words)
  }
}

test "a match needs two different names" {
  tab = open_tab("/")
  tab.type("Your name", "Pip")
  expect tab.is_disabled("Start wobbling")
    and tab.is_visible("The two siblings need different names.")
  tab.click("A real one")
  expect not tab.is_disabled("Start wobbling")
  tab.type("Their name", "  ")
  tab.press_in("Their name", "enter")
  expect tab.is_disabled("Start wobbling") and tab.is_visible("Each sibling needs a name.")
}

test "a name that's only a wide or no-break space is no name" {
  tab = open_tab("/")
  tab.type("Your name", each("\u{3000}", "\u{a0}"))
  expect tab.is_disabled("Start wobbling") and tab.is_visible("Each sibling needs a name.")
}

test "the same name typed two ways is still the same name" {
  tab = open_tab("/")
  tab.click("A real one")
  tab.type("Your name", "Zo\u{eb}")
  tab.type("Their name", "Zoe")
  expect not tab.is_disabled("Start wobbling")
  tab.type("Their name", each("Zo\u{eb}\u{3000}", "Zoe\u{308}", "zo\u{eb}"))
  expect tab.is_disabled("Start wobbling")
    and tab.is_visible("The two siblings need different names.")
}

test "the computer takes its own turn, which nobody can take for it" {
  tab = open_match([[apple(4, 0)]], setup: Setup { rival: :pip })
  tab.press_in("Apple", "enter")
  expect tab.is_visible("Pip’s turn")
  wait(5s)
  expect tab.has_text(css(".prompt"), "Pip chewed a toffee") and tab.is_visible("Juno’s turn")
}

test "the computer answers a double, and waits for the answer to its own" {
  tab = open_match([[:double]], setup: Setup { rival: :otto })
  wait(5s)
  expect tab.is_visible("Only Otto may double")
  tab.close()
  behind = open_match([[apple(2, 2), toffee(8, 0), apple(2, 2)]], setup: Setup { rival: :otto })
  wait(1m)
  expect behind.is_visible("Will Juno accept?")
}

test "looking at a new match doesn't change this one until it's started" {
  tab = open_match([[apple(4, 0)]])
  tab.click("New match")
  tab.type("Your name", "Ada")
  tab.click("Back to the match")
  expect tab.texts(css(".lane.left strong, .left .count")) == ["Juno", "4 / 24"]
}

test "a move that the computer was thinking about doesn't land in a new match" {
  tab = open_match([[apple(4, 0)]], setup: Setup { rival: :pip })
  tab.click("New match")
  tab.click("Start wobbling")
  wait(5s)
  expect tab.texts(css(".lane .count")) == ["0 / 24", "1 / 24"]
}

test "a saved match that breaks a rule isn't played" {
  tab = open_match([[:double, :accept, :double, :accept]])
  expect tab.is_visible("Start wobbling")
}

test "a match that was saved before there were targets still opens" {
  tab = open_match([[]])
  setup = `{"left_name":"Ada","right_name":"Bo","race_count":5}`
  tab.store(:local, "match", `{"setup":` + setup + `,"races":[["double","concede"],["double"]]}`)
  tab.reload()
  expect tab.is_visible("Race 2 of 5") and tab.is_visible("Will Ada accept?")
}

test "a new match can be started over one that can't be read" {
  tab = open_match([[]])
  tab.store(
    :local,
    "match",
    each(
      "",
      "\{",
      `{"setup":{"race_count":0},"races":[[]]}`,
      `{"setup":{"target":9},"races":[[]]}`,
      `{"setup":{"limit":3},"races":[[]]}`,
      `{"setup":{"limit":65},"races":[[]]}`,
    ),
  )
  tab.reload()
  tab.click("Start wobbling")
  expect tab.is_visible("Race 1 of 3") and tab.is_visible("Juno’s turn")
}

test "a match can be played when nothing can be saved" {
  tab = open_tab("/")
  tab.set_storage_full(true)
  tab.click("A real one")
  tab.click("Start wobbling")
  tab.click("Apple")
  wait(1s)
  tab.click("Apple")
  expect tab.count(css(".last-turn .die")) == 4
}

test "a new match can be started and played after the storage fills up, and is saved once it can be" {
  tab = open_match([[apple(4, 0)]])
  tab.set_storage_full(true)
  tab.click("Double to 2")
  tab.click("New match")
  tab.click("Start wobbling")
  wait(1s)
  tab.click("Double to 2")
  wait(1s)
  tab.set_storage_full(false)
  tab.press("a")
  expect is_stored(tab, [[:double, :accept]])
}

test "sound is off until it's turned on, and a move still plays with it" {
  tab = open_match([[]])
  expect tab.attribute("Sound", "aria-pressed") == "false"
  tab.click("Sound")
  tab.reload()
  tab.click("Apple")
  expect tab.attribute("Sound", "aria-pressed") == "true" and tab.is_visible("Sam’s turn")
}

test "the treats show the dice that are rolled, and every face comes up" {
  set_time_limit(120s)
  tab = open_match([[]])
  expect tab.texts(css(".treat .progress")).join(" ") == "1 1 1 1 2 2 2 2 3 3 4 5 1 2 4 6 7 8"
  expect tab.texts(css(".treat .sore")).join(" ")
    == "−2 −1 −1 −1 0 0 0 0 +1 +1 +1 +2 0 +1 +2 +2 +3 +4"

  var rolls = List<List<Text>>()
  for _ in 0..80 {
    tab.click("Sticky toffee")
    rolls.push(tab.texts(css(".last-turn .die")))
    store_match(tab, [[]])
    wait(1s)
  }

  expect Set.of(rolls.map(roll => roll[0])).size == 6
    and Set.of(rolls.map(roll => roll[1])).size == 5

  // Dice that fell together would give only six of the thirty pairs.
  expect Set.of(rolls).size > 20
}
