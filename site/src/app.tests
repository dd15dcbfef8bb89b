import test_tabs { css, open_tab, wait }
import ./helpers { open_match, store_match }
import ./rules/moves { apple, toffee }
import ./rules/position { Move }

with test_tabs

test "the board shows each tooth, and the dice that brought it there" {
  tab = open_match([[toffee(7, 3), apple(4, 1)]])
  expect tab.texts(css(".lane .count")) == ["7 / 24", "5 / 24"]
  expect tab.attribute(css(".lane.left .covered"), "style") == "--looseness: 7;"
  expect tab.texts(css(".soreness")) == ["Soreness 3 of 5", "Soreness 1 of 5"]
  expect tab.count(css(".left .lit")) == 3
  expect tab.texts(css(".last-turn .die")) == ["7", "+3", "4", "+1"]
  expect tab.is_visible("Sam bit an apple: 4 looser, soreness +1.")
    and tab.is_visible("Juno’s turn")
}

test "each treat shows its risks for the sibling whose turn it is" {
  tab = open_match([
    [toffee(8, 3), apple(2, 0), toffee(8, 0), apple(2, 0), toffee(4, 0), apple(2, 0)],
  ])
  expect tab.texts(css(".risks .tag")) == ["Safe", "28% out", "17% ouch", "22% out", "67% ouch"]
  expect tab.texts(css(".die.ouch")) == ["+2", "+2", "+2", "+3", "+4"]
}

test "the risks are the other tooth's once the turn has passed" {
  tab = open_match([[toffee(8, 4)]])
  expect tab.texts(css(".risks .tag")) == ["Safe", "Safe", "Safe"]
}

test "a roll moves the tooth by what its die shows, and a reload doesn't undo it" {
  tab = open_match([[]])
  tab.click("Sticky toffee")
  rolled = tab.texts(css(".last-turn .progress"))
  tab.reload()
  expect tab.texts(css(".lane .count")) == ["{rolled[0]} / 24", "1 / 24"]
  expect tab.has_text(css(".prompt"), "Juno chewed a toffee")
}

test "a double click doesn't roll for both siblings" {
  tab = open_match([[]])
  tab.double_click("Apple")
  wait(1s)
  expect tab.is_visible("Sam’s turn")
  tab.click("Apple")
  expect tab.is_visible("Juno’s turn")
}

test "an ouch loses the roll, and the next turn passes by itself" {
  tab = open_match([[toffee(4, 3), apple(2, 0), toffee(8, 2)]])
  expect tab.is_visible("Ouch! Juno chewed a toffee, and loses that roll and the next turn.")
  expect tab.texts(css(".die.lost")) == ["8"] and tab.count(css(".left .ice-pack")) == 1
  tab.click("Gentle wiggle")
  wait(1s)
  expect tab.is_visible("Juno needs the ice pack") and tab.is_disabled("Apple")
  wait(1s)
  expect tab.is_visible("Sam’s turn") and tab.texts(css(".left .soreness")) == ["Soreness 0 of 5"]
  expect tab.texts(css(".left .count")) == ["4 / 24"]
}

test "the tooth comes out, and the other sibling starts the next race" {
  tab = open_match([
    [toffee(8, 0), apple(2, 0), toffee(8, 0), apple(2, 0), toffee(7, 0), apple(2, 0)],
  ])
  tab.click("Gentle wiggle")
  expect tab.is_visible("Juno wins 1 button") and tab.count(css(".left .wobbly.out")) == 1
  wait(1s)
  tab.click("Next race")
  expect tab.is_visible("Race 2 of 3") and tab.is_visible("Sam’s turn")
  expect tab.texts(css(".winnings")) == ["1 button won", "0 buttons won"]
}

test "a match that ends level is a draw" {
  tab = open_match([
    [:double, :concede],
    [apple(2, 0), :double, :accept, apple(2, 0), :double, :concede],
    [:double, :concede],
  ])
  expect tab.texts(css(".winnings")) == ["2 buttons won", "2 buttons won"]
  expect tab.is_visible("The match is a draw")
}

test "an accepted double raises the stake and hands over the cube" {
  tab = open_match([[]])
  expect tab.is_visible("Either may double") and tab.count(css(".wager")) == 1
  tab.click("Double to 2")
  wait(1s)
  expect tab.is_visible("Will Sam accept?") and tab.is_visible("1 button at stake")
  expect tab.is_disabled("Apple") and tab.count(css(".wager.proposed")) == 1
  tab.click("Accept, and play for 2")
  wait(1s)
  expect tab.is_visible("2 buttons at stake") and tab.count(css(".wager:not(.proposed)")) == 2
  expect tab.is_visible("Only Sam may double") and tab.texts(css(".cube.held-right")) == ["2"]
  expect tab.texts(css(".answers")) == ["Pick a treat. Sam holds the cube."]
  tab.click("Apple")
  expect tab.is_visible("Double to 4")
}

test "conceding pays the stake from before the offer" {
  tab = open_match([[:double, :accept, apple(2, 0), :double]])
  tab.click("Concede 2")
  expect tab.is_visible("Sam wins 2 buttons") and tab.is_visible("Won by Sam")
  expect tab.texts(css(".winnings")) == ["0 buttons won", "2 buttons won"]
}

test "a double click on Double doesn't answer for the other sibling" {
  tab = open_match([[]])
  tab.double_click("Double to 2")
  wait(1s)
  expect tab.is_visible("Will Sam accept?")
}

test "nobody can double at 64 buttons" {
  turn: List<Move> = [:double, :accept, apple(2, 0)]
  tab = open_match([turn + turn + turn + turn + turn + turn])
  expect tab.is_visible("64 buttons at stake") and tab.count(css(".wager")) == 64
  expect tab.texts(css(".answers")) == ["Pick a treat. The stake can go no higher."]
}

test "sound is off until it's turned on, and a move still plays with it" {
  tab = open_match([[]])
  expect tab.attribute("Sound", "aria-pressed") == "false"
  tab.click("Sound")
  tab.reload()
  tab.click("Apple")
  expect tab.attribute("Sound", "aria-pressed") == "true" and tab.is_visible("Sam’s turn")
}

test "the treats show the dice that are rolled, and every face comes up" {
  set_time_limit(120s)
  tab = open_match([[]])
  expect tab.texts(css(".treat .progress")).join(" ") == "1 1 1 1 2 2 2 2 3 3 4 5 1 2 4 6 7 8"
  expect tab.texts(css(".treat .sore")).join(" ")
    == "−2 −1 −1 −1 0 0 0 0 +1 +1 +1 +2 0 +1 +2 +2 +3 +4"

  var rolls = List<List<Text>>()
  for _ in 0..80 {
    tab.click("Sticky toffee")
    rolls.push(tab.texts(css(".last-turn .die")))
    store_match(tab, [[]])
    wait(1s)
  }

  expect Set.of(rolls.map(roll => roll[0])).size == 6
    and Set.of(rolls.map(roll => roll[1])).size == 5

  // Dice that fell together would give only six of the thirty pairs.
  expect Set.of(rolls).size > 20
}

test "clicking at random breaks nothing" {
  set_time_limit(120s)
  open_tab("/").run_random_steps(120)
}
