// Doubling at the table: the stake, the cube, and what the page says of who may double.
import test_tabs { BrowserTab, css, wait }
import ../helpers { one_race, open_match, press, store_match, to_seven, to_three }
import ../record { Setup }
import ../rules/moves {
  apple, best, conceded, longest_match, redouble, slow, through_the_quiet_race, to_eight, toffee,
  wiggle, won_for_four,
}
import ../rules/position { Move }

with test_tabs

test "an accepted double raises the stake and hands over the cube" {
  tab = open_match([[]])
  expect tab.is_visible("Either may double") and tab.count(css(".wager")) == 1
  tab.click("Double to 2")
  wait(1s)
  expect tab.is_visible("Will Sam accept?") and tab.is_visible("1 button at stake")
  expect tab.is_disabled("Apple") and tab.count(css(".wager.proposed")) == 1
  tab.click("Accept, and play for 2")
  wait(1s)
  expect tab.is_visible("2 buttons at stake") and tab.count(css(".wager:not(.proposed)")) == 2
  expect tab.is_visible("Only Sam may double") and tab.texts(css(".cube.held-right")) == ["2"]
  expect tab.texts(css(".answers")) == ["Pick a treat. Sam holds the cube."]
  tab.click("Apple")
  expect tab.is_visible("Double to 4")
}

test "conceding pays the stake from before the offer" {
  tab = open_match([[:double, :accept, apple(2, 0), :double]])
  tab.click("Concede 2")
  expect tab.is_visible("Sam wins 2 buttons") and tab.is_visible("Won by Sam")
  expect tab.texts(css(".winnings")) == ["0 buttons won", "2 buttons won"]
}

test "a double click on Double doesn't answer for the other sibling" {
  tab = open_match([[]])
  tab.double_click("Double to 2")
  wait(1s)
  expect tab.is_visible("Will Sam accept?")
}

test "the table says who offers what, while an offer awaits its answer" {
  tab = open_match([[toffee(8, 0), wiggle(1, 0), :double]], setup: one_race)
  expect tab.texts(css(".holder")) == ["Juno offers 2"]
}

test "the line under the stake is true after every move, up to the highest stake" {
  tab = open_match([[]])
  (names, opener) = (["Juno", "Sam"], each(0, 1))
  var moves = List.filled(opener, wiggle(1, 0))
  store_match(tab, [moves])
  expect tab.texts(css(".holder")) == ["Either may double"]
  for i, stake in [2, 4, 8, 16, 32, 64] {
    (offerer, answerer) = (names[(opener + i) % 2], names[(opener + i + 1) % 2])
    holding: Text = if stake == 64 { "That’s the limit" } else { "Only {answerer} may double" }
    store_match(tab, [moves + conceded])
    expect tab.texts(css(".holder")) == ["Won by {offerer}"]
    for (move, line) in [
      (Move.double, "{offerer} offers {stake}"),
      (Move.accept, holding),
      (wiggle(1, 0), holding),
    ] {
      moves.push(move)
      store_match(tab, [moves])
      expect tab.texts(css(".holder")) == [line]
    }
  }
}

test "nobody can double at 64 buttons" {
  turn: List<Move> = [:double, :accept, apple(2, 0)]
  tab = open_match([turn + turn + turn + turn + turn + turn])
  expect tab.is_visible("64 buttons at stake") and tab.count(css(".wager")) == 64
  expect tab.texts(css(".answers")) == ["Pick a treat. The stake can go no higher."]
}

fn expect_at_the_limit(tab: BrowserTab, stake: Int) {
  expect tab.texts(css(".amount, .holder, .answers"))
    == ["{stake} buttons at stake", "That’s the limit", "Pick a treat. The stake can go no higher."]
  before = tab.stored(:local, "match")
  press(tab, "d")
  expect tab.stored(:local, "match") == before
}

test "the table names a limit under 64, in every race" {
  (limit, ending) = each((4, ", limit 4"), (8, ", limit 8"), (63, ", limit 63"), (64, ""))
  tab = open_match([[:double, :concede]], setup: Setup { limit })
  expect tab.texts(css(".race-number")) == ["Race 1 of 3{ending}"]
  press(tab, "n")
  expect tab.texts(css(".race-number")) == ["Race 2 of 3{ending}"]
}

test "once a redouble has reached the limit, even the cube's holder can't double" {
  tab = open_match([redouble], setup: Setup { limit: 4 })
  expect tab.is_visible("Race 1 of 3, limit 4") and tab.is_visible("Sam offers 4")
  press(tab, "a")
  expect_at_the_limit(tab, 4)
  press(tab, "1")
  expect tab.is_visible("Juno’s turn")
  expect_at_the_limit(tab, 4)
}

test "a reload keeps the limit" {
  tab = open_match([to_eight[..6].list()], setup: Setup { limit: 8 })
  tab.click("Double to 8")
  wait(1s)
  press(tab, "a")
  expect_at_the_limit(tab, 8)
  tab.reload()
  expect tab.is_visible("Race 1 of 3, limit 8")
  expect_at_the_limit(tab, 8)
}

test "under a limit between two stakes, the stake stops at the lower, which is a power of two" {
  tab = open_match([to_eight + [slow]], setup: Setup { limit: each(9, 10, 15) })
  expect tab.is_visible("Sam’s turn")
  expect_at_the_limit(tab, 8)

  store_match(tab, [to_eight + [slow]], setup: Setup { limit: 16 })
  expect tab.is_visible("Double to 16")
}

// Returns the line under the stake, and the prompt.
fn cube_lines(tab: BrowserTab) -> List<Text> { tab.texts(css(".holder, .answers > span")) }

fn expect_no_double(tab: BrowserTab) {
  before = tab.stored(:local, "match")
  press(tab, "d")
  expect tab.count(css(".answers button")) == 0 and tab.stored(:local, "match") == before
}

test "a race of a match to a target can be doubled and conceded, and the next one follows" {
  set_time_limit(120s)
  tab = open_match([[best, slow]], setup: to_seven)
  expect tab.is_visible("Race 1, first to 7")
  expect cube_lines(tab) == ["Either may double", "Pick a treat, or first"]
  press(tab, "d")
  expect cube_lines(tab) == ["Juno offers 2"]
  press(tab, "c")
  expect cube_lines(tab) == ["Won by Juno"]
  press(tab, "n")
  expect tab.is_visible("Race 2, first to 7") and tab.is_visible("Sam’s turn")
}

test "neither sibling can double in the quiet race, by button or by key" {
  tab = open_match(through_the_quiet_race()[..2] + [[]], setup: to_three)
  for name in ["Juno", "Sam"] {
    expect tab.is_visible("{name}’s turn")
    expect cube_lines(tab) == ["Quiet race: no doubling", "Pick a treat. Quiet race: no doubling."]
    expect_no_double(tab)
    press(tab, "1")
  }
}

test "after the quiet race only the trailer may double, and then nobody" {
  tab = open_match(through_the_quiet_race() + [[]], setup: to_three)
  expect cube_lines(tab) == ["Only Sam may double", "Pick a treat, or first"]
  for key in ["d", "c", "n"] { press(tab, key) }
  expect tab.is_visible("Race 5, first to 3")
  expect cube_lines(tab) == ["Nobody may double", "Pick a treat. Nobody may double."]
  expect_no_double(tab)
}

test "the prompt only says who holds the cube while they may use it" {
  cases: List<(List<List<Move>>, List<Text>)> = [
    (
      through_the_quiet_race() + [[wiggle(1, 0)]],
      ["Only Sam may double", "Pick a treat. Only Sam may double."],
    ),
    ([[Move.double, Move.accept]], ["Only Sam may double", "Pick a treat. Sam holds the cube."]),
    (
      through_the_quiet_race() + [[Move.double, Move.accept]],
      ["Nobody may double", "Pick a treat. Nobody may double."],
    ),
  ]
  for (races, lines) in cases {
    tab = open_match(races, setup: to_three)
    expect cube_lines(tab) == lines
    expect_no_double(tab)
    tab.close()
  }
}

test "a stake of 4 ends a match to 3, whoever wins it" {
  tab = open_match([[:double, :accept, best, :double, :accept]], setup: to_three)
  expect cube_lines(tab) == ["Nobody may double", "Pick a treat. Nobody may double."]
  store_match(tab, [won_for_four], setup: to_three)
  press(tab, "n")
  expect tab.is_visible("Juno wins the match by 4 buttons") and not tab.is_visible("Next race")
}

test "only race 12 of the longest match is quiet, and a reload shows how it ended" {
  set_time_limit(120s)
  races = longest_match()
  tab = open_match(races, setup: to_seven)
  tab.reload()
  expect tab.is_visible("Race 13, first to 7") and tab.is_visible("Juno wins the match by 1 button")
  expect tab.texts(css(".winnings")) == ["7 buttons won", "6 buttons won"]
  for count in 0..13 {
    store_match(tab, races[..count] + [[]], setup: to_seven)
    expect tab.is_visible("Quiet race: no doubling") == (count + 1 == 12)
  }
}
