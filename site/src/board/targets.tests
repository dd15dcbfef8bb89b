// The table, and the coach beside it, in a match to a target.
import test_tabs { BrowserTab, css }
import ../helpers { ask_the_coach, open_match, press, store_match, to_seven, to_three }
import ../rules/moves {
  best, longest_match, slow, through_the_quiet_race, toffee, wiggle, won_for_four,
}
import ../rules/position { Move }

with test_tabs

// Returns the line under the stake, and the prompt.
fn cube_lines(tab: BrowserTab) -> List<Text> { tab.texts(css(".holder, .answers > span")) }

fn expect_no_double(tab: BrowserTab) {
  before = tab.stored(:local, "match")
  press(tab, "d")
  expect tab.count(css(".answers button")) == 0 and tab.stored(:local, "match") == before
}

test "the tip and the odds give the chance in the race and in the match" {
  set_time_limit(120s)
  tab = open_match([[toffee(8, 0), wiggle(1, 0)]], setup: to_seven)
  expect tab.is_visible("Race 1, first to 7")
  expect cube_lines(tab) == ["Either may double", "Pick a treat, or first"]
  press(tab, "d")
  expect cube_lines(tab) == ["Juno offers 2"]
  expect ask_the_coach(tab) == "Your chance is 15% in this race, and 43% in the match. I’d concede."
  tab.click("Show the odds")
  expect tab.texts(css(".chances strong"))
    == ["Juno 85% in this race, and 57% in the match", "Sam 15% in this race, and 43% in the match"]

  press(tab, "c")
  expect cube_lines(tab) == ["Won by Juno"]
  press(tab, "n")
  expect tab.is_visible("Race 2, first to 7") and tab.is_visible("Sam’s turn")
}

test "neither sibling can double in the quiet race, by button or by key" {
  tab = open_match(through_the_quiet_race()[..2] + [[]], setup: to_three)
  for name in ["Juno", "Sam"] {
    expect tab.is_visible("{name}’s turn")
    expect cube_lines(tab) == ["Quiet race: no doubling", "Pick a treat. Quiet race: no doubling."]
    expect_no_double(tab)
    press(tab, "1")
  }
}

test "after the quiet race only the trailer may double, and then nobody" {
  tab = open_match(through_the_quiet_race() + [[]], setup: to_three)
  expect cube_lines(tab) == ["Only Sam may double", "Pick a treat, or first"]
  expect ask_the_coach(tab)
    == "Your chance is 51% in this race, and 49% in the match. I’d double now."
  press(tab, "d")
  expect ask_the_coach(tab) == "Your chance is 49% in this race, and 51% in the match. I’d concede."
  press(tab, "c")
  press(tab, "n")
  expect tab.is_visible("Race 5, first to 3")
  expect cube_lines(tab) == ["Nobody may double", "Pick a treat. Nobody may double."]
  expect_no_double(tab)
}

test "the prompt only says who holds the cube while they may use it" {
  cases: List<(List<List<Move>>, List<Text>)> = [
    (
      through_the_quiet_race() + [[wiggle(1, 0)]],
      ["Only Sam may double", "Pick a treat. Only Sam may double."],
    ),
    ([[Move.double, Move.accept]], ["Only Sam may double", "Pick a treat. Sam holds the cube."]),
    (
      through_the_quiet_race() + [[Move.double, Move.accept]],
      ["Nobody may double", "Pick a treat. Nobody may double."],
    ),
  ]
  for (races, lines) in cases {
    tab = open_match(races, setup: to_three)
    expect cube_lines(tab) == lines
    expect_no_double(tab)
    tab.close()
  }
}

test "a stake of 4 ends a match to 3, whoever wins it" {
  tab = open_match([[:double, :accept, best, :double, :accept]], setup: to_three)
  expect cube_lines(tab) == ["Nobody may double", "Pick a treat. Nobody may double."]
  store_match(tab, [won_for_four], setup: to_three)
  press(tab, "n")
  expect tab.is_visible("Juno wins the match by 4 buttons") and not tab.is_visible("Next race")
}

test "only race 12 of the longest match is quiet, and a reload shows how it ended" {
  set_time_limit(120s)
  races = longest_match()
  tab = open_match(races, setup: to_seven)
  tab.reload()
  expect tab.is_visible("Race 13, first to 7") and tab.is_visible("Juno wins the match by 1 button")
  expect tab.texts(css(".winnings")) == ["7 buttons won", "6 buttons won"]
  for count in 0..13 {
    store_match(tab, races[..count] + [[]], setup: to_seven)
    expect tab.is_visible("Quiet race: no doubling") == (count + 1 == 12)
  }
}

test "a sure loss of the match is 0%, with no minus sign" {
  moves: List<Move> = [slow, :double, :accept, best, slow, best, slow, toffee(6, 0), :double]
  tab = open_match([moves], setup: to_three)
  tab.click("Show the odds")
  expect tab.texts(css(".chances strong"))
    == ["Juno 0% in this race, and 0% in the match", "Sam 100% in this race, and 100% in the match"]
}
