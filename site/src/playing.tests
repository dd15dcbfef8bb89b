// Whole sessions, from the first screen to the review.
import test_tabs { BrowserTab, css, open_tab, wait }
import ./helpers { open_match, store_match, widest_names }
import ./record { Setup }
import ./rules/moves { conceded_race, through_the_quiet_race, wiggle }
import ./rules/position { Move }
import ./rules/side { Side }

with test_tabs

fn play_to_the_end(tab: BrowserTab) {
  for _ in 0..300 {
    if tab.is_visible("Next race") {
      tab.click("Next race")
    } else if tab.is_visible("Coach’s review") {
      return
    } else {
      tab.press(if tab.has_text(css(".prompt"), "accept?") { "a" } else { "2" })
    }

    wait(3s)
  }
}

test "a whole match can be played against each computer sibling" {
  set_time_limit(120s)
  tab = open_tab("/")
  tab.click(each("Pip, age 6", "Mabel, age 8", "Otto, age 11"))
  tab.click("Start wobbling")
  play_to_the_end(tab)
  won = tab.texts(css(".winnings")).filter_map(text => text.cut(' ').0.to_int())
  tab.click("Coach’s review")
  expect tab.texts(css("[role=tab]")) == ["Race 1", "Race 2", "Race 3"]
  totals = tab.texts(css(".total dd")).filter_map(text => text.replace("−", "-").to_int())
  expect totals == [won[0] - won[1], won[1] - won[0]]
}

test "the longest match can be played under a limit against each computer sibling" {
  set_time_limit(120s)
  tab = open_tab("/")
  tab.click(each("Pip, age 6", "Mabel, age 8", "Otto, age 11"))
  tab.click("7 races")
  tab.type("Stake limit", "5")
  tab.click("Start wobbling")
  play_to_the_end(tab)
  expect tab.is_visible("Race 7 of 7, limit 5")
  won = tab.texts(css(".winnings")).filter_map(text => text.cut(' ').0.to_int())
  tab.click("Coach’s review")
  totals = tab.texts(css(".total dd")).filter_map(text => text.replace("−", "-").to_int())
  expect totals == [won[0] - won[1], won[1] - won[0]]
}

test "a whole match to a target can be played against each computer sibling" {
  set_time_limit(120s)
  tab = open_tab("/")
  tab.click(each("Pip, age 6", "Mabel, age 8", "Otto, age 11"))
  tab.click("First to 3")
  tab.click("Start wobbling")
  play_to_the_end(tab)
  won = tab.texts(css(".winnings")).filter_map(text => text.cut(' ').0.to_int())
  expect won.count(buttons => buttons >= 3) == 1
  tab.click("Coach’s review")
  expect tab.texts(css(".total dd"))
    == won.map(buttons => Text(if buttons >= 3 { "100.00%" } else { "0.00%" }))
}

test "every screen fits a small phone, even with a wide name" {
  set_time_limit(120s)
  tab = open_tab("/")
  tab.resize(340, 700)
  tab.type("Your name", widest_names.left_name)
  tab.click("1 race")
  expect not tab.overflows_horizontally(css("html"))
  tab.click("Start wobbling")
  tab.click("Show the odds")
  expect not tab.overflows_horizontally(css("html"))
  play_to_the_end(tab)
  tab.click("Coach’s review")
  tab.click("Every move")
  expect not tab.overflows_horizontally(css("html"))
}

test "the answers to a redouble fit the narrowest phone" {
  moves = conceded_race(:left, :right, doublings: 5)
  tab = open_match([moves[..moves.size - 1]])
  tab.resize(320, 700)
  expect tab.is_visible("Accept, and play for 64") and not tab.overflows_horizontally(css("html"))
}

test "the choice of length fits its card on the narrowest phone" {
  tab = open_tab("/")
  tab.resize(320, 700)
  expect not tab.overflows_horizontally(css(".details"))
}

fn expect_fit(tab: BrowserTab) {
  expect not tab.overflows_horizontally(
    css("html, .prompt, .tips, .setup, .details, .summary, .report, .race, dialog")
  )
}

test "the longest match fits 320 pixels after each of its last moves, and on every screen" {
  set_time_limit(120s)
  setup = Setup { ..widest_names, race_count: 7 }
  races = List.filled_by(7, i => conceded_race(Side.all[i % 2], :right, doublings: 5))
  tab = open_match(races[..6].list(), setup: setup)
  tab.resize(320, 700)
  tab.click("Show the odds")
  expect_fit(tab)
  for count in 0..=races[6].size {
    store_match(tab, races[..6] + [races[6][..count].list()], setup: setup)
    if tab.is_visible("Ask the coach") { tab.click("Ask the coach") }
    expect_fit(tab)
  }

  for label in [
    "Coach’s review", "Rematch", "Keep the review", "Back to the match", "New match", "Rules",
  ] {
    wait(1s)
    tab.click(label)
    expect_fit(tab)
  }
}

test "a match to a target fits 320 pixels with wide names, both chances and a tip" {
  set_time_limit(120s)
  setup = Setup { ..widest_names, target: 3 }
  tab = open_match([[]], setup: setup)
  tab.resize(320, 700)
  tab.click("Show the odds")
  earlier = through_the_quiet_race()
  for races in [
    earlier[..2] + [[]],
    earlier + [[wiggle(1, 0)]],
    earlier + [[Move.double]],
    earlier,
  ] {
    store_match(tab, races, setup: setup)
    if tab.is_visible("Ask the coach") { tab.click("Ask the coach") }
    expect_fit(tab)
  }

  for label in ["Coach’s review", "Back to the match", "New match", "Rules"] {
    wait(1s)
    tab.click(label)
    expect_fit(tab)
  }
}

test "clicking at random breaks nothing" {
  set_time_limit(120s)
  open_tab("/").run_random_steps(120)
}
