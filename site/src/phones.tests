// Whole screens fit a narrow phone, as Chromium draws them. The treats, the chart and the list of
// every move have their own tests of layout.
import test_tabs { BrowserTab, css, open_tab, wait }
import ./helpers { open_match, open_review, play_to_the_end, store_match, to_seven, widest_names }
import ./record { Setup }
import ./rules/moves { conceded_race, longest_match, through_the_quiet_race, to_eight, wiggle }
import ./rules/position { Move }
import ./rules/side { Side }

with test_tabs

fn expect_fit(tab: BrowserTab) {
  expect not tab.overflows_horizontally(
    css("html, .prompt, .tips, .setup, .details, .summary, .report, .race, dialog")
  )
}

test "the choice of length fits its card on the narrowest phone" {
  tab = open_tab("/")
  tab.resize(320, 700)
  expect not tab.overflows_horizontally(css(".details"))
}

test "the first screen fits 320 pixels, whatever the field holds" {
  tab = open_tab("/")
  tab.resize(320, 700)
  tab.click("A real one")
  for typed in ["64", "10", "3", "9".repeat(60)] {
    tab.type("Stake limit", typed)
    expect not tab.overflows_horizontally(css("html, .setup, .details"))
  }
}

test "the answers to a redouble fit the narrowest phone" {
  moves = conceded_race(:left, :right, doublings: 5)
  tab = open_match([moves[..moves.size - 1]])
  tab.resize(320, 700)
  expect tab.is_visible("Accept, and play for 64") and not tab.overflows_horizontally(css("html"))
}

test "the table fits 320 pixels with a limit and wide names" {
  setup = Setup { ..widest_names, limit: each(8, 48) }
  tab = open_match([to_eight], setup: setup)
  tab.resize(320, 700)
  expect not tab.overflows_horizontally(css("html, .stake, .prompt"))
}

test "every screen fits a small phone, even with a wide name" {
  set_time_limit(120s)
  tab = open_tab("/")
  tab.resize(340, 700)
  tab.type("Your name", widest_names.left_name)
  tab.click("1 race")
  expect not tab.overflows_horizontally(css("html"))
  tab.click("Start wobbling")
  tab.click("Show the odds")
  expect not tab.overflows_horizontally(css("html"))
  play_to_the_end(tab)
  tab.click("Coach’s review")
  tab.click("Every move")
  expect not tab.overflows_horizontally(css("html"))
}

test "the longest match fits 320 pixels after each of its last moves, and on every screen" {
  set_time_limit(120s)
  setup = Setup { ..widest_names, race_count: 7 }
  races = List.filled_by(7, i => conceded_race(Side.all[i % 2], :right, doublings: 5))
  tab = open_match(races[..6].list(), setup: setup)
  tab.resize(320, 700)
  tab.click("Show the odds")
  expect_fit(tab)
  for count in 0..=races[6].size {
    store_match(tab, races[..6] + [races[6][..count].list()], setup: setup)
    if tab.is_visible("Ask the coach") { tab.click("Ask the coach") }
    expect_fit(tab)
  }

  for label in [
    "Coach’s review", "Rematch", "Keep the review", "Back to the match", "New match", "Rules",
  ] {
    wait(1s)
    tab.click(label)
    expect_fit(tab)
  }
}

test "a match to a target fits 320 pixels with wide names, both chances and a tip" {
  set_time_limit(120s)
  setup = Setup { ..widest_names, target: 3 }
  tab = open_match([[]], setup: setup)
  tab.resize(320, 700)
  tab.click("Show the odds")
  earlier = through_the_quiet_race()
  for races in [
    earlier[..2] + [[]],
    earlier + [[wiggle(1, 0)]],
    earlier + [[Move.double]],
    earlier,
  ] {
    store_match(tab, races, setup: setup)
    if tab.is_visible("Ask the coach") { tab.click("Ask the coach") }
    expect_fit(tab)
  }

  for label in ["Coach’s review", "Back to the match", "New match", "Rules"] {
    wait(1s)
    tab.click(label)
    expect_fit(tab)
  }
}

test "all 13 races of the longest match can be opened at 320 pixels" {
  set_time_limit(120s)
  tab = open_review(longest_match(), setup: to_seven)
  tab.resize(320, 700)

  // None is hidden off the side, where nobody would know to look for it.
  expect not tab.overflows_horizontally(css("[role=tablist]"))
  for number in 1..=13 {
    tab.click("Race {number}")
    expect tab.texts(css("[role=tab][aria-selected=true]")) == ["Race {number}"]
    expect tab.texts(css(".race h2"))[0].starts_with(if number % 2 == 1 { "Juno" } else { "Sam" })
    chosen = tab.bounding_box("Race {number}")
    expect 0.0 <= chosen.x and chosen.x + chosen.width <= 320.0
    expect not tab.overflows_horizontally(css("html, .summary, .report, .race"))
  }
}
