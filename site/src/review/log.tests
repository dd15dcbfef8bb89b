// "Every move": what it says, and its layout as Chromium draws it.
import test_tabs { BoundingBox, BrowserTab, css, wait }
import ../coach/positions { last_roll_double, to_last_roll }
import ../helpers { expect_apart, open_match, open_review, widest_names }
import ../record { Setup }
import ../rules/moves { apple, conceded_race, short_race, toffee, wiggle }
import ../rules/position { Move }

with test_tabs

test "the log gives each move's chance, cost and luck" {
  tab = open_review([to_last_roll + [apple(4, 1)]])
  tab.click("Every move")
  expect tab.count(css(".log tbody tr")) == 7

  // A double was worth 2/3 of a button, the apple was worth -1/3, and its roll won 1.
  cells = tab.texts(css(".log tbody tr:last-child > *"))
  expect cells[..4] == ["7", "Juno", "67%", "Apple: 4 looser, soreness +1"]
  expect cells[5..] == ["1.00", "+1.33"]
  expect tab.texts(css(".log tbody tr:last-child .tag"))
    == ["Missed double", "Sticky toffee was better"]
}

test "the log names who made each move, and gives them its luck" {
  tab = open_review([
    [toffee(1, 4), toffee(8, 0), toffee(8, 1), :double, :accept, toffee(8, 0), :rest, toffee(8, 0)],
  ])
  tab.click("Every move")
  expect tab.texts(css(".log tbody tr > :nth-child(2)"))
    == ["Juno", "Sam", "Juno", "Sam", "Juno", "Sam", "Juno", "Sam"]
  expect tab.texts(css(".log tbody tr > :nth-child(4)"))[2..7] == [
    "Sticky toffee: ouch!",
    "Double to 2",
    "Accept",
    "Sticky toffee: 8 looser, soreness 0",
    "Ice pack",
  ]

  // Juno's first roll was the worst that a toffee has, and Sam's was the best.
  luck = tab.texts(css(".log tbody tr > :nth-child(7)"))
  expect luck[0].starts_with("−") and luck[1].starts_with("+") and luck[3..5] == ["0.00", "0.00"]
}

test "the log gives the chance of whoever makes each move" {
  tab = open_review([last_roll_double + [toffee(8, 0)]])
  tab.click("Every move")
  expect tab.texts(css(".log tbody tr > :nth-child(3)"))[6..] == ["67%", "33%", "67%"]
}

// The owner read these figures off the page.
test "two clicks on Luck put the luckiest moves first" {
  tab = open_review([short_race])
  tab.click("Every move")
  for _ in 0..2 {
    tab.click(css(".log th button", text: "Luck"))
    wait(1s)
  }

  expect tab.texts(css(".log tbody tr > :first-child"))[..3] == ["1", "3", "5"]
  expect tab.texts(css(".log tbody tr > :nth-child(7)"))[..3] == ["+0.79", "+0.16", "+0.01"]
}

// The first has the longest move with the two longest comments, and the second the widest figures.
fn wordy_races() -> List<List<Move>> {
  [to_last_roll + [wiggle(1, -2), wiggle(1, -2)], conceded_race(:left, :right, doublings: 5)]
}

fn open_log(moves: List<Move>, width: Int, setup: Setup = widest_names) -> BrowserTab {
  tab = open_match([moves], setup: setup)
  tab.resize(width, 700)
  tab.click("Coach’s review")
  tab.click("Every move")
  tab
}

test "at 390 pixels, a move takes at most 100, and says all that it does on a desktop" {
  set_time_limit(120s)
  (race, setup) =
    each((0, widest_names), (1, widest_names), (0, Setup { ..widest_names, target: 3 }))
  moves = wordy_races()[race]
  tab = open_log(moves, 1100, setup: setup)
  on_a_desktop = tab.texts(css(".log td")).filter(text => not text.is_empty())
  tab.resize(390, 700)
  expect tab.texts(css(".log td")).filter(text => not text.is_empty()) == on_a_desktop
  rows = tab.bounding_boxes(css(".log tbody tr"))
  expect rows.size == moves.size and rows.filter(row => row.height > 100.0) == []
  expect tab.bounding_box(css(".log tbody")).height <= 100.0 * F64(moves.size)
  expect tab.is_visible("Sort by") and tab.is_visible("Sticky toffee was better")
}

test "no part of a move is cut off or covers another, on any phone or tablet" {
  set_time_limit(120s)
  tab = open_log(wordy_races()[each(0, 1)], 390)
  for width in [320, 360, 390, 768, 769] {
    tab.resize(width, 700)
    expect not tab.overflows_horizontally(css("html, .log td"))
    cells = tab.bounding_boxes(css(".log td"))
      .filter(box => box.height > 0.0)
      .map(box => BoundingBox { ..box, width: box.width - 0.1, height: box.height - 0.1 })
    expect_apart(cells)
  }
}
