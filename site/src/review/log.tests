// The layout of "Every move", as Chromium draws it.
import test_tabs { BoundingBox, BrowserTab, css }
import ../coach/positions { to_last_roll }
import ../helpers { expect_apart, open_match, widest_names }
import ../record { Setup }
import ../rules/moves { conceded_race, wiggle }
import ../rules/position { Move }

with test_tabs

// The first has the longest move with the two longest comments, and the second the widest figures.
fn wordy_races() -> List<List<Move>> {
  [to_last_roll + [wiggle(1, -2), wiggle(1, -2)], conceded_race(:left, :right, doublings: 5)]
}

fn open_log(moves: List<Move>, width: Int, setup: Setup = widest_names) -> BrowserTab {
  tab = open_match([moves], setup: setup)
  tab.resize(width, 700)
  tab.click("Coach’s review")
  tab.click("Every move")
  tab
}

test "at 390 pixels, a move takes at most 100, and says all that it does on a desktop" {
  set_time_limit(120s)
  (race, setup) =
    each((0, widest_names), (1, widest_names), (0, Setup { ..widest_names, target: 3 }))
  moves = wordy_races()[race]
  tab = open_log(moves, 1100, setup: setup)
  on_a_desktop = tab.texts(css(".log td")).filter(text => not text.is_empty())
  tab.resize(390, 700)
  expect tab.texts(css(".log td")).filter(text => not text.is_empty()) == on_a_desktop
  rows = tab.bounding_boxes(css(".log tbody tr"))
  expect rows.size == moves.size and rows.filter(row => row.height > 100.0) == []
  expect tab.bounding_box(css(".log tbody")).height <= 100.0 * F64(moves.size)
  expect tab.is_visible("Sort by") and tab.is_visible("Sticky toffee was better")
}

test "no part of a move is cut off or covers another, on any phone or tablet" {
  set_time_limit(120s)
  tab = open_log(wordy_races()[each(0, 1)], 390)
  for width in [320, 360, 390, 768, 769] {
    tab.resize(width, 700)
    expect not tab.overflows_horizontally(css("html, .log td"))
    cells = tab.bounding_boxes(css(".log td"))
      .filter(box => box.height > 0.0)
      .map(box => BoundingBox { ..box, width: box.width - 0.1, height: box.height - 0.1 })
    expect_apart(cells)
  }
}
