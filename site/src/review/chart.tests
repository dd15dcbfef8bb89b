// The chart of a race: what it shows, and its layout as Chromium draws it.
import test_tabs { BoundingBox, BrowserTab, css }
import ../coach/playouts { random_race }
import ../coach/positions { last_roll_double }
import ../helpers { call_cards, expect_apart, one_race, open_review, store_match, to_three }
import ../rules/moves { apple, conceded_race, late_double, through_the_quiet_race, toffee, wiggle }
import ../rules/position { Move }
import ../rules/race { Race }

with test_tabs

test "the chart follows the chances, and marks the offer where it was made" {
  tab = open_review([last_roll_double + [toffee(1, 0), wiggle(1, 0)]])

  // There are eight turns and the ending. Sam's chance goes from 49% to a third, and then to 100%.
  points = tab.attribute(css(".plot polyline"), "points") else ""
  expect points.starts_with("5.6,49.0 ") and points.ends_with(" 72.2,33.3 83.3,100.0 94.4,100.0")
  expect tab.attribute(css(".marker.good"), "style") == "left: 72.2%; top: 33.3%;"
  expect tab.texts(css(".marker .tag")) == ["Just right"]
  expect tab.attribute(css(".strip.left :last-child"), "aria-label")
    == "Turn 4: Double: the other should accept"
  expect tab.attribute(css(".strip.right :last-child"), "aria-label")
    == "Turn 4: Double: the other should concede"
}

test "the chart's key says that it's the other sibling who answers a double" {
  tab = open_review([late_double])
  expect tab.texts(css(".chart figcaption span"))[3..]
    == ["Double: the other should accept", "Double: the other should concede"]
}

test "the chart's strips show who could double, and its markers match the cards" {
  tab = open_review([[:double, :accept, apple(2, 0), apple(2, 0), apple(2, 0), :double, :concede]])
  expect tab.texts(css(".strip.left .wait")) == ["1"]
    and tab.texts(css(".strip.left .barred")) == ["2"]
  expect tab.texts(css(".strip.right .wait")) == ["1", "2"]
  expect tab.texts(css(".marker .pin")) == ["1", "2"]
    and tab.texts(css(".moment .pin")) == ["1", "2"]
}

test "the quiet race's chart says that nobody can double, on every turn" {
  tab = open_review(through_the_quiet_race(), setup: to_three)
  expect tab.count(css(".strip .advice")) == 6
    and tab.count(css(".strip [aria-label$='Can’t double']")) == 6
  expect call_cards(tab) == []
}

// No number leaves its cell or its pin, no part covers another, and none hangs off either end.
fn expect_readable(tab: BrowserTab) {
  expect not tab.overflows_horizontally(css(".strip .advice, .marker .pin"))
  expect not tab.overflows_horizontally(css("html"))
  parts = tab.bounding_boxes(css(".strip .advice, .marker .pin, .marker .tag"))
  expect_apart(parts.map(box => BoundingBox { ..box, width: box.width - 0.1 }))
  plot = tab.bounding_box(css(".plot"))
  expect parts.filter(box => box.x < plot.x or box.x + box.width > plot.x + plot.width + 0.1) == []

  // The last turn can be brought into the window.
  tab.scroll_by(css(".strip.left strong"), 10_000.0, 0.0)
  last = tab.bounding_boxes(css(".strip .advice")).max_by(box => box.x) else panic("no turns")
  frame = tab.bounding_box(css(".chart"))
  expect frame.x <= last.x and last.x + last.width <= frame.x + frame.width
}

test "a race of 23 turns each can be read on a phone" {
  set_time_limit(120s)
  tab = open_review([List.filled(46, wiggle(1, 0))], setup: one_race)
  tab.resize(each(320, 390), 700)
  expect tab.texts(css(".marker .pin")).join(" ") == "14 15 16 17 18 19 19 20 20 21 21 22"
  expect_readable(tab)
}

// No race is longer, since each step of progress takes a roll, an ouch and the ice pack. Toward its
// end, the siblings redouble whenever they can.
fn longest_race() -> List<Move> {
  var race = Race(:left)
  while not race.is_over() {
    _ = race.play(:accept)
      or race.play(:rest)
      or (race.steps.size >= 120 and race.play(:double))
      or race.play(toffee(1, 4))
  }

  expect race.steps.count(step => step.ends_turn()) == 134
  race.steps.map(step => step.move)
}

test "every chart can be read at every width, however long or crowded its race" {
  set_time_limit(120s)
  tab = open_review([[:double, :concede]])
  tab.resize(each(320, 390, 700, 1100), 700)
  var races: List<List<Move>> = [
    [:double, :concede],
    conceded_race(:left, :right, doublings: 5),
    longest_race(),
  ]
  for seed in 0..12 {
    races.push(random_race(seed, :left).steps.map(step => step.move))
  }

  for moves in races {
    store_match(tab, [moves])
    expect_readable(tab)
  }
}
