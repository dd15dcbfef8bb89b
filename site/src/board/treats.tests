// The treats' layout, as Chromium draws it.
import test_tabs { BrowserTab, css }
import ../helpers { expect_apart, open_match }
import ../rules/moves { apple, toffee }
import ../rules/position { Move }

with test_tabs

// The apple and the toffee now have two tags each, which is the most that a treat has to fit.
const risky: List<Move> = [
  toffee(8, 3), apple(2, 0), toffee(8, 0), apple(2, 0), toffee(4, 0), apple(2, 0),
]

// A label that's hidden from all but a screen reader has no room of its own before its dice.
fn expect_labeled_dice(tab: BrowserTab) {
  expect tab.texts(css(".faces small")).join(" ") == "Looser Sorer Looser Sorer Looser Sorer"
  first_dice = tab.bounding_boxes(css(".faces small + .die"))
  for i, label in tab.bounding_boxes(css(".faces small")) {
    expect label.width > 20.0 and label.x + label.width <= first_dice[i].x
  }
}

test "a phone shows which dice are Looser and which are Sorer" {
  tab = open_match([risky])
  tab.resize(390, 700)
  expect_labeled_dice(tab)
}

test "at every width, each treat shows all of its parts, and none covers another" {
  set_time_limit(120s)
  tab = open_match([risky])
  for width in [320, 340, 359, 360, 375, 390, 430, 480, 481, 640, 800, 801, 900, 1100] {
    tab.resize(width, 700)
    expect_labeled_dice(tab)
    expect not tab.overflows_horizontally(css("html, .treat, .treat strong, .risks, .faces small"))
    parts = tab.bounding_boxes(css(".treat :is(.treat-picture, strong, .tag, small, .die)"))
    expect parts.size == 3 * 16 + 5
    expect_apart(parts)
  }
}
