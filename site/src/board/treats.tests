// The treats: their dice, their risks, rolling them, and their layout as Chromium draws it.
import test_tabs { BrowserTab, css, wait }
import ../helpers { expect_apart, open_match, store_match }
import ../rules/moves { apple, toffee }
import ../rules/position { Move }

with test_tabs

// The apple and the toffee have two tags each here, which is the most that a treat has to fit.
const risky: List<Move> = [
  toffee(8, 3), apple(2, 0), toffee(8, 0), apple(2, 0), toffee(4, 0), apple(2, 0),
]

test "the treats show the dice that are rolled, and every face comes up" {
  set_time_limit(120s)
  tab = open_match([[]])
  expect tab.texts(css(".treat .progress")).join(" ") == "1 1 1 1 2 2 2 2 3 3 4 5 1 2 4 6 7 8"
  expect tab.texts(css(".treat .sore")).join(" ")
    == "−2 −1 −1 −1 0 0 0 0 +1 +1 +1 +2 0 +1 +2 +2 +3 +4"

  var rolls = List<List<Text>>()
  for _ in 0..80 {
    tab.click("Sticky toffee")
    rolls.push(tab.texts(css(".last-turn .die")))
    store_match(tab, [[]])
    wait(1s)
  }

  expect Set.of(rolls.map(roll => roll[0])).size == 6
    and Set.of(rolls.map(roll => roll[1])).size == 5

  // Dice that fell together would give only six of the thirty pairs.
  expect Set.of(rolls).size > 20
}

test "each treat shows its risks for the sibling whose turn it is" {
  tab = open_match([risky])
  expect tab.texts(css(".risks .tag")) == ["Safe", "28% out", "17% ouch", "22% out", "67% ouch"]
  expect tab.texts(css(".die.ouch")) == ["+2", "+2", "+2", "+3", "+4"]
}

test "the risks are the other tooth's once the turn has passed" {
  tab = open_match([[toffee(8, 4)]])
  expect tab.texts(css(".risks .tag")) == ["Safe", "Safe", "Safe"]
}

test "a roll moves the tooth by what its die shows, and a reload doesn't undo it" {
  tab = open_match([[]])
  tab.click("Sticky toffee")
  rolled = tab.texts(css(".last-turn .progress"))
  tab.reload()
  expect tab.texts(css(".lane .count")) == ["{rolled[0]} / 24", "1 / 24"]
  expect tab.has_text(css(".prompt"), "Juno chewed a toffee")
}

test "a double click doesn't roll for both siblings" {
  tab = open_match([[]])
  tab.double_click("Apple")
  wait(1s)
  expect tab.is_visible("Sam’s turn")
  tab.click("Apple")
  expect tab.is_visible("Juno’s turn")
}

// A label that's hidden from all but a screen reader has no room of its own before its dice.
fn expect_labeled_dice(tab: BrowserTab) {
  expect tab.texts(css(".faces small")).join(" ") == "Looser Sorer Looser Sorer Looser Sorer"
  first_dice = tab.bounding_boxes(css(".faces small + .die"))
  for i, label in tab.bounding_boxes(css(".faces small")) {
    expect label.width > 20.0 and label.x + label.width <= first_dice[i].x
  }
}

test "a phone shows which dice are Looser and which are Sorer" {
  tab = open_match([risky])
  tab.resize(390, 700)
  expect_labeled_dice(tab)
}

test "at every width, each treat shows all of its parts, and none covers another" {
  set_time_limit(120s)
  tab = open_match([risky])
  for width in [320, 340, 359, 360, 375, 390, 430, 480, 481, 640, 800, 801, 900, 1100] {
    tab.resize(width, 700)
    expect_labeled_dice(tab)
    expect not tab.overflows_horizontally(css("html, .treat, .treat strong, .risks, .faces small"))
    parts = tab.bounding_boxes(css(".treat :is(.treat-picture, strong, .tag, small, .die)"))
    expect parts.size == 3 * 16 + 5
    expect_apart(parts)
  }
}
