// The tip that the coach gives when she's asked. Its warnings are tested in warnings.tests.
import test_tabs { css, wait }
import ../coach/positions { to_last_roll }
import ../helpers { ask_the_coach, open_match, press, store_match, to_seven, to_three }
import ../record { Setup }
import ../rules/moves { apple, best, redouble, slow, through_the_quiet_race, toffee }

with test_tabs

test "the coach gives one tip each time she's asked" {
  tab = open_match([to_last_roll])
  expect ask_the_coach(tab) == "Your chance is 67%. I’d double now."
  tab.click("Double to 2")
  wait(1s)
  expect ask_the_coach(tab) == "Your chance is 33%. I’d accept."
  tab.click("Accept, and play for 2")
  expect ask_the_coach(tab) == "Your chance is 67%. I’d just go for the sticky toffee."
}

test "the coach says to double a huge lead, even one that could wait a turn" {
  tab = open_match([[toffee(8, 1), toffee(7, 2), toffee(8, 2), toffee(7, 3)]])
  expect ask_the_coach(tab) == "Your chance is 94%. I’d double now."
  tab.click("Double to 2")
  expect ask_the_coach(tab) == "Your chance is 6%. I’d concede."
}

test "the coach doesn't advise a double that she'd call early" {
  tab = open_match([[]])
  expect ask_the_coach(tab).starts_with("Your chance is 51%. I’d just go for the")
}

test "the coach doesn't advise a double that's a shade worse than waiting" {
  tab = open_match([[toffee(6, 1), apple(4, 2)]])
  tip = ask_the_coach(tab)
  tab.click("Double to 2")
  wait(1s)
  tab.click("Concede 1")
  wait(1s)
  tab.click("Coach’s review")

  // It's too close to call early, so the report card counts it as a close call.
  expect tab.texts(css(".call:nth-child(2) dd")) == ["+0.55", "+0.56"]
  expect tab.texts(css(".report.left .tag")) == ["Just right ×1"]
  expect tab.texts(css(".report.left dd"))[3] == "−0.01"
  expect tip == "Your chance is 68%. I’d just go for the gentle wiggle."
  expect tab.attribute(css(".strip.left :last-child"), "aria-label")
    == "Turn 2: Wait, but it’s close"
}

// The owner worked out the figures and the advice in this test and the next two separately.
test "the tip on a redouble goes by the limit" {
  tab = open_match([redouble], setup: Setup { limit: 4 })
  expect ask_the_coach(tab) == "Your chance is 24%. I’d concede."

  store_match(tab, [redouble], setup: Setup { limit: 8 })
  expect ask_the_coach(tab) == "Your chance is 24%. I’d accept."
}

test "in a match to a target, the tip and the odds give the chance in the race and in the match" {
  set_time_limit(120s)
  tab = open_match([[best, slow, :double]], setup: to_seven)
  expect ask_the_coach(tab) == "Your chance is 15% in this race, and 43% in the match. I’d concede."
  tab.click("Show the odds")
  expect tab.texts(css(".chances strong"))
    == ["Juno 85% in this race, and 57% in the match", "Sam 15% in this race, and 43% in the match"]
}

test "after the quiet race, the tip is for the trailer to double at once, and the leader to concede" {
  tab = open_match(through_the_quiet_race() + [[]], setup: to_three)
  expect ask_the_coach(tab)
    == "Your chance is 51% in this race, and 49% in the match. I’d double now."
  press(tab, "d")
  expect ask_the_coach(tab) == "Your chance is 49% in this race, and 51% in the match. I’d concede."
}
