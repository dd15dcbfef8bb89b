// The page as a whole, and its masthead.
import test_tabs { open_tab }
import ./helpers { open_match }

with test_tabs

test "sound is off until it's turned on, and a move still plays with it" {
  tab = open_match([[]])
  expect tab.attribute("Sound", "aria-pressed") == "false"
  tab.click("Sound")
  tab.reload()
  tab.click("Apple")
  expect tab.attribute("Sound", "aria-pressed") == "true" and tab.is_visible("Sam’s turn")
}

test "clicking at random breaks nothing" {
  set_time_limit(120s)
  open_tab("/").run_random_steps(120)
}
