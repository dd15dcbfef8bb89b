// Whole sessions, from the first screen to the review.
import test_tabs { css, open_tab }
import ./helpers { play_to_the_end }

with test_tabs

test "a whole match can be played against each computer sibling" {
  set_time_limit(120s)
  tab = open_tab("/")
  tab.click(each("Pip, age 6", "Mabel, age 8", "Otto, age 11"))
  tab.click("Start wobbling")
  play_to_the_end(tab)
  won = tab.texts(css(".winnings")).filter_map(text => text.cut(' ').0.to_int())
  tab.click("Coach’s review")
  expect tab.texts(css("[role=tab]")) == ["Race 1", "Race 2", "Race 3"]
  totals = tab.texts(css(".total dd")).filter_map(text => text.replace("−", "-").to_int())
  expect totals == [won[0] - won[1], won[1] - won[0]]
}

test "the longest match can be played under a limit against each computer sibling" {
  set_time_limit(120s)
  tab = open_tab("/")
  tab.click(each("Pip, age 6", "Mabel, age 8", "Otto, age 11"))
  tab.click("7 races")
  tab.type("Stake limit", "5")
  tab.click("Start wobbling")
  play_to_the_end(tab)
  expect tab.is_visible("Race 7 of 7, limit 5")
  won = tab.texts(css(".winnings")).filter_map(text => text.cut(' ').0.to_int())
  tab.click("Coach’s review")
  totals = tab.texts(css(".total dd")).filter_map(text => text.replace("−", "-").to_int())
  expect totals == [won[0] - won[1], won[1] - won[0]]
}

test "a whole match to a target can be played against each computer sibling" {
  set_time_limit(120s)
  tab = open_tab("/")
  tab.click(each("Pip, age 6", "Mabel, age 8", "Otto, age 11"))
  tab.click("First to 3")
  tab.click("Start wobbling")
  play_to_the_end(tab)
  won = tab.texts(css(".winnings")).filter_map(text => text.cut(' ').0.to_int())
  expect won.count(buttons => buttons >= 3) == 1
  tab.click("Coach’s review")
  expect tab.texts(css(".total dd"))
    == won.map(buttons => Text(if buttons >= 3 { "100.00%" } else { "0.00%" }))
}
