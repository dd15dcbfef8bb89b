// Whole sessions, from the first screen to the review.
import test_tabs { css, open_tab, wait }
import ./helpers { play_to_the_end }

with test_tabs

test "the first game in README.md plays as it's shown there" {
  notice = "A new match replaces the last one."
  tab = open_tab("/")
  expect not tab.is_visible(notice)
  tab.click("A real one")
  tab.click("Start wobbling")
  expect tab.is_visible("Sam goes second, and so starts one step ahead.")
  wait(1s)
  tab.click("Double to 2")
  expect tab.count(css(".left .face.sly")) == 1 and tab.count(css(".right .face.worried")) == 1
  wait(1s)
  tab.click("Concede 1")
  expect tab.texts(css(".first-word > span"))
    == ["Juno doubled to 2: Early", "Sam conceded 1: Should have accepted"]
  wait(1s)
  tab.click("Coach’s review")
  expect tab.texts(css(".options div")).map(option => option.replace(" ", ""))
    == ["Double−0.30", "Wait+0.03", "Accept+0.30", "Concede−1.00"]
  tab.click("Back to the match")
  wait(1s)
  tab.click("New match")
  expect tab.is_visible(notice)
}

test "a whole match can be played against each computer sibling" {
  set_time_limit(120s)
  tab = open_tab("/")
  tab.click(each("Pip, age 6", "Mabel, age 8", "Otto, age 11"))
  tab.click("Start wobbling")
  play_to_the_end(tab)
  won = tab.texts(css(".winnings")).filter_map(text => text.cut(' ').0.to_int())
  tab.click("Coach’s review")
  expect tab.texts(css("[role=tab]")) == ["Race 1", "Race 2", "Race 3"]
  totals = tab.texts(css(".total dd")).filter_map(text => text.replace("−", "-").to_int())
  expect totals == [won[0] - won[1], won[1] - won[0]]
}

test "the longest match can be played under a limit against each computer sibling" {
  set_time_limit(120s)
  tab = open_tab("/")
  tab.click(each("Pip, age 6", "Mabel, age 8", "Otto, age 11"))
  tab.click("7 races")
  tab.type("Stake limit", "5")
  tab.click("Start wobbling")
  play_to_the_end(tab)
  expect tab.is_visible("Race 7 of 7, limit 5")
  won = tab.texts(css(".winnings")).filter_map(text => text.cut(' ').0.to_int())
  tab.click("Coach’s review")
  totals = tab.texts(css(".total dd")).filter_map(text => text.replace("−", "-").to_int())
  expect totals == [won[0] - won[1], won[1] - won[0]]
}

test "a whole match to a target can be played against each computer sibling" {
  set_time_limit(120s)
  tab = open_tab("/")
  tab.click(each("Pip, age 6", "Mabel, age 8", "Otto, age 11"))
  tab.click("First to 3")
  tab.click("Start wobbling")
  play_to_the_end(tab)
  won = tab.texts(css(".winnings")).filter_map(text => text.cut(' ').0.to_int())
  expect won.count(buttons => buttons >= 3) == 1
  tab.click("Coach’s review")
  expect tab.texts(css(".total dd"))
    == won.map(buttons => Text(if buttons >= 3 { "100.00%" } else { "0.00%" }))
}
