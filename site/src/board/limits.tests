// The table in a match with a stake limit.
import test_tabs { BrowserTab, css, wait }
import ../helpers { open_match, press, store_match }
import ../record { Setup }
import ../rules/moves { redouble, slow, to_eight }

with test_tabs

fn expect_at_the_limit(tab: BrowserTab, stake: Int) {
  expect tab.texts(css(".amount, .holder, .answers"))
    == ["{stake} buttons at stake", "That’s the limit", "Pick a treat. The stake can go no higher."]
  before = tab.stored(:local, "match")
  press(tab, "d")
  expect tab.stored(:local, "match") == before
}

test "the table names a limit under 64, in every race" {
  (limit, ending) = each((4, ", limit 4"), (8, ", limit 8"), (63, ", limit 63"), (64, ""))
  tab = open_match([[:double, :concede]], setup: Setup { limit })
  expect tab.texts(css(".race-number")) == ["Race 1 of 3{ending}"]
  press(tab, "n")
  expect tab.texts(css(".race-number")) == ["Race 2 of 3{ending}"]
}

test "once a redouble has reached the limit, even the cube's holder can't double" {
  tab = open_match([redouble], setup: Setup { limit: 4 })
  expect tab.is_visible("Race 1 of 3, limit 4") and tab.is_visible("Sam offers 4")
  press(tab, "a")
  expect_at_the_limit(tab, 4)
  press(tab, "1")
  expect tab.is_visible("Juno’s turn")
  expect_at_the_limit(tab, 4)
}

test "a reload keeps the limit" {
  tab = open_match([to_eight[..6].list()], setup: Setup { limit: 8 })
  tab.click("Double to 8")
  wait(1s)
  press(tab, "a")
  expect_at_the_limit(tab, 8)
  tab.reload()
  expect tab.is_visible("Race 1 of 3, limit 8")
  expect_at_the_limit(tab, 8)
}

test "under a limit between two stakes, the stake stops at the lower, which is a power of two" {
  tab = open_match([to_eight + [slow]], setup: Setup { limit: each(9, 10, 15) })
  expect tab.is_visible("Sam’s turn")
  expect_at_the_limit(tab, 8)

  store_match(tab, [to_eight + [slow]], setup: Setup { limit: 16 })
  expect tab.is_visible("Double to 16")
}
