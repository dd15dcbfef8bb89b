// Whom the table cheers, and what it says of the cube.
import test_tabs { BrowserTab, css }
import ../opening { open_match }
import ../rules/moves { wiggle }
import ../rules/position { Move }
import ../rules/side { Side }

with test_tabs

const conceded: List<Move> = [:double, :concede]

// Returns the seats that match a selector, in which SIDE stands for the seat's class.
fn seats(tab: BrowserTab, selector: Str) -> List<Side> {
  Side.all.filter(side => tab.count(css(selector.replace("SIDE", side.name))) > 0)
}

fn expect_cheers_for(tab: BrowserTab, winner: Side) {
  expect seats(tab, ".prompt.SIDE") == [winner] and seats(tab, ".SIDE.active") == [winner]
  expect seats(tab, ".SIDE .face.proud") == [winner]
  expect seats(tab, ".SIDE .face.worried") == [winner.other()]
}

fn expect_no_favorite(tab: BrowserTab) {
  expect seats(tab, ".prompt.SIDE").is_empty() and seats(tab, ".SIDE.active").is_empty()
  expect seats(tab, ".SIDE .face.keen") == [:left, :right]
}

test "the table cheers the match's winner, though the saucer goes to the last race's" {
  tab = open_match([[wiggle(1, 0), :double, :concede], conceded, conceded])
  expect tab.texts(css(".prompt h2")) == ["Sam wins the match by 1 button"]
  expect tab.is_visible("Won by Juno") and seats(tab, ".pot.won.SIDE") == [:left]
  expect_cheers_for(tab, :right)
}

test "a drawn match favors neither sibling" {
  tab = open_match([
    [:double, :accept, wiggle(1, 0), :double, :concede],
    [wiggle(1, 0), :double, :concede],
    conceded,
  ])
  expect tab.texts(css(".prompt h2")) == ["The match is a draw"]
  expect_no_favorite(tab)
}
