// Whom the table cheers, and what it says of the cube.
import test_tabs { BrowserTab, css }
import ../helpers { one_race, open_match, store_match }
import ../rules/moves { conceded, conceded_race, toffee, wiggle }
import ../rules/position { Move }
import ../rules/side { Side }

with test_tabs

// Returns the seats that match a selector, in which SIDE stands for the seat's class.
fn seats(tab: BrowserTab, selector: Str) -> List<Side> {
  Side.all.filter(side => tab.count(css(selector.replace("SIDE", side.name))) > 0)
}

fn expect_cheers_for(tab: BrowserTab, winner: Side) {
  expect seats(tab, ".prompt.SIDE") == [winner] and seats(tab, ".SIDE.active") == [winner]
  expect seats(tab, ".SIDE .face.proud") == [winner]
  expect seats(tab, ".SIDE .face.worried") == [winner.other()]
}

fn expect_no_favorite(tab: BrowserTab) {
  expect seats(tab, ".prompt.SIDE").is_empty() and seats(tab, ".SIDE.active").is_empty()
  expect seats(tab, ".SIDE .face.keen") == [:left, :right]
}

test "the table cheers the match's winner, though the saucer goes to the last race's" {
  tab = open_match([[wiggle(1, 0), :double, :concede], conceded, conceded])
  expect tab.texts(css(".prompt h2")) == ["Sam wins the match by 1 button"]
  expect tab.is_visible("Won by Juno") and seats(tab, ".pot.won.SIDE") == [:left]
  expect_cheers_for(tab, :right)
}

test "a drawn match favors neither sibling" {
  tab = open_match([
    [:double, :accept, wiggle(1, 0), :double, :concede],
    [wiggle(1, 0), :double, :concede],
    conceded,
  ])
  expect tab.texts(css(".prompt h2")) == ["The match is a draw"]
  expect_no_favorite(tab)
}

// Each race is given by how many buttons Juno gains in it.
const gains = [-2, -1, 1, 2]

fn winner_of(gain: Int) -> Side {
  if gain > 0 { :left } else { :right }
}

fn race_for(gain: Int, first: Side) -> List<Move> {
  conceded_race(first, winner_of(gain), doublings: gain.abs() - 1)
}

test "the table cheers a race's winner until the match is over, and then whoever has most buttons" {
  set_time_limit(120s)
  tab = open_match([[]])
  pulled_by_juno = List.filled(5, toffee(8, 0))
  endings = gains.map(gain => (gain, race_for(gain, :left)))
    + [(1, pulled_by_juno), (-1, [wiggle(1, 0)] + pulled_by_juno)]
  for first in gains {
    for second in gains {
      earlier = [race_for(first, :left), race_for(second, :right)]
      store_match(tab, earlier)
      expect_cheers_for(tab, winner_of(second))
      for (third, moves) in endings {
        store_match(tab, earlier + [moves])
        lead = first + second + third
        if lead == 0 { expect_no_favorite(tab) } else { expect_cheers_for(tab, winner_of(lead)) }
        expect seats(tab, ".pot.won.SIDE") == [winner_of(third)]
      }
    }
  }
}

test "the table says who offers what, while an offer awaits its answer" {
  tab = open_match([[toffee(8, 0), wiggle(1, 0), :double]], setup: one_race)
  expect tab.texts(css(".holder")) == ["Juno offers 2"]
}

test "the line under the stake is true after every move, up to the highest stake" {
  tab = open_match([[]])
  (names, opener) = (["Juno", "Sam"], each(0, 1))
  var moves = List.filled(opener, wiggle(1, 0))
  store_match(tab, [moves])
  expect tab.texts(css(".holder")) == ["Either may double"]
  for i, stake in [2, 4, 8, 16, 32, 64] {
    (offerer, answerer) = (names[(opener + i) % 2], names[(opener + i + 1) % 2])
    holding: Text = if stake == 64 { "That’s the limit" } else { "Only {answerer} may double" }
    store_match(tab, [moves + conceded])
    expect tab.texts(css(".holder")) == ["Won by {offerer}"]
    for (move, line) in [
      (Move.double, "{offerer} offers {stake}"),
      (Move.accept, holding),
      (wiggle(1, 0), holding),
    ] {
      moves.push(move)
      store_match(tab, [moves])
      expect tab.texts(css(".holder")) == [line]
    }
  }
}
