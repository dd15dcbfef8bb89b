// The course of a race at the table, and whom the table cheers at its end.
import test_tabs { BrowserTab, css, wait }
import ../helpers { open_match, store_match }
import ../rules/moves { apple, conceded, conceded_race, toffee, wiggle }
import ../rules/position { Move }
import ../rules/side { Side }

with test_tabs

test "the board shows each tooth, and the dice that brought it there" {
  tab = open_match([[toffee(7, 3), apple(4, 1)]])
  expect tab.texts(css(".lane .count")) == ["7 / 24", "5 / 24"]
  expect tab.attribute(css(".lane.left .covered"), "style") == "--looseness: 7;"
  expect tab.texts(css(".soreness")) == ["Soreness 3 of 5", "Soreness 1 of 5"]
  expect tab.count(css(".left .lit")) == 3
  expect tab.texts(css(".last-turn .die")) == ["7", "+3", "4", "+1"]
  expect tab.is_visible("Sam bit an apple: 4 looser, soreness +1.")
    and tab.is_visible("Juno’s turn")
}

test "an ouch loses the roll, and the next turn passes by itself" {
  tab = open_match([[toffee(4, 3), apple(2, 0), toffee(8, 2)]])
  expect tab.is_visible("Ouch! Juno chewed a toffee, and loses that roll and the next turn.")
  expect tab.texts(css(".die.lost")) == ["8"] and tab.count(css(".left .ice-pack")) == 1
  tab.click("Gentle wiggle")
  wait(1s)
  expect tab.is_visible("Juno needs the ice pack") and tab.is_disabled("Apple")
  wait(1s)
  expect tab.is_visible("Sam’s turn") and tab.texts(css(".left .soreness")) == ["Soreness 0 of 5"]
  expect tab.texts(css(".left .count")) == ["4 / 24"]
}

test "the table says when a sibling has sat out a turn, and shows no dice for it" {
  tab = open_match([[toffee(4, 3), apple(2, 0), toffee(8, 2), apple(2, 0)]])
  expect tab.texts(css(".left .last-turn .die")) == ["8", "+2"]
  wait(2s)
  expect tab.is_visible("Juno sat out with the ice pack, and feels fine again.")
  expect tab.texts(css(".left .last-turn")) == ["Sat out a turn"]
    and tab.count(css(".left .die")) == 0
}

test "the tooth comes out, and the other sibling starts the next race" {
  tab = open_match([
    [toffee(8, 0), apple(2, 0), toffee(8, 0), apple(2, 0), toffee(7, 0), apple(2, 0)],
  ])
  tab.click("Gentle wiggle")
  expect tab.is_visible("Juno wins 1 button") and tab.count(css(".left .wobbly.out")) == 1
  wait(1s)
  tab.click("Next race")
  expect tab.is_visible("Race 2 of 3") and tab.is_visible("Sam’s turn")
  expect tab.texts(css(".winnings")) == ["1 button won", "0 buttons won"]
}

test "a match that ends level is a draw" {
  tab = open_match([
    [:double, :concede],
    [apple(2, 0), :double, :accept, apple(2, 0), :double, :concede],
    [:double, :concede],
  ])
  expect tab.texts(css(".winnings")) == ["2 buttons won", "2 buttons won"]
  expect tab.is_visible("The match is a draw")
}

// Returns the seats that match a selector, in which SIDE stands for the seat's class.
fn seats(tab: BrowserTab, selector: Str) -> List<Side> {
  Side.all.filter(side => tab.count(css(selector.replace("SIDE", side.name))) > 0)
}

fn expect_cheers_for(tab: BrowserTab, winner: Side) {
  expect seats(tab, ".prompt.SIDE") == [winner] and seats(tab, ".SIDE.active") == [winner]
  expect seats(tab, ".SIDE .face.proud") == [winner]
  expect seats(tab, ".SIDE .face.worried") == [winner.other()]
}

fn expect_no_favorite(tab: BrowserTab) {
  expect seats(tab, ".prompt.SIDE").is_empty() and seats(tab, ".SIDE.active").is_empty()
  expect seats(tab, ".SIDE .face.keen") == [:left, :right]
}

test "the table cheers the match's winner, though the saucer goes to the last race's" {
  tab = open_match([[wiggle(1, 0), :double, :concede], conceded, conceded])
  expect tab.texts(css(".prompt h2")) == ["Sam wins the match by 1 button"]
  expect tab.is_visible("Won by Juno") and seats(tab, ".pot.won.SIDE") == [:left]
  expect_cheers_for(tab, :right)
}

test "a drawn match favors neither sibling" {
  tab = open_match([
    [:double, :accept, wiggle(1, 0), :double, :concede],
    [wiggle(1, 0), :double, :concede],
    conceded,
  ])
  expect tab.texts(css(".prompt h2")) == ["The match is a draw"]
  expect_no_favorite(tab)
}

// Each race is given by how many buttons Juno gains in it.
const gains = [-2, -1, 1, 2]

fn winner_of(gain: Int) -> Side {
  if gain > 0 { :left } else { :right }
}

fn race_for(gain: Int, first: Side) -> List<Move> {
  conceded_race(first, winner_of(gain), doublings: gain.abs() - 1)
}

test "the table cheers a race's winner until the match is over, and then whoever has most buttons" {
  set_time_limit(120s)
  tab = open_match([[]])
  pulled_by_juno = List.filled(5, toffee(8, 0))
  endings = gains.map(gain => (gain, race_for(gain, :left)))
    + [(1, pulled_by_juno), (-1, [wiggle(1, 0)] + pulled_by_juno)]
  for first in gains {
    for second in gains {
      earlier = [race_for(first, :left), race_for(second, :right)]
      store_match(tab, earlier)
      expect_cheers_for(tab, winner_of(second))
      for (third, moves) in endings {
        store_match(tab, earlier + [moves])
        lead = first + second + third
        if lead == 0 { expect_no_favorite(tab) } else { expect_cheers_for(tab, winner_of(lead)) }
        expect seats(tab, ".pot.won.SIDE") == [winner_of(third)]
      }
    }
  }
}
