// What's beside the coach's tip: the odds, and her first word on a race that has ended.
import test_tabs { css, wait }
import ../coach/positions { to_last_roll }
import ../helpers { open_match, to_three }
import ../rules/moves { best, slow, toffee }
import ../rules/position { Move }

with test_tabs

test "the odds stay hidden until they're switched on, and then stay on" {
  tab = open_match([to_last_roll])
  expect tab.count(css(".chances")) == 0
  tab.click("Show the odds")
  tab.reload()
  expect tab.texts(css(".chances strong")) == ["Juno 67%", "Sam 33%"]
}

test "a sure loss of the match is 0%, with no minus sign" {
  moves: List<Move> = [slow, :double, :accept, best, slow, best, slow, toffee(6, 0), :double]
  tab = open_match([moves], setup: to_three)
  tab.click("Show the odds")
  expect tab.texts(css(".chances strong"))
    == ["Juno 0% in this race, and 0% in the match", "Sam 100% in this race, and 100% in the match"]
}

test "the coach keeps her verdicts to herself until the race is over" {
  tab = open_match([to_last_roll])
  tab.click("Double to 2")
  wait(1s)
  expect tab.count(css(".first-word")) == 0
  tab.click("Concede 1")
  expect tab.texts(css(".first-word > span"))
    == ["Juno doubled to 2: Just right", "Sam conceded 1: Should have accepted"]
}

test "the coach's first word is on the last offer, if there was one" {
  tab = open_match([
    [Move.double, Move.accept]
      + to_last_roll[..5]
      + [Move.double, Move.accept, toffee(1, 0), toffee(8, 0)],
  ])
  expect tab.texts(css(".first-word > span")).map(text => Text(text.cut(':').0))
    == ["Sam doubled to 4", "Juno accepted"]
  tab.close()

  quiet = open_match([to_last_roll + [toffee(8, 0)]])
  expect quiet.texts(css(".first-word"))
    == ["Nobody doubled. My review says whether anyone should have."]
}
