// The computer at the table. What each of its siblings chooses is tested in coach/rivals.tests.
import test_tabs { css, wait }
import ./helpers { open_match }
import ./record { Setup }
import ./rules/moves { apple, redouble, toffee, wiggle }
import ./rules/position { Move }

with test_tabs

test "the computer takes its own turn, which nobody can take for it" {
  tab = open_match([[apple(4, 0)]], setup: Setup { rival: :pip })
  tab.press_in("Apple", "enter")
  expect tab.is_visible("Pip’s turn")
  wait(5s)
  expect tab.has_text(css(".prompt"), "Pip chewed a toffee") and tab.is_visible("Juno’s turn")
}

test "the computer answers a double, and waits for the answer to its own" {
  tab = open_match([[:double]], setup: Setup { rival: :otto })
  wait(5s)
  expect tab.is_visible("Only Otto may double")
  tab.close()
  behind = open_match([[apple(2, 2), toffee(8, 0), apple(2, 2)]], setup: Setup { rival: :otto })
  wait(1m)
  expect behind.is_visible("Will Juno accept?")
}

test "a move that the computer was thinking about doesn't land in a new match" {
  tab = open_match([[apple(4, 0)]], setup: Setup { rival: :pip })
  tab.click("New match")
  tab.click("Start wobbling")
  wait(5s)
  expect tab.texts(css(".lane .count")) == ["0 / 24", "1 / 24"]
}

// The owner worked out both of these answers separately.
test "Otto concedes under a limit of 4 a redouble that he'd accept under 8" {
  // This is the redouble with the seats swapped, as it would come in the second race.
  races: List<List<Move>> = [[:double, :concede], redouble]
  (limit, news) = each((4, "Otto concedes."), (8, "Otto accepts, and now holds the cube."))
  tab = open_match(races, setup: Setup { rival: :otto, limit })
  wait(2s)
  expect tab.is_visible(news)
}

// The owner worked out both of these answers separately.
test "Otto concedes a double at this score that he'd accept for buttons" {
  offer: List<Move> = [toffee(6, 0), wiggle(1, 0), :double]
  for (setup, news) in [
    (Setup { rival: :otto, target: 3 }, "Otto concedes."),
    (Setup { rival: :otto }, "Otto accepts, and now holds the cube."),
  ] {
    tab = open_match([offer], setup: setup)
    wait(2s)
    expect tab.is_visible(news)
    tab.close()
  }
}
