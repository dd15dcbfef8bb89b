// The coach's two warnings, as her tips give them. The owner gave the chances in these tips, and
// the leads at which she warns.
import random
import test_tabs { css }
import ../coach/odds { Odds }
import ../coach/playouts { on_a_whim }
import ../coach/positions { to_last_roll }
import ../coach/rivals { Rival }
import ../helpers { ask_the_coach, one_race, open_match, to_five }
import ../record { Setup }
import ../rules/moves { apple, best, conceded_race, slow, toffee, wiggle }
import ../rules/position { Move }
import ../rules/replay { replay }
import ./tips { tip }

with test_tabs

const strong_double: List<Move> = [toffee(8, 0), wiggle(1, 0), :double]
const plain_tip = "Your chance is 15%. I’d concede."
const warning_tip = "Your chance is 15%. I’d concede. That saves buttons, but loses the match."

test "the coach warns that conceding loses a one-race match, and still calls it right" {
  tab = open_match([strong_double], setup: one_race)
  expect ask_the_coach(tab) == warning_tip
  tab.click("Concede 1")
  expect tab.texts(css(".first-word > span"))[1] == "Sam conceded 1: Right to concede"
}

test "the coach warns in the last race if accepting could still draw or win the match" {
  juno_first = conceded_race(:left, :left)

  // Juno leads by 2, and then the score is level.
  expect ask_the_coach(open_match([juno_first, conceded_race(:right, :left), strong_double]))
    == warning_tip
  expect ask_the_coach(open_match([juno_first, conceded_race(:right, :right), strong_double]))
    == warning_tip
}

test "the coach doesn't warn if the match is lost anyway, or if conceding doesn't lose it" {
  juno_first = conceded_race(:left, :left)

  // Juno leads by 3, then Sam leads by 1, and then it's the first race of three.
  expect ask_the_coach(open_match([
    juno_first,
    conceded_race(:right, :left, doublings: 1),
    strong_double,
  ])) == plain_tip
  expect ask_the_coach(open_match([
    juno_first,
    conceded_race(:right, :right, doublings: 1),
    strong_double,
  ])) == plain_tip
  expect ask_the_coach(open_match([strong_double])) == plain_tip
}

test "the coach's warning goes by the stake, and only follows a tip to concede" {
  strong_redouble: List<Move> = [
    :double, :accept, wiggle(1, 0), toffee(8, 0), wiggle(1, 0), toffee(8, 0), wiggle(1, 0), :double,
  ]

  // Juno trails by 4, which winning Sam's redouble would just make up.
  races = [conceded_race(:left, :right, doublings: 1), conceded_race(:right, :right, doublings: 1)]
  expect ask_the_coach(open_match(races + [strong_redouble]))
    .ends_with("I’d concede. That saves buttons, but loses the match.")
  expect ask_the_coach(open_match([to_last_roll + [Move.double]], setup: one_race))
    == "Your chance is 33%. I’d accept."
}

const risk_warning = " That’s best for buttons, but risks a match that’s already yours."

// Returns the first two races of a match, after which Juno leads by 1 to 5 buttons.
fn leading_by(lead: Int) -> List<List<Move>> {
  (doublings, second) = match lead {
    1 => (1, conceded_race(:right, :right))
    2 => (0, conceded_race(:right, :left))
    3 => (1, conceded_race(:right, :left))
    4 => (1, conceded_race(:right, :left, doublings: 1))
    5 => (2, conceded_race(:right, :left))
    else => panic("no such lead")
  }

  [conceded_race(:left, :left, doublings: doublings), second]
}

const good_start: List<Move> = [toffee(6, 0), wiggle(1, 0)]
const redoubled: List<Move> = good_start + [Move.double, Move.accept, apple(2, 0), Move.double]

test "the coach warns if accepting risks a match that's already won, and still calls it right" {
  (lead, warning) = each((2, ""), (3, risk_warning), (4, risk_warning), (5, ""))
  tab = open_match(leading_by(lead) + [redoubled])
  expect ask_the_coach(tab) == "Your chance is 75%. I’d accept.{warning}"
  tab.close()

  pulled_by_sam = [toffee(8, 0), toffee(1, 0), toffee(8, 0), toffee(1, 0), toffee(8, 0)]
  ended = open_match(leading_by(lead) + [redoubled + [Move.accept] + pulled_by_sam])
  expect ended.texts(css(".first-word > span"))[1] == "Juno accepted: Right to accept"
}

test "the coach warns if doubling risks a match that's already won, counting the races to come" {
  (race_count, risky_lead) = each((3, 2), (5, 4))
  for lead in risky_lead - 1..=risky_lead + 1 {
    warning: Str = if lead == risky_lead { risk_warning } else { "" }
    expect ask_the_coach(open_match(leading_by(lead) + [good_start], setup: Setup { race_count }))
      == "Your chance is 76%. I’d double now.{warning}"
  }
}

test "the coach warns in an earlier race too, if the races to come can't undo the lead" {
  (race_count, warning) = each((3, risk_warning), (5, ""))
  tab = open_match([conceded_race(:left, :right, doublings: 2), redoubled], setup: Setup {
    race_count,
  })

  expect tab.is_visible("Will Sam accept?")
  expect ask_the_coach(tab) == "Your chance is 75%. I’d accept.{warning}"
}

test "the coach warns of a risk if the race is only nearly certain" {
  tab = open_match(leading_by(2) + [[best, slow, best, slow]])
  tab.click("Show the odds")
  expect tab.texts(css(".chances strong")) == ["Juno >99%", "Sam <1%"]
  expect ask_the_coach(tab) == "Your chance is >99%. I’d double now.{risk_warning}"
}

test "the coach doesn't warn of a risk if the race is certain" {
  certain = [toffee(8, 0), slow, toffee(8, 0), slow, toffee(7, 0), slow]
  expect ask_the_coach(open_match(leading_by(2) + [certain]))
    == "Your chance is 100%. I’d double now."
}

test "the coach doesn't warn of a risk in a match to a target" {
  set_time_limit(120s)
  expect ask_the_coach(open_match(leading_by(2) + [[toffee(8, 0), wiggle(1, 0)]], setup: to_five))
    .ends_with("in the match. I’d double now.")
}

// This goes by who really wins, so it also covers what follows a tip that's certain.
test "a sibling who has a safe match, and follows tips that have no warning, wins it" {
  set_time_limit(120s)
  (race_count, limit) = each((3, 64), (5, 64), (7, 4))
  odds = Odds(limit)
  var rng = random.new(26), unwarned_wins = 0, warned_losses = 0
  for _ in 0..400 {
    var races: List<List<Move>> = [[]], was_safe = false, was_warned = false
    loop {
      played = replay(:races(race_count, limit), races) else panic("refused")
      position = played.position()
      if played.is_over() {
        has_won = played.leader() == :left
        expect has_won or was_warned or not was_safe
        if was_safe and not was_warned { unwarned_wins += 1 }
        if was_warned and not has_won { warned_losses += 1 }
        break
      }

      if played.has_next_race() {
        races.push([])
        continue
      }

      is_asked = position.actor() == :left and not position.allows(:rest)
      if is_asked {
        was_safe = was_safe or played.lead(:left) > position.cube.stake + race_count - races.size
        was_warned = was_warned or tip(odds, played).ends_with(risk_warning)
      }

      choice = if is_asked {
        Rival.otto.choose(odds, position)
      } else {
        on_a_whim(position, edit rng, concedes_one_in: 5, doubles_one_in: 3)
      }

      races[races.size - 1].push(choice.with_dice(rng.below(6), rng.below(6)))
    }
  }

  expect unwarned_wins > 0 and warned_losses > 0
}
