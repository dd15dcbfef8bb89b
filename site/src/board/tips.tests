// The tip that the coach gives when she's asked.
import random
import test_tabs { css, wait }
import ../coach/playouts { on_a_whim }
import ../coach/positions { to_last_roll }
import ../helpers {
  ask_the_coach, one_race, open_match, press, store_match, to_five, to_seven, to_three,
}
import ../record { Setup }
import ../rules/moves {
  apple, best, conceded_race, redouble, slow, through_the_quiet_race, toffee, wiggle,
}
import ../rules/position { Move }
import ../rules/replay { replay }

with test_tabs

test "the coach gives one tip each time she's asked" {
  tab = open_match([to_last_roll])
  expect ask_the_coach(tab) == "Your chance is 67%. I’d double now."
  tab.click("Double to 2")
  wait(1s)
  expect ask_the_coach(tab) == "Your chance is 33%. I’d accept."
  tab.click("Accept, and play for 2")
  expect ask_the_coach(tab) == "Your chance is 67%. I’d just go for the sticky toffee."
}

test "the odds stay hidden until they're switched on, and then stay on" {
  tab = open_match([to_last_roll])
  expect tab.count(css(".chances")) == 0
  tab.click("Show the odds")
  tab.reload()
  expect tab.texts(css(".chances strong")) == ["Juno 67%", "Sam 33%"]
}

test "the coach says to double a huge lead, even one that could wait a turn" {
  tab = open_match([[toffee(8, 1), toffee(7, 2), toffee(8, 2), toffee(7, 3)]])
  expect ask_the_coach(tab) == "Your chance is 94%. I’d double now."
  tab.click("Double to 2")
  expect ask_the_coach(tab) == "Your chance is 6%. I’d concede."
}

test "the coach keeps her verdicts to herself until the race is over" {
  tab = open_match([to_last_roll])
  tab.click("Double to 2")
  wait(1s)
  expect tab.count(css(".first-word")) == 0
  tab.click("Concede 1")
  expect tab.texts(css(".first-word > span"))
    == ["Juno doubled to 2: Just right", "Sam conceded 1: Should have accepted"]
}

test "the coach's first word is on the last offer, if there was one" {
  tab = open_match([
    [Move.double, Move.accept]
      + to_last_roll[..5]
      + [Move.double, Move.accept, toffee(1, 0), toffee(8, 0)],
  ])
  expect tab.texts(css(".first-word > span")).map(text => Text(text.cut(':').0))
    == ["Sam doubled to 4", "Juno accepted"]
  tab.close()

  quiet = open_match([to_last_roll + [toffee(8, 0)]])
  expect quiet.texts(css(".first-word"))
    == ["Nobody doubled. My review says whether anyone should have."]
}

test "the coach doesn't advise a double that she'd call early" {
  tab = open_match([[]])
  expect ask_the_coach(tab).starts_with("Your chance is 51%. I’d just go for the")
}

test "the coach doesn't advise a double that's a shade worse than waiting" {
  tab = open_match([[toffee(6, 1), apple(4, 2)]])
  tip = ask_the_coach(tab)
  tab.click("Double to 2")
  wait(1s)
  tab.click("Concede 1")
  wait(1s)
  tab.click("Coach’s review")

  // It's too close to call early, so the report card counts it as a close call.
  expect tab.texts(css(".call:nth-child(2) dd")) == ["+0.55", "+0.56"]
  expect tab.texts(css(".report.left .tag")) == ["Just right ×1"]
  expect tab.texts(css(".report.left dd"))[3] == "−0.01"
  expect tip == "Your chance is 68%. I’d just go for the gentle wiggle."
  expect tab.attribute(css(".strip.left :last-child"), "aria-label")
    == "Turn 2: Wait, but it’s close"
}

const strong_double: List<Move> = [toffee(8, 0), wiggle(1, 0), :double]
const plain_tip = "Your chance is 15%. I’d concede."
const warning_tip = "Your chance is 15%. I’d concede. That saves buttons, but loses the match."

test "the coach warns that conceding loses a one-race match, and still calls it right" {
  tab = open_match([strong_double], setup: one_race)
  expect ask_the_coach(tab) == warning_tip
  tab.click("Concede 1")
  expect tab.texts(css(".first-word > span"))[1] == "Sam conceded 1: Right to concede"
}

test "the coach warns in the last race if accepting could still draw or win the match" {
  juno_first = conceded_race(:left, :left)

  // Juno leads by 2, and then the score is level.
  expect ask_the_coach(open_match([juno_first, conceded_race(:right, :left), strong_double]))
    == warning_tip
  expect ask_the_coach(open_match([juno_first, conceded_race(:right, :right), strong_double]))
    == warning_tip
}

test "the coach doesn't warn if the match is lost anyway, or if conceding doesn't lose it" {
  juno_first = conceded_race(:left, :left)

  // Juno leads by 3, then Sam leads by 1, and then it's the first race of three.
  expect ask_the_coach(open_match([
    juno_first,
    conceded_race(:right, :left, doublings: 1),
    strong_double,
  ])) == plain_tip
  expect ask_the_coach(open_match([
    juno_first,
    conceded_race(:right, :right, doublings: 1),
    strong_double,
  ])) == plain_tip
  expect ask_the_coach(open_match([strong_double])) == plain_tip
}

test "the coach's warning goes by the stake, and only follows a tip to concede" {
  strong_redouble: List<Move> = [
    :double, :accept, wiggle(1, 0), toffee(8, 0), wiggle(1, 0), toffee(8, 0), wiggle(1, 0), :double,
  ]

  // Juno trails by 4, which winning Sam's redouble would just make up.
  races = [conceded_race(:left, :right, doublings: 1), conceded_race(:right, :right, doublings: 1)]
  expect ask_the_coach(open_match(races + [strong_redouble]))
    .ends_with("I’d concede. That saves buttons, but loses the match.")
  expect ask_the_coach(open_match([to_last_roll + [Move.double]], setup: one_race))
    == "Your chance is 33%. I’d accept."
}

const risk_warning = " That’s best for buttons, but risks a match that’s already yours."

// Returns the first two races of a match, after which Juno leads by 1 to 5 buttons.
fn leading_by(lead: Int) -> List<List<Move>> {
  (doublings, second) = match lead {
    1 => (1, conceded_race(:right, :right))
    2 => (0, conceded_race(:right, :left))
    3 => (1, conceded_race(:right, :left))
    4 => (1, conceded_race(:right, :left, doublings: 1))
    5 => (2, conceded_race(:right, :left))
    else => panic("no such lead")
  }

  [conceded_race(:left, :left, doublings: doublings), second]
}

const good_start: List<Move> = [toffee(6, 0), wiggle(1, 0)]
const redoubled: List<Move> = good_start + [Move.double, Move.accept, apple(2, 0), Move.double]

test "the coach warns if accepting risks a match that's already won, and still calls it right" {
  (lead, warning) = each((2, ""), (3, risk_warning), (4, risk_warning), (5, ""))
  tab = open_match(leading_by(lead) + [redoubled])
  expect ask_the_coach(tab) == "Your chance is 75%. I’d accept.{warning}"
  tab.close()

  pulled_by_sam = [toffee(8, 0), toffee(1, 0), toffee(8, 0), toffee(1, 0), toffee(8, 0)]
  ended = open_match(leading_by(lead) + [redoubled + [Move.accept] + pulled_by_sam])
  expect ended.texts(css(".first-word > span"))[1] == "Juno accepted: Right to accept"
}

test "the coach warns if doubling risks a match that's already won, counting the races to come" {
  (race_count, risky_lead) = each((3, 2), (5, 4))
  for lead in risky_lead - 1..=risky_lead + 1 {
    warning: Str = if lead == risky_lead { risk_warning } else { "" }
    expect ask_the_coach(open_match(leading_by(lead) + [good_start], setup: Setup { race_count }))
      == "Your chance is 76%. I’d double now.{warning}"
  }
}

test "the coach warns in an earlier race too, if the races to come can't undo the lead" {
  (race_count, warning) = each((3, risk_warning), (5, ""))
  tab = open_match([conceded_race(:left, :right, doublings: 2), redoubled], setup: Setup {
    race_count,
  })

  expect tab.is_visible("Will Sam accept?")
  expect ask_the_coach(tab) == "Your chance is 75%. I’d accept.{warning}"
}

test "the coach warns of a risk if the race is only nearly certain" {
  tab = open_match(leading_by(2) + [[best, slow, best, slow]])
  tab.click("Show the odds")
  expect tab.texts(css(".chances strong")) == ["Juno >99%", "Sam <1%"]
  expect ask_the_coach(tab) == "Your chance is >99%. I’d double now.{risk_warning}"
}

test "the coach doesn't warn of a risk if the race is certain" {
  certain = [toffee(8, 0), slow, toffee(8, 0), slow, toffee(7, 0), slow]
  expect ask_the_coach(open_match(leading_by(2) + [certain]))
    == "Your chance is 100%. I’d double now."
}

test "the coach doesn't warn of a risk in a match to a target" {
  set_time_limit(120s)
  expect ask_the_coach(open_match(leading_by(2) + [[toffee(8, 0), wiggle(1, 0)]], setup: to_five))
    .ends_with("in the match. I’d double now.")
}

// This goes by who really wins, so it also covers what follows a tip that's certain.
test "a sibling who has a safe match, and follows tips that have no warning, wins it" {
  set_time_limit(120s)
  (race_count, limit) = each((3, 64), (5, 64), (7, 4))
  odds = Odds(limit)
  var rng = random.new(26), unwarned_wins = 0, warned_losses = 0
  for _ in 0..400 {
    var races: List<List<Move>> = [[]], was_safe = false, was_warned = false
    loop {
      played = replay(:races(race_count, limit), races) else panic("refused")
      position = played.position()
      if played.is_over() {
        has_won = played.leader() == :left
        expect has_won or was_warned or not was_safe
        if was_safe and not was_warned { unwarned_wins += 1 }
        if was_warned and not has_won { warned_losses += 1 }
        break
      }

      if played.has_next_race() {
        races.push([])
        continue
      }

      is_asked = position.actor() == :left and not position.allows(:rest)
      if is_asked {
        was_safe = was_safe or played.lead(:left) > position.cube.stake + race_count - races.size
        was_warned = was_warned or tip(odds, played).ends_with(risk_warning)
      }

      choice = if is_asked {
        Rival.otto.choose(odds, position)
      } else {
        on_a_whim(position, edit rng, concedes_one_in: 5, doubles_one_in: 3)
      }

      races[races.size - 1].push(choice.with_dice(rng.below(6), rng.below(6)))
    }
  }

  expect unwarned_wins > 0 and warned_losses > 0
}

// The owner worked out the figures and the advice in this test and the next two separately.
test "the tip on a redouble goes by the limit" {
  tab = open_match([redouble], setup: Setup { limit: 4 })
  expect ask_the_coach(tab) == "Your chance is 24%. I’d concede."

  store_match(tab, [redouble], setup: Setup { limit: 8 })
  expect ask_the_coach(tab) == "Your chance is 24%. I’d accept."
}

test "in a match to a target, the tip and the odds give the chance in the race and in the match" {
  set_time_limit(120s)
  tab = open_match([[best, slow, :double]], setup: to_seven)
  expect ask_the_coach(tab) == "Your chance is 15% in this race, and 43% in the match. I’d concede."
  tab.click("Show the odds")
  expect tab.texts(css(".chances strong"))
    == ["Juno 85% in this race, and 57% in the match", "Sam 15% in this race, and 43% in the match"]
}

test "after the quiet race, the tip is for the trailer to double at once, and the leader to concede" {
  tab = open_match(through_the_quiet_race() + [[]], setup: to_three)
  expect ask_the_coach(tab)
    == "Your chance is 51% in this race, and 49% in the match. I’d double now."
  press(tab, "d")
  expect ask_the_coach(tab) == "Your chance is 49% in this race, and 51% in the match. I’d concede."
}

test "a sure loss of the match is 0%, with no minus sign" {
  moves: List<Move> = [slow, :double, :accept, best, slow, best, slow, toffee(6, 0), :double]
  tab = open_match([moves], setup: to_three)
  tab.click("Show the odds")
  expect tab.texts(css(".chances strong"))
    == ["Juno 0% in this race, and 0% in the match", "Sam 100% in this race, and 100% in the match"]
}
