// Plays matches at random, and reads each whole review back. The proofs stop at the lists that the
// views loop over, so this works out who did what, and in which turn, without those lists.
import random
import test_tabs { BrowserTab, css }
import ../coach/grade { Verdict }
import ../coach/notes
import ../coach/odds { Odds }
import ../coach/playouts { play_out, random_race }
import ../coach/rivals { Rival }
import ../helpers { open_review, store_match }
import ../record { Setup }
import ../rules/dice { Treat }
import ../rules/position { Move }
import ../rules/race { Race }
import ../rules/side { Side }

with test_tabs

const names = ["Juno", "Sam"]

// A seat is 0 on the left and 1 on the right. A column counts both siblings' turns from 0.
data Expected { seat: Int, column: Int, deed: Text, verdict: Verdict, is_answer: Bool }

fn expected_calls(odds: Odds, race: Race) -> List<Expected> {
  found = notes.notes_on(odds, race.steps)
  var expected = List<Expected>(), column = 0, stake = 1
  for i, step in race.steps {
    is_answer = step.move is :accept | :concede
    seat = (Int(race.first) + column + if is_answer { 1 } else { 0 }) % 2
    deed: Text = match step.move {
      :double => "doubled to {2 * stake}"
      :accept => "accepted"
      :concede => "conceded {stake}"
      :roll(_) | :rest => "didn’t double"
    }

    if found[i].doubling is some(given) and given.verdict != :waited {
      expected.push(Expected { seat, column, deed, verdict: given.verdict, is_answer })
    }

    if step.move == :accept { stake *= 2 }
    if step.move is :roll(_) | :rest { column += 1 }
  }

  expected
}

fn expect_cards_and_markers(tab: BrowserTab, expected: [Expected]) {
  timings = expected.filter(call => not call.is_answer)
  expect tab.texts(css(".call strong")) == expected.map(call => "{names[call.seat]} {call.deed}")
  expect tab.texts(css(".call .tag")) == expected.map(call => Text(call.verdict.label))
  expect tab.texts(css(".moment h3")).map(heading => heading.replace(" ", ""))
    == timings.map(call => "{call.column / 2 + 1}{names[call.seat]}’sturn{call.column / 2 + 1}")

  expect tab.texts(css(".marker .pin")) == timings.map(call => "{call.column / 2 + 1}")
  expect tab.texts(css(".marker .tag"))
    == timings.filter(call => call.verdict != :missed).map(call => Text(call.verdict.label))
  for seat, side in ["left", "right"] {
    expect tab.texts(css(".stem.{side} + .marker .pin"))
      == timings.filter(call => call.seat == seat).map(call => "{call.column / 2 + 1}")
  }
}

fn expect_report_card(tab: BrowserTab, side: Side, expected: [Expected], lead: Int) {
  counts = Verdict.all.filter_map(verdict => {
    count = expected.count(call => call.seat == Int(side) and call.verdict == verdict)
    if count > 0 { "{verdict.label} ×{count}" } else { none }
  })

  expect tab.texts(css(".report.{side.name} .tag")) == counts

  // Each of the five lines is rounded to a hundredth.
  figures =
    tab.texts(css(".report.{side.name} dd")).filter_map(text => text.replace("−", "-").to_float())
  expect figures.size == 6 and figures[5] == F64(lead)
  expect (figures[..5].sum() - F64(lead)).abs() <= 0.021
}

const match_count = 16

fn three_random_races(seed: Int) -> List<Race> {
  List.filled_by(3, i => random_race(3 * seed + i, if i == 1 { :right } else { :left }))
}

test "a review shows each call once, for the right sibling and turn" {
  set_time_limit(120s)
  odds = Odds()
  races = three_random_races(each(0..match_count))
  tab = open_review(races.map(race => race.steps.map(step => step.move)))
  for i, race in races {
    tab.click("Race {i + 1}")
    expect_cards_and_markers(tab, expected_calls(odds, race))
  }

  expected = races.flat_map(race => expected_calls(odds, race))
  lead = races.sum(race => race.buttons_won(:left) - race.buttons_won(:right))
  expect_report_card(tab, :left, expected, lead)
  expect_report_card(tab, :right, expected, -lead)
}

test "those matches give each sibling every kind of call" {
  odds = Odds()
  var expected = List<Expected>()
  for seed in 0..match_count {
    for race in three_random_races(seed) { expected.append(expected_calls(odds, race)) }
  }

  for seat in 0..2 {
    expect Set.of(expected.filter(call => call.seat == seat).map(call => call.verdict)).size == 8
  }
}

// Both siblings play as Otto does, but one roll in three is of any treat, and may miss a double.
fn careful_race(odds: Odds, seed: Int, first: Side) -> Race {
  var seeded = random.new(u64(seed))
  play_out(Race(first), edit seeded, (position, edit rng) => {
    if position.can_roll() and rng.below(3) == 0 {
      :roll(Treat.all[rng.below(3)])
    } else {
      Rival.otto.choose(odds, position)
    }
  })
}

// Works out how the coach's last word should end, from the costs in the list of every move.
fn expected_ending(odds: Odds, races: [Race]) -> Text {
  var costs = [0.0, 0.0], mistakes = [0.0, 0.0]
  for note in races.flat_map(race => notes.notes_on(odds, race.steps)) {
    for cost in [note.doubling_cost(), note.treat_cost()] {
      costs[Int(note.actor())] += cost
      if cost > 0.01 * F64(note.position.cube.stake) { mistakes[Int(note.actor())] += cost }
    }
  }

  if (costs[0] - costs[1]).abs() < 0.05 {
    is_earned = mistakes.all(cost => cost <= 0.25 * F64(races.size))
    opening = if is_earned { "You chose equally well" } else { "Your mistakes canceled out" }
    return "{opening}, so the dice did the talking."
  }

  better: Side = if costs[0] < costs[1] { :left } else { :right }
  lead = races.sum(race => race.buttons_won(better) - race.buttons_won(better.other()))
  credit = "{names[Int(better)]} made the better choices"
  if lead > 0 {
    "{credit}, and has the buttons to show for it."
  } else if mistakes[Int(better)] > 0.25 * F64(races.size) {
    "{credit}, but the dice had other ideas."
  } else {
    "{credit}, but the dice had other ideas. Keep choosing like that, and the buttons will come."
  }
}

test "the coach's last word fits what each sibling gave away in the finished races" {
  set_time_limit(120s)
  odds = Odds()
  tab = open_review([[:double, :concede]])
  var endings = Set<Text>()
  for seed in 0..120 {
    races = List.filled_by(1 + seed % 4, i => careful_race(odds, 4 * seed + i, Side.all[i % 2]))

    // The race that's under way doesn't count, and nor does its early double.
    moves = races.map(race => race.steps.map(step => step.move)) + [[Move.double]]
    store_match(tab, moves, setup: Setup { race_count: 7 })
    ending = expected_ending(odds, races)
    expect tab.texts(css(".verdict p"))[0].ends_with(ending)
    endings.add(ending)
  }

  // Each sibling got each of the three endings, and level ones got both of theirs.
  expect endings.size == 8
}
