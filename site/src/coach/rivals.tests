import random
import ../rules/cube { Limit }
import ../rules/race { Race }
import ../rules/tooth
import ./grade { Verdict }
import ./notes { Note }
import ./playouts { play_out, play_to_target }
import ./positions { hanging }

// The rival plays both sides of 200 races.
fn notes_on_races(rival: Rival, limit: Limit = 64) -> List<Note> {
  odds = Odds(limit)
  var rng = random.new(7), races = List<Race>()
  for _ in 0..200 {
    races.push(play_alone(rival, odds, Race(:left, limit: limit), edit rng))
  }

  races.flat_map(race => notes.notes_on(odds, race.steps))
}

// The rival plays both sides of 30 matches to 5.
fn notes_on_matches(rival: Rival) -> List<Note> {
  odds = Odds().with_target(5)
  var rng = random.new(7), races = List<Race>()
  for _ in 0..30 {
    races += play_to_target(
      5,
      (_, score) => play_alone(rival, odds, Race(score.first, score: score), edit rng),
    )
  }

  races.flat_map(race => notes.notes_on(odds, race.steps))
}

fn play_alone(rival: Rival, odds: Odds, opening: Race, edit rng: random.Rng) -> Race {
  play_out(opening, edit rng, (position, edit _) => rival.choose(odds, position))
}

fn count(found: [Note], verdict: Verdict) -> Int {
  found.count(note => note.doubling?.verdict == verdict)
}

test "Otto never gives anything away" {
  found = notes_on_races(:otto)
  expect found.all(note => (note.doubling?.cost else 0) == 0 and (note.treat?.cost else 0) == 0)
  expect count(found, :late) == 0
    and count(found, :good_accept) > 50
    and count(found, :good_concede) > 50
}

test "each treat is the best one on a good share of turns" {
  rolls = notes_on_races(:otto).filter(note => note.choice is :roll(_))
  for treat in Treat.all {
    expect rolls.count(note => note.choice == :roll(treat)) > rolls.size / 10
  }
}

test "Pip doubles early and accepts too much" {
  found = notes_on_races(:pip)
  expect count(found, :early) > 50 and count(found, :bad_accept) > 20
}

test "Mabel doubles late, concedes too much, and never needs the ice pack" {
  found = notes_on_races(:mabel)
  expect count(found, :late) > 50
  expect found.all(note => note.choice != :rest)
  twenty = tooth.Tooth { looseness: 20 }
  expect Rival.mabel.choose(Odds(), Position(twenty, hanging, :left).after(:double)) == :concede
}

test "Mabel accepts an even race, and even Pip concedes a lost one" {
  odds = Odds()
  expect Rival.mabel.choose(odds, Position.opening(:left).after(:double)) == :accept
  expect Rival.pip.choose(odds, Position(hanging, hanging, :left).after(:double)) == :concede
}

test "Otto gives nothing away under a limit either" {
  set_time_limit(120s)
  found = notes_on_races(:otto, limit: each(4, 10))
  expect found.all(note => (note.doubling?.cost else 0) == 0 and (note.treat?.cost else 0) == 0)
}

test "Pip and Mabel double and answer at their usual chances, within the limit" {
  set_time_limit(120s)
  (rival, doubles_at, accepts_at) = each((Rival.pip, 0.56, 0.08), (Rival.mabel, 0.88, 0.38))
  odds = Odds()
  for note in notes_on_races(rival, limit: 4) {
    (position, side) = (note.position, note.actor())
    chance = odds.chance(position, side)
    if position.phase == :offered {
      expect (note.choice == :accept) == (chance >= accepts_at)
    } else {
      may_double = position.cube.stake < 4 and position.cube.owner != side.other()
      expect (note.choice == :double)
        == (may_double and position.can_roll() and chance >= doubles_at)
    }
  }
}

test "Otto gives nothing away in a match to a target either" {
  set_time_limit(120s)
  found = notes_on_matches(:otto)
  expect found.all(note => (note.doubling?.cost else 0) == 0 and (note.treat?.cost else 0) == 0)
  expect count(found, :good_accept) > 10 and count(found, :good_concede) > 10
}

test "Pip and Mabel choose as they would for buttons, wherever the score lets them" {
  set_time_limit(120s)
  rival = each(Rival.pip, Rival.mabel)
  odds = Odds()
  for note in notes_on_matches(rival) {
    position = note.position
    habit = rival.choose(odds, position.for_buttons())
    if habit == :double and not position.allows(:double) {
      expect note.choice == :roll(rival.pick_treat(odds, position.for_buttons()))
    } else {
      expect note.choice == habit
    }
  }
}
