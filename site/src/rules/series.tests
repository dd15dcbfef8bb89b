import random
import ./dice { Roll, Treat }
import ./moves { apple, conceded, longest_match, through_the_quiet_race, won_for_four }
import ./replay { replay }

test "each race starts afresh, with the other sibling first" {
  for count, first in [Side.left, Side.right, Side.left] {
    series = replay(:races(3, 64), List.filled(count, conceded) + [[]]) else panic("refused")
    expect series.position() == Position.opening(first)
    expect series.race_number() == count + 1 and not series.is_over()
  }
}

test "buttons decide a match, and not races" {
  redoubled: List<Move> = [
    :double, :accept, apple(2, 0), :double, :accept, apple(2, 0), :double, :concede,
  ]
  series = replay(:races(3, 64), [conceded, redoubled, conceded]) else panic("refused")
  expect (series.buttons_won(:left), series.buttons_won(:right)) == (2, 4)
  expect series.is_over() and series.leader() == :right and series.lead(:left) == -2
}

test "a match can be level" {
  series = replay(:races(2, 64), [conceded, conceded]) else panic("refused")
  expect series.is_over() and series.leader() is none
}

fn to_target(target: Target, races: List<List<Move>>) -> Series {
  replay(:first_to(target), races) else panic("refused")
}

fn doublers(series: Series) -> List<Side> {
  Side.all.filter(side => series.position().may_double(side))
}

test "nobody may double in the quiet race, and afterward only a sibling who needs more than the stake" {
  races = through_the_quiet_race()
  expect doublers(to_target(3, races[..1] + [[]])) == [:left, :right]
  expect doublers(to_target(3, races[..2] + [[]])) == []
  expect doublers(to_target(3, races + [[]])) == [:right]
  level = to_target(3, races + [conceded, []])
  expect doublers(level) == [] and level.position().score?.is_quiet == false
}

test "a match to a target ends once it's reached or passed" {
  series = to_target(3, [won_for_four])
  expect series.is_over() and not series.has_next_race() and series.lead(:left) == 4
  expect to_target(5, [won_for_four]).has_next_race()
}

test "the longest match has one quiet race" {
  series = to_target(7, longest_match())
  expect series.is_over() and (series.buttons_won(:left), series.buttons_won(:right)) == (7, 6)
  expect series.decided_races().map(race => race.position.score?.is_quiet == true)
    == List.filled_by(13, i => i + 1 == 12)
}

// This keeps the score, the cube and the quiet race in plain variables, as README.md words them.
test "random matches to a target follow a plain model" {
  target: Target = each(3, 5, 7)
  var rng = random.new(14)
  for _ in 0..200 {
    var series = Series(:first_to(target)), won = [0, 0], is_quiet = false, was_one_short = false
    loop {
      var stake = 1, holder: Side? = none
      while not series.current.is_over() {
        position = series.position()
        mover = position.turn
        may_double =
          not is_quiet and (holder else mover) == mover and won[Int(mover)] + stake < target
        expect position.allows(:double) == (position.can_roll() and may_double)
        if rng.below(4) == 0 and series.play(:double) {
          is_accepted = rng.below(3) > 0
          expect series.play(if is_accepted { :accept } else { :concede })
          if is_accepted { (stake, holder) = (2 * stake, mover.other()) }
        } else if not series.play(:rest) {
          treat = Treat.all[rng.below(3)]
          expect series.play(:roll(Roll {
            treat,
            progress_face: rng.below(6),
            soreness_face: rng.below(6),
          }))
        }
      }

      won[Int(series.position().turn)] += stake
      expect series.is_over() == won.any(buttons => buttons >= target)
      if not series.start_next_race() { break }
      is_quiet = won.has(target - 1) and not was_one_short
      was_one_short = was_one_short or is_quiet
    }

    expect series.is_over() and series.leader() is not none and not series.current.was_conceded()
  }
}
