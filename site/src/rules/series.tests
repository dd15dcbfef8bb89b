import random
import ./dice { Roll, Treat }
import ./moves {
  apple, conceded, conceded_race, longest_match, through_the_quiet_race, won_for_four,
}

test "each race starts afresh, with the other sibling first" {
  for count, first in [Side.left, Side.right, Side.left] {
    series = replay(:races(3, 64), List.filled(count, conceded) + [[]]) else panic("refused")
    expect series.position() == Position.opening(first)
    expect series.race_number() == count + 1 and not series.is_over()
  }
}

test "buttons decide a match, and not races" {
  redoubled: List<Move> = [
    :double, :accept, apple(2, 0), :double, :accept, apple(2, 0), :double, :concede,
  ]
  series = replay(:races(3, 64), [conceded, redoubled, conceded]) else panic("refused")
  expect (series.buttons_won(:left), series.buttons_won(:right)) == (2, 4)
  expect series.is_over() and series.leader() == :right and series.lead(:left) == -2
}

test "a match can be level" {
  series = replay(:races(2, 64), [conceded, conceded]) else panic("refused")
  expect series.is_over() and series.leader() is none
}

test "a record that breaks a rule is refused" {
  expect replay(:races(1, 64), [conceded, []]) is none
  expect replay(:races(3, 64), [[apple(2, 0)], []]) is none
  expect replay(:races(3, 64), [[:double, :accept, :double]]) is none
}

test "a record with an offer over its limit is refused, in whichever race" {
  earlier = List.filled(each(0, 1, 2), conceded)
  to_eight = conceded_race(Side.all[earlier.size % 2], :left, doublings: 2)
  races = earlier + [to_eight[..to_eight.size - 1].list()]
  expect replay(:races(3, 8), races)?.position().phase == :offered
  expect replay(:races(3, 7), races) is none and replay(:races(3, 4), races) is none
}

fn to_target(target: Target, races: List<List<Move>>) -> Series {
  replay(:first_to(target), races) else panic("refused")
}

fn doublers(series: Series) -> List<Side> {
  Side.all.filter(side => series.position().may_double(side))
}

test "nobody may double in the quiet race, and afterward only a sibling who needs more than the stake" {
  races = through_the_quiet_race()
  expect doublers(to_target(3, races[..1] + [[]])) == [:left, :right]
  expect doublers(to_target(3, races[..2] + [[]])) == []
  expect doublers(to_target(3, races + [[]])) == [:right]
  level = to_target(3, races + [conceded, []])
  expect doublers(level) == [] and level.position().score?.is_quiet == false
}

test "a match to a target ends once it's reached or passed" {
  series = to_target(3, [won_for_four])
  expect series.is_over() and not series.has_next_race() and series.lead(:left) == 4
  expect to_target(5, [won_for_four]).has_next_race()
  expect replay(:first_to(3), [won_for_four, []]) is none
}

test "the longest match has one quiet race, and can't have a double in it or a race after it" {
  races = longest_match()
  series = to_target(7, races)
  expect series.is_over() and (series.buttons_won(:left), series.buttons_won(:right)) == (7, 6)
  expect series.decided_races().map(race => race.position.score?.is_quiet == true)
    == List.filled_by(13, i => i + 1 == 12)
  expect replay(:first_to(7), races[..11] + [[Move.double, Move.accept] + races[11]]) is none
  expect replay(:first_to(7), races + [[]]) is none
}

// This keeps the score, the cube and the quiet race in plain variables, as README.md words them.
test "random matches to a target follow a plain model" {
  target: Target = each(3, 5, 7)
  var rng = random.new(14)
  for _ in 0..200 {
    var series = Series(:first_to(target)), won = [0, 0], is_quiet = false, was_one_short = false
    loop {
      var stake = 1, holder: Side? = none
      while not series.current.is_over() {
        position = series.position()
        mover = position.turn
        may_double =
          not is_quiet and (holder else mover) == mover and won[Int(mover)] + stake < target
        expect position.allows(:double) == (position.can_roll() and may_double)
        if rng.below(4) == 0 and series.current.play(:double) {
          is_accepted = rng.below(3) > 0
          expect series.current.play(if is_accepted { :accept } else { :concede })
          if is_accepted { (stake, holder) = (2 * stake, mover.other()) }
        } else if not series.current.play(:rest) {
          treat = Treat.all[rng.below(3)]
          expect series.current.play(:roll(Roll {
            treat,
            progress_face: rng.below(6),
            soreness_face: rng.below(6),
          }))
        }
      }

      won[Int(series.position().turn)] += stake
      expect series.is_over() == won.any(buttons => buttons >= target)
      if not series.start_next_race() { break }
      is_quiet = won.has(target - 1) and not was_one_short
      was_one_short = was_one_short or is_quiet
    }

    expect series.is_over() and series.leader() is not none and not series.current.was_conceded()
  }
}
