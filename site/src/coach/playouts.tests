// Plays whole races and matches for the tests, with dice that a seed repeats.
import random
import ../rules/dice { Treat }
import ../rules/position { Position }
import ../rules/race { Race }
import ../rules/score { Score, Target }
import ../rules/side { Side }
import ./notes { Choice }

// `choose` decides for both siblings, and every move has to be allowed.
pub fn play_out(
  take opening: Race,
  edit rng: random.Rng,
  choose: fn(Position, edit random.Rng) -> Choice,
) -> Race {
  var race = opening
  while not race.is_over() {
    choice = choose(race.position, edit rng)
    expect race.play(choice.with_dice(rng.below(6), rng.below(6)))
  }

  race
}

// `play` gets each race's index and its score, and plays that race.
pub fn play_to_target(target: Target, play: fn(Int, Score) -> Race) -> List<Race> {
  var races = List<Race>(), next: Score? = Score(target)
  while next is some(score) {
    race = play(races.size, score)
    next = score.after(race.position.turn, race.position.cube.stake)
    races.push(race)
  }

  races
}

// Picks any treat. It concedes one offer in `concedes_one_in`, and doubles likewise.
pub fn on_a_whim(
  position: Position,
  edit rng: random.Rng,
  concedes_one_in: Int = 4,
  doubles_one_in: Int = 5,
) -> Choice {
  if position.phase == :offered {
    return if rng.below(concedes_one_in) == 0 { :concede } else { :accept }
  }

  if position.allows(:rest) { return :rest }
  if position.allows(:double) and rng.below(doubles_one_in) == 0 { return :double }
  :roll(Treat.all[rng.below(3)])
}

// Doubles are rare enough that some are missed, and most are accepted so that some are redoubled.
pub fn random_race(seed: Int, first: Side, score: Score? = none) -> Race {
  var seeded = random.new(u64(seed))
  play_out(
    Race(first, score: score),
    edit seeded,
    (position, edit rng) => on_a_whim(position, edit rng),
  )
}
