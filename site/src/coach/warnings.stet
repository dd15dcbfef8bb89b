// In a match of so many races the coach plays for buttons, which can cost the match. She has two
// warnings for that. Each has a rule, and a lemma that checks it by how the match would really end.
import ../rules/race { Race }
import ../rules/series { Series, won_in }
import ../rules/side { Side }
import ./notes { Choice }
import ./odds { Odds }
import ./units { is_certain }

pub table Warning | sentence: Str {
  loses_the_match | "That saves buttons, but loses the match."
  risks_the_match | "That’s best for buttons, but risks a match that’s already yours."
}

// Returns the warning that goes with a tip to make this choice now.
pub fn warning_on(odds: Odds, played: Series, choice: Choice) -> Warning? {
  match choice {
    :concede if conceding_loses_the_match(played) => :loses_the_match
    :double | :accept if doubling_risks_the_match(odds, played) => :risks_the_match
    else => none
  }
}

// Returns true if conceding the pending offer would lose a match that accepting it could still
// save.
pub fn conceding_loses_the_match(played: Series) -> Bool {
  position = played.position()
  (lead, stake) = (played.lead(position.actor()), position.cube.stake)
  is_last_race = played.length is :races(count, _) and played.race_number() == count
  position.phase == :offered and is_last_race and -2 * stake <= lead < stake
}

// Says the same by how the match would really end: once if the offer is conceded, and once if the
// sibling who has to answer it wins the race for twice the stake.
pub proof fn lost_by_its_endings(now: Series, conceded: Series, won: Series) {
  spec side = now.position().actor()

  require now.position().phase == :offered
  require conceded.length == now.length and conceded.finished == now.finished
  require conceded.position() == now.position().after(:concede)
  require won.finished == now.finished and won.position().winner() == side
  require won.position().cube.stake == 2 * now.position().cube.stake

  claim conceding_loses_the_match(now)
    == (conceded.is_over() and conceded.leader() == side.other() and won.leader() != side.other())

  prove conceded.lead(side) == now.lead(side) - now.position().cube.stake
  prove won.lead(side) == now.lead(side) + 2 * now.position().cube.stake
  prove conceded.is_over() == (now.length is :races(count, _) and now.race_number() == count)
}

// Returns true if the match is safe for whoever is to choose, but wouldn't be at twice the stake.
// There's no risk in a race that they're certain to win.
fn doubling_risks_the_match(odds: Odds, played: Series) -> Bool {
  position = played.position()
  (side, stake) = (position.actor(), position.cube.stake)
  is_safe_for(played, side, stake)
    and not is_safe_for(played, side, 2 * stake)
    and not is_certain(odds.chance(position, side))
}

// Returns true if this sibling can lose the present race for this stake, and each later race for
// one button, and still win the match. It's never true in a match to a target.
pub fn is_safe_for(played: Series, side: Side, stake: Int) -> Bool {
  played.length is :races(count, _) and played.lead(side) > stake + count - played.race_number()
}

// Says the same by how the match would really end, for a sibling who never doubles and always
// concedes. No stake rises without them, so at worst they lose each race at the stake that it has.
pub proof fn safe_by_its_endings(now: Series, end: Series, side: Side) {
  spec races = end.finished + [end.current]
  spec at = now.finished.size

  require now.length is :races(_, _) and not now.current.is_over()
  require end.length == now.length and end.is_over()
  require at < races.size and races[..at] == now.finished
  require every i in at + 1..races.size { races[i].position.cube.stake == 1 }

  spec is_safe = is_safe_for(now, side, races[at].position.cube.stake)
  claim if is_safe { end.leader() == side }
  claim if every i in at..races.size { races[i].position.winner() == side.other() } {
    is_safe == (end.leader() == side)
  }

  lose_a_button_each(races, at + 1, side)
  prove end.lead(side) == lead_in(races, side)
  prove lead_in(races[..at + 1], side)
    == now.lead(side) + races[at].buttons_won(side) - races[at].buttons_won(side.other())
}

spec fn lead_in(races: [Race], side: Side) -> Int {
  won_in(races, side) - won_in(races, side.other())
}

proof fn lose_a_button_each(races: [Race], from: Size, side: Side) {
  require from <= races.size and every i in from..races.size { races[i].position.cube.stake == 1 }

  spec worst = lead_in(races[..from], side) - (races.size - from)
  claim lead_in(races, side) >= worst
  claim if every i in from..races.size { races[i].position.winner() == side.other() } {
    lead_in(races, side) == worst
  }

  if from < races.size { lose_a_button_each(races[..races.size - 1], from, side) }
}
