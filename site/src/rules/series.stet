// A match, which is a fixed number of races. (`match` itself is a keyword.)
import ./position { Move, Position }
import ./race { Race }
import ./side { Side }

pub type RaceCount = Int where 1 <= it <= 7

pub type Series {
  pub readonly race_count: RaceCount,
  pub readonly finished: List<Race>,
  pub readonly current: Race,
}
  claim @finished.size < @race_count
  claim every race in @finished { race.is_over() }
  // The siblings take turns to go first.
  claim every index, race in @finished { race.first == first_in(index) }
  claim @current.first == first_in(@finished.size)

spec fn first_in(index: Int) -> Side {
  if index % 2 == 0 { :left } else { :right }
}

// Returns where these moves lead from the opening, or none if any of them isn't allowed.
pub spec fn reached(first: Side, moves: [Move]) -> Position? {
  last = moves.last() else return Position.opening(first)
  before = try reached(first, moves[..moves.size - 1])
  if before.allows(last) { before.after(last) } else { none }
}

// There aren't too many races, every move is allowed, and only the last race can be unfinished.
pub spec fn is_legal(race_count: Int, races: [List<Move>]) -> Bool {
  races.size <= race_count and every index, moves in races {
    reached(first_in(index), moves) is some(end) and (end.phase == :over or index == races.size - 1)
  }
}

spec fn is_played_from(race: Race, moves: [Move]) -> Bool {
  race.steps.map(step => step.move) == moves and reached(race.first, moves) == race.position
}

pub fn Series.new(race_count: RaceCount) -> Series {
  Series { race_count, finished: [], current: Race(:left) }
}

// Plays out each race's moves in turn. Returns none if any of them breaks a rule.
pub fn replay(race_count: RaceCount, races: [List<Move>]) -> Series? {
  // A legal match is always taken back, with just the moves that were saved.
  claim (result is not none) == is_legal(race_count, races)
  claim if races.is_empty() { result == Series(race_count) }
  claim if result is some(series) and races.last() is some(latest) {
    series.race_count == race_count
      and series.finished.size == races.size - 1
      and is_played_from(series.current, latest)
      and every index, race in series.finished { is_played_from(race, races[index]) }
  }

  var series = Series(race_count)
  for index, moves in races {
    invariant series.race_count == race_count and series.finished.size == max(index - 1, 0)
    invariant every i, race in series.finished { is_played_from(race, races[i]) }
    invariant if index == 0 {
      series.current.steps.is_empty()
    } else {
      is_played_from(series.current, races[index - 1])
    }

    if index > 0 and not series.start_next_race() { return none }
    for at, move in moves {
      invariant is_played_from(series.current, moves[..at])

      proof illegal_stays_illegal(first_in(index), moves, at + 1)
      if not series.current.play(move) { return none }
    }
  }

  series
}

proof fn illegal_stays_illegal(first: Side, moves: [Move], count: Size) {
  require count <= moves.size
  claim if reached(first, moves[..count]) is none { reached(first, moves) is none }

  if count < moves.size { illegal_stays_illegal(first, moves[..moves.size - 1], count) }
}

fn Series.start_next_race(edit self) -> Bool {
  if not @has_next_race() { return false }
  first: Side = if @race_number() % 2 == 0 { :left } else { :right }
  @finished.push(replace(edit @current, Race(first)))
  true
}

pub fn Series.position(self) -> Position { @current.position }
pub fn Series.race_number(self) -> Int { @finished.size + 1 }

pub fn Series.is_over(self) -> Bool {
  claim result == (@decided_races().size == @race_count)

  @current.is_over() and @race_number() == @race_count
}

pub fn Series.has_next_race(self) -> Bool { @current.is_over() and @race_number() < @race_count }

pub fn Series.decided_races(self) -> List<Race> {
  claim result == (@finished + [@current]).filter(race => race.is_over())

  if @current.is_over() { @finished + [@current] } else { @finished }
}

pub fn Series.buttons_won(self, side: Side) -> Int {
  claim result == @finished.sum(race => race.buttons_won(side)) + @current.buttons_won(side)

  @decided_races().sum(race => race.buttons_won(side))
}

// Returns how many buttons this sibling is ahead by, which is negative if they're behind.
pub fn Series.lead(self, side: Side) -> Int { @buttons_won(side) - @buttons_won(side.other()) }

pub fn Series.leader(self) -> Side? {
  // The most buttons wins, and nobody does if they're level.
  claim every side: Side {
    (result == side) == (@buttons_won(side) > @buttons_won(side.other()))
  }

  Side.all.first_where(side => @lead(side) > 0)
}

// Returns true if conceding the pending offer would lose a match that accepting it could still
// save.
pub fn Series.hangs_on_accepting(self) -> Bool {
  position = @position()
  (lead, stake) = (@lead(position.actor()), position.cube.stake)
  position.phase == :offered and @race_number() == @race_count and -2 * stake <= lead < stake
}

// Says the same by how the match would really end: once if the offer is conceded, and once if the
// sibling who has to answer it wins the race for twice the stake.
pub proof fn hangs_by_its_endings(now: Series, conceded: Series, won: Series) {
  spec side = now.position().actor()

  require now.position().phase == :offered
  require conceded.race_count == now.race_count and conceded.finished == now.finished
  require conceded.position() == now.position().after(:concede)
  require won.finished == now.finished and won.position().winner() == side
  require won.position().cube.stake == 2 * now.position().cube.stake

  claim now.hangs_on_accepting()
    == (conceded.is_over() and conceded.leader() == side.other() and won.leader() != side.other())
}
