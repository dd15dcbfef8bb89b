// A match, which is a fixed number of races. (`match` itself is a keyword.)
import ./position { Move, Position }
import ./race { Race }
import ./side { Side }

pub type RaceCount = Int where 1 <= it <= 7

pub type Series {
  pub readonly race_count: RaceCount,
  pub readonly finished: List<Race>,
  pub readonly current: Race,
}
  claim @finished.size < @race_count
  claim every race in @finished { race.is_over() }

pub fn Series.new(race_count: RaceCount) -> Series {
  Series { race_count, finished: [], current: Race(:left) }
}

// Plays out each race's moves in turn. Returns none if any of them breaks a rule.
pub fn replay(race_count: RaceCount, races: [List<Move>]) -> Series? {
  var series = Series(race_count)
  for index, moves in races {
    if index > 0 and not series.start_next_race() { return none }
    for move in moves {
      if not series.current.play(move) { return none }
    }
  }

  series
}

// The siblings take turns to go first.
fn Series.start_next_race(edit self) -> Bool {
  if not @has_next_race() { return false }
  first: Side = if @race_number() % 2 == 0 { :left } else { :right }
  @finished.push(replace(edit @current, Race(first)))
  true
}

pub fn Series.position(self) -> Position { @current.position }
pub fn Series.race_number(self) -> Int { @finished.size + 1 }
pub fn Series.is_over(self) -> Bool { @current.is_over() and @race_number() == @race_count }
pub fn Series.has_next_race(self) -> Bool { @current.is_over() and @race_number() < @race_count }

pub fn Series.decided_races(self) -> List<Race> {
  if @current.is_over() { @finished + [@current] } else { @finished }
}

pub fn Series.buttons_won(self, side: Side) -> Int {
  @decided_races().sum(race => race.buttons_won(side))
}

// Returns how many buttons this sibling is ahead by, which is negative if they're behind.
pub fn Series.lead(self, side: Side) -> Int { @buttons_won(side) - @buttons_won(side.other()) }

pub fn Series.leader(self) -> Side? { Side.all.first_where(side => @lead(side) > 0) }
