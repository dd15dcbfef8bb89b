// A match, which is a fixed number of races or goes on to a target. (`match` itself is a keyword.)
import ./cube { Limit, max_stake }
import ./position { Move, Position }
import ./race { Race }
import ./score { Score, Target }
import ./side { Side }

pub type RaceCount = Int where 1 <= it <= 7

// Only a match of so many races has a stake limit to agree on.
pub type Length = races(RaceCount, Limit) | first_to(Target)

pub type Series {
  pub readonly length: Length,
  pub readonly finished: List<Race>,
  pub readonly current: Race,
}
  claim if @length is :races(count, _) { @finished.size < count }
  claim every race in @finished { race.is_over() }
  // The siblings take turns to go first.
  claim every index, race in @finished { race.first == first_in(index) }
  claim @current.first == first_in(@finished.size)
  // Each race is played at the score that the ones before it left.
  claim every index, race in @finished {
    is_score_after(race.position.score, @length, @finished[..index])
  }
  claim is_score_after(@current.position.score, @length, @finished)
  // Every race is played under the match's limit.
  claim every race in @finished { race.position.cube.limit == @length.limit() }
  claim @current.position.cube.limit == @length.limit()

pub spec fn first_in(index: Int) -> Side {
  if index % 2 == 0 { :left } else { :right }
}

pub spec fn won_in(races: [Race], side: Side) -> Int { races.sum(race => race.buttons_won(side)) }

spec fn is_anyone_one_short(target: Int, races: [Race]) -> Bool {
  won_in(races, :left) == target - 1 or won_in(races, :right) == target - 1
}

// A need is at least one button, so no race follows the one that takes a sibling to the target. The
// quiet race is the one after the first time that anyone is exactly one button short.
spec fn is_score_after(given: Score?, length: Length, earlier: [Race]) -> Bool {
  :first_to(target) = length else return given is none
  given is some(score)
    and score.left_needs == target - won_in(earlier, :left)
    and score.right_needs == target - won_in(earlier, :right)
    and score.first == first_in(earlier.size)
    and score.is_quiet
      == (is_anyone_one_short(target, earlier)
        and every count in 0..earlier.size { not is_anyone_one_short(target, earlier[..count]) })
}

pub fn Length.target(self) -> Target? {
  if self is :first_to(target) { target } else { none }
}

pub fn Length.opening_score(self) -> Score? { Score(try @target()) }

pub fn Length.limit(self) -> Limit {
  if self is :races(_, limit) { limit } else { max_stake }
}

pub fn Series.new(length: Length) -> Series {
  Series {
    length,
    finished: [],
    current: Race(:left, score: length.opening_score(), limit: length.limit()),
  }
}

// This and `start_next_race` return false, and change nothing, if the step isn't allowed now.
pub fn Series.play(edit self, move: Move) -> Bool { @current.play(move) }

pub fn Series.start_next_race(edit self) -> Bool {
  if not @has_next_race() { return false }
  proof if @length is :first_to(target) { one_short_stays(target, @finished) }
  first: Side = if @race_number() % 2 == 0 { :left } else { :right }
  @finished.push(replace(edit @current, Race(first, score: @next_score(), limit: @length.limit())))
  true
}

// Nobody ever loses buttons, so a sibling who was once one short still is until the match ends.
proof fn one_short_stays(target: Int, races: [Race]) {
  require won_in(races, :left) < target and won_in(races, :right) < target
  claim every count in 0..=races.size {
    if is_anyone_one_short(target, races[..count]) { is_anyone_one_short(target, races) }
  }

  if not races.is_empty() { one_short_stays(target, races[..races.size - 1]) }
}

// Returns the score that the current race leaves if it's won as it stands, unless that ends the
// match.
pub fn Series.next_score(self) -> Score? {
  position = @position()
  (try position.score).after(position.turn, position.cube.stake)
}

pub fn Series.position(self) -> Position { @current.position }
pub fn Series.race_number(self) -> Int { @finished.size + 1 }

pub fn Series.is_over(self) -> Bool {
  claim result == match @length {
    :races(count, _) => @decided_races().size == count
    :first_to(target) => @buttons_won(:left) >= target or @buttons_won(:right) >= target
  }

  @current.is_over() and match @length {
    :races(count, _) => @race_number() == count
    :first_to(_) => @next_score() is none
  }
}

pub fn Series.has_next_race(self) -> Bool { @current.is_over() and not @is_over() }

pub fn Series.decided_races(self) -> List<Race> {
  claim result == (@finished + [@current]).filter(race => race.is_over())

  if @current.is_over() { @finished + [@current] } else { @finished }
}

pub fn Series.buttons_won(self, side: Side) -> Int {
  claim result == @finished.sum(race => race.buttons_won(side)) + @current.buttons_won(side)

  @decided_races().sum(race => race.buttons_won(side))
}

// Returns how many buttons this sibling is ahead by, which is negative if they're behind.
pub fn Series.lead(self, side: Side) -> Int { @buttons_won(side) - @buttons_won(side.other()) }

pub fn Series.leader(self) -> Side? {
  // The most buttons wins, and nobody does if they're level.
  claim every side: Side {
    (result == side) == (@buttons_won(side) > @buttons_won(side.other()))
  }

  Side.all.first_where(side => @lead(side) > 0)
}

// No stake, no offer and no prize is ever above the limit that the siblings agreed on.
pub proof fn nothing_goes_over_the_limit(series: Series, count: RaceCount, limit: Limit) {
  require series.length == :races(count, limit)

  claim every race in series.finished + [series.current] {
    race.position.cube.stake <= limit
      and (every side: Side { race.buttons_won(side) <= limit })
      and every step in race.steps {
        step.before.cube.stake <= limit
          and if step.move == :double { 2 * step.before.cube.stake <= limit }
      }
  }
}

// A match to a target has just one sibling at the target when it ends, and a tooth has come out.
pub proof fn a_target_has_a_winner(series: Series, target: Target) {
  require series.length == :first_to(target) and series.is_over()

  claim series.leader() is some(winner)
    and series.buttons_won(winner) >= target
    and series.buttons_won(winner.other()) < target
    and series.position().winner() == winner
  claim series.position().score is not none and series.next_score() is none
  claim not series.current.was_conceded()
}

pub proof fn one_quiet_race_at_most(series: Series, earlier: Size, later: Size) {
  spec races = series.finished + [series.current]

  require earlier < later < races.size

  claim not (races[earlier].position.is_quiet() and races[later].position.is_quiet())
}
