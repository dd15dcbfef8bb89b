// One race from its opening, with every move that has been made in it.
import ./cube { Limit, max_stake }
import ./position { Move, Position }
import ./score { Score }
import ./side { Side }

pub data Step { before: Position, move: Move } where before.allows(move)

pub fn Step.actor(self) -> Side { @before.actor() }
pub fn Step.after(self) -> Position { @before.after(@move) }

pub fn Step.ends_turn(self) -> Bool { @move is :roll(_) | :rest }

// This is true of one step in each of a sibling's turns.
pub fn Step.is_turn_of(self, side: Side) -> Bool { @actor() == side and @ends_turn() }

pub fn Step.is_ouch(self) -> Bool { @move is :roll(_) and @after().tooth(@actor()).needs_ice() }

// Finds who last accepted a double from the moves alone, without looking at the cube.
spec fn last_to_accept(steps: [Step]) -> Side? {
  last = steps.last() else return none
  if last.move == :accept { last.actor() } else { last_to_accept(steps[..steps.size - 1]) }
}

spec fn two_to_the(power: Int) -> Int {
  if power <= 0 { 1 } else { 2 * two_to_the(power - 1) }
}

// Each step starts from where the one before it left the race.
pub spec fn are_linked(steps: [Step]) -> Bool {
  every i in 1..steps.size { steps[i].before == steps[i - 1].after() }
}

pub type Race {
  pub readonly first: Side,
  pub readonly steps: List<Step>,
  pub readonly position: Position,
}
  // The steps lead from the opening to the position, without a gap.
  claim (@steps.first()?.before else @position)
    == Position.opening(@first, score: @position.score, limit: @position.cube.limit)
  claim every step in @steps { step.before.score == @position.score }
  claim every step in @steps { step.before.cube.limit == @position.cube.limit }
  claim are_linked(@steps)
  claim if @steps.last() is some(last) { @position == last.after() }
  // The siblings take turns. Leaving out offers and answers, every second move is the first's.
  claim every i, turn in @steps.filter(step => step.ends_turn()) {
    (turn.actor() == @first) == (i % 2 == 0)
  }
  claim if @position.phase != :over {
    (@position.turn == @first) == (@steps.count(step => step.ends_turn()) % 2 == 0)
  }
  // Nothing follows a concession.
  claim every step in @steps {
    if step.move == :concede { @position == step.after() }
  }
  // The stake is one button, doubled once for each offer that was accepted.
  claim @position.cube.stake == two_to_the(@steps.count(step => step.move == :accept))
  // Only the sibling who last accepted a double has ever offered the next.
  claim every i in 0..@steps.size {
    if @steps[i].move == :double and last_to_accept(@steps[..i]) is some(side) {
      @steps[i].actor() == side
    }
  }
  claim @position.cube.owner == last_to_accept(@steps)

// Counting the turns that have ended tells whose turn a step is in, and how many they've had.
pub proof fn whose_turn(race: Race, at: Size) {
  require at < race.steps.size

  spec ended = race.steps[..at].count(step => step.ends_turn())
  claim (race.steps[at].before.turn == race.first) == (ended % 2 == 0)
  claim race.steps[..at].count(step => step.is_turn_of(race.first)) == (ended + 1) / 2
  claim race.steps[..at].count(step => step.is_turn_of(race.first.other())) == ended / 2

  if at > 0 { whose_turn(race, at - 1) }
}

// A sibling who is about to roll may double just if twice the stake is within the limit, and either
// they were the last to accept or nobody has accepted yet. In a match to a target, the race also
// mustn't be the quiet one, and the present stake mustn't be enough to win them the match.
pub proof fn who_may_double(race: Race) {
  spec mover = race.position.turn
  claim race.position.allows(:double)
    == (race.position.phase == :playing
      and race.position.tooth(mover).soreness < 5
      and 2 * race.position.cube.stake <= race.position.cube.limit
      and (last_to_accept(race.steps) else mover) == mover
      and if race.position.score is some(score) {
        not score.is_quiet and race.position.cube.stake < score.needs(mover)
      })
}

// Nobody offers a double in a quiet race, or when the stake would already win them the match. So no
// concession hands anyone the match.
pub proof fn offers_mind_the_score(race: Race, score: Score) {
  require race.position.score == score

  claim every step in race.steps {
    if step.move == :double {
      not score.is_quiet and step.before.cube.stake < score.needs(step.actor())
    }
  }

  claim if race.was_conceded() {
    every side: Side { race.buttons_won(side) < score.needs(side) }
  }
}

pub fn Race.new(first: Side, score: Score? = none, limit: Limit = max_stake) -> Race {
  claim result.first == first and result.steps.is_empty() and result.position.score == score
  claim result.position.cube.limit == limit

  Race { first, steps: [], position: Position.opening(first, score: score, limit: limit) }
}

// Returns false, and changes nothing, if the move isn't allowed now.
pub fn Race.play(edit self, move: Move) -> Bool {
  claim result == (old @position).allows(move) and @first == old @first
  claim if result {
    @position == (old @position).after(move)
      and @steps == old @steps + [Step { before: old @position, move }]
  } else {
    identical(self, old self)
  }

  if not @position.allows(move) { return false }
  @steps.push(Step { before: @position, move })
  @position = @position.after(move)
  true
}

// Finds the winner from the teeth and the moves alone, without looking at the phase or the turn.
spec fn has_won(race: Race, side: Side) -> Bool {
  race.position.tooth(side).looseness == 24
    or any step in race.steps { step.move == :concede and step.actor() != side }
}

pub proof fn only_one_wins(race: Race) {
  claim not (has_won(race, :left) and has_won(race, :right))
}

pub fn Race.is_over(self) -> Bool {
  // A race ends when a tooth comes out or somebody concedes, and in no other way.
  claim result == (has_won(self, :left) or has_won(self, :right))

  @position.phase == :over
}

pub fn Race.was_conceded(self) -> Bool {
  claim result == (@is_over() and Side.all.all(side => @position.tooth(side).looseness < 24))

  @steps.last()?.move == :concede
}

pub fn Race.buttons_won(self, side: Side) -> Int {
  // The winner gets just the stake that was agreed, and the other sibling gets nothing.
  claim result
    == if has_won(self, side) { two_to_the(@steps.count(step => step.move == :accept)) } else { 0 }

  if @position.winner() == side { @position.cube.stake } else { 0 }
}
