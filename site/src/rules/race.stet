// One race from its opening, with every move that has been made in it.
import ./position { Move, Position }
import ./side { Side }

pub data Step { before: Position, move: Move }

pub fn Step.actor(self) -> Side { @before.actor() }
pub fn Step.after(self) -> Position { @before.after(@move) }

// A turn ends with a roll or a rest, so this is true of one step in each of a sibling's turns.
pub fn Step.is_turn_of(self, side: Side) -> Bool { @actor() == side and @move is :roll(_) | :rest }

pub fn Step.is_ouch(self) -> Bool { @move is :roll(_) and @after().tooth(@actor()).needs_ice() }

// Finds who last accepted a double from the moves alone, without looking at the cube.
spec fn last_to_accept(steps: [Step]) -> Side? {
  last = steps.last() else return none
  if last.move == :accept { last.actor() } else { last_to_accept(steps[..steps.size - 1]) }
}

spec fn two_to_the(power: Int) -> Int {
  if power <= 0 { 1 } else { 2 * two_to_the(power - 1) }
}

pub type Race { pub readonly steps: List<Step>, pub readonly position: Position }
  // The stake is one button, doubled once for each offer that was accepted.
  claim @position.cube.stake == two_to_the(@steps.count(step => step.move == :accept))
  // Only the sibling who last accepted a double has ever offered the next.
  claim every i in 0..@steps.size {
    if @steps[i].move == :double and last_to_accept(@steps[..i]) is some(side) {
      @steps[i].actor() == side
    }
  }
  claim @position.cube.owner == last_to_accept(@steps)

pub fn Race.new(first: Side) -> Race { Race { steps: [], position: Position.opening(first) } }

// Returns false, and changes nothing, if the move isn't allowed now.
pub fn Race.play(edit self, move: Move) -> Bool {
  claim result == (old @position).allows(move)
  claim if result {
    @position == (old @position).after(move)
      and @steps == old @steps + [Step { before: old @position, move }]
  } else {
    identical(self, old self)
  }

  if not @position.allows(move) { return false }
  @steps.push(Step { before: @position, move })
  @position = @position.after(move)
  true
}

pub fn Race.is_over(self) -> Bool { @position.phase == :over }
pub fn Race.was_conceded(self) -> Bool { @steps.last()?.move == :concede }

pub fn Race.buttons_won(self, side: Side) -> Int {
  if @position.winner() == side { @position.cube.stake } else { 0 }
}
