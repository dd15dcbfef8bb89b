// One moment in a race, and the moves that can follow it.
import json { Json }
import ./cube { Cube }
import ./dice { Roll }
import ./side { Side }
import ./tooth { Tooth }

// Whoever goes second starts this far ahead, which makes the race almost even.
pub const head_start = 1

// To rest is to spend a turn with the ice pack, after an ouch.
pub type Move = roll(Roll) | rest | double | accept | concede
Move is Json

// A race is always won by the sibling whose turn it is, so `over` needn't name anyone.
pub type Phase = playing | offered | over

pub type Position {
  left: Tooth,
  right: Tooth,
  pub readonly turn: Side,
  pub readonly cube: Cube,
  pub readonly phase: Phase,
}
  claim if @phase == :offered { @cube.is_open_to(@turn) }

pub fn Position.opening(first: Side) -> Position {
  ahead = Tooth { looseness: head_start }
  (left, right) = if first == :left { (Tooth {}, ahead) } else { (ahead, Tooth {}) }
  Position(left, right, first)
}

pub fn Position.new(left: Tooth, right: Tooth, turn: Side, cube: Cube = Cube()) -> Position {
  Position { left, right, turn, cube, phase: :playing }
}

pub fn Position.tooth(self, side: Side) -> Tooth {
  if side == :left { @left } else { @right }
}

// Returns who makes the next move. An offer is answered during the offerer's turn.
pub fn Position.actor(self) -> Side {
  if @phase == :offered { @turn.other() } else { @turn }
}

pub fn Position.winner(self) -> Side? {
  if @phase == :over { @turn } else { none }
}

pub fn Position.can_roll(self) -> Bool { @phase == :playing and not @tooth(@turn).needs_ice() }

pub fn Position.allows(self, move: Move) -> Bool {
  match move {
    :roll(_) => @can_roll()
    :rest => @phase == :playing and @tooth(@turn).needs_ice()
    :double => @can_roll() and @cube.is_open_to(@turn)
    :accept | :concede => @phase == :offered
  }
}

pub fn Position.after(self, move: Move) -> Position {
  require @allows(move)

  // Nobody's stake goes up unless they agree to it, and then they get the cube.
  claim if move == :accept {
    result.cube.stake == 2 * @cube.stake and result.cube.owner == @actor()
  } else {
    result.cube == @cube
  }

  // Nobody answers their own offer, or wins by conceding.
  claim if move == :double { result.phase == :offered and result.actor() != @actor() }
  claim if move == :concede { result.winner() == @actor().other() }

  // Nobody's move touches the other's tooth.
  claim result.tooth(@actor().other()) == @tooth(@actor().other())

  match move {
    :roll(roll) => @end_turn(@tooth(@turn).after(roll))
    :rest => @end_turn(@tooth(@turn).iced())
    :double => Position { ..self, phase: :offered }
    :accept => Position { ..self, cube: @cube.accepted_by(@actor()), phase: :playing }
    :concede => Position { ..self, phase: :over }
  }
}

// Returns the position in which a pending offer was made, or this one if there's no such offer.
pub fn Position.before_offer(self) -> Position {
  if @phase == :offered { Position { ..self, phase: :playing } } else { self }
}

fn Position.end_turn(self, tooth: Tooth) -> Position {
  require @phase == :playing

  moved = if @turn == :left {
    Position { ..self, left: tooth }
  } else {
    Position { ..self, right: tooth }
  }

  if tooth.is_out() {
    Position { ..moved, phase: :over }
  } else {
    Position { ..moved, turn: @turn.other() }
  }
}
