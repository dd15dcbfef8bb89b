// How a race stands between two moves, and the moves that can follow.
import json { Json }
import ./cube { Cube, Limit, max_stake }
import ./dice { Roll }
import ./score { Score }
import ./side { Side }
import ./tooth { Tooth }

// Whoever goes second starts this far ahead, which makes the race almost even.
pub const head_start = 1

// To rest is to spend a turn with the ice pack, after an ouch.
pub type Move = roll(Roll) | rest | double | accept | concede
Move is Json

// A race is always won by the sibling whose turn it is, so `over` needn't name anyone.
pub type Phase = playing | offered | over

pub type Position {
  left: Tooth,
  right: Tooth,
  pub readonly turn: Side,
  pub readonly cube: Cube,
  pub readonly phase: Phase,
  // There's only a score to mind in a match to a target.
  pub readonly score: Score?,
}
  // An offer is only ever made in place of a roll, by a sibling who may make it.
  claim if @phase == :offered { @may_double(@turn) and not @tooth(@turn).needs_ice() }
  // Once a tooth is out, the race is over and that sibling has won it.
  claim every side: Side {
    if @tooth(side).is_out() { @winner() == side }
  }

pub fn Position.opening(first: Side, score: Score? = none, limit: Limit = max_stake) -> Position {
  claim result.phase == :playing and result.turn == first and result.cube.stake == 1
  claim result.score == score and result.cube.limit == limit
  claim result.tooth(first) == Tooth { looseness: 0, soreness: 0 }
  claim result.tooth(first.other()) == Tooth { looseness: 1, soreness: 0 }

  ahead = Tooth { looseness: head_start }
  (left, right) = if first == :left { (Tooth {}, ahead) } else { (ahead, Tooth {}) }
  Position(left, right, first, Cube(limit), score: score)
}

pub fn Position.new(
  left: Tooth,
  right: Tooth,
  turn: Side,
  cube: Cube = Cube(),
  score: Score? = none,
) -> Position {
  require not left.is_out() and not right.is_out()

  Position { left, right, turn, cube, phase: :playing, score }
}

pub fn Position.tooth(self, side: Side) -> Tooth {
  if side == :left { @left } else { @right }
}

// Returns who makes the next move. An offer is answered during the offerer's turn.
pub fn Position.actor(self) -> Side {
  if @phase == :offered { @turn.other() } else { @turn }
}

pub fn Position.winner(self) -> Side? {
  if @phase == :over { @turn } else { none }
}

pub fn Position.can_roll(self) -> Bool { @phase == :playing and not @tooth(@turn).needs_ice() }

// Returns true if the cube and the score both let this sibling double, once it's their roll.
pub fn Position.may_double(self, side: Side) -> Bool {
  @cube.is_open_to(side) and (@score?.lets_double(side, @cube.stake) else true)
}

pub fn Position.is_quiet(self) -> Bool { @score?.is_quiet else false }

pub fn Position.allows(self, move: Move) -> Bool {
  // Nothing follows the end of a race, and an offer can get either answer but nothing else.
  claim if @phase == :over { not result }
  claim if @phase == :offered { result == (move is :accept | :concede) }

  // Any treat may be rolled, unless the turn has to go to the ice pack.
  claim if @phase == :playing and move != :double {
    result == if @tooth(@turn).soreness == 5 { move == :rest } else { move is :roll(_) }
  }

  match move {
    :roll(_) => @can_roll()
    :rest => @phase == :playing and @tooth(@turn).needs_ice()
    :double => @can_roll() and @may_double(@turn)
    :accept | :concede => @phase == :offered
  }
}

pub fn Position.after(self, move: Move) -> Position {
  require @allows(move)
  claim result.score == @score and result.cube.limit == @cube.limit

  // Nobody's stake goes up unless they agree to it, and then they get the cube.
  claim if move == :accept {
    result.cube.stake == 2 * @cube.stake and result.cube.owner == @actor()
  } else {
    result.cube == @cube
  }

  // Nobody answers their own offer, or wins by conceding.
  claim if move == :double { result.phase == :offered and result.actor() != @actor() }
  claim if move == :concede { result.winner() == @actor().other() }

  // Nobody's move touches the other's tooth.
  claim result.tooth(@actor().other()) == @tooth(@actor().other())

  // An offer and its answer leave both teeth as they were, and the roll with whoever offered.
  claim if move is :double | :accept | :concede {
    result.left == @left and result.right == @right and result.turn == @turn
  }

  claim if move == :accept { result.can_roll() and result.actor() != @actor() }

  // A roll moves the roller's tooth by its dice, and the ice pack only takes the soreness away.
  claim if move is :roll(roll) { result.tooth(@turn) == @tooth(@turn).after(roll) }
  claim if move == :rest {
    result.tooth(@turn) == Tooth { looseness: @tooth(@turn).looseness, soreness: 0 }
  }

  // Either of them passes the turn, unless the tooth gets to 24 and wins.
  claim if move is :roll(_) | :rest {
    if result.tooth(@turn).looseness == 24 {
      result.winner() == @turn
    } else {
      result.phase == :playing and result.turn != @turn
    }
  }

  match move {
    :roll(roll) => @end_turn(@tooth(@turn).after(roll))
    :rest => @end_turn(@tooth(@turn).iced())
    :double => Position { ..self, phase: :offered }
    :accept => Position { ..self, cube: @cube.accepted_by(@actor()), phase: :playing }
    :concede => Position { ..self, phase: :over }
  }
}

// Returns the position in which a pending offer was made, or this one if there's no such offer.
pub fn Position.before_offer(self) -> Position {
  if @phase == :offered { Position { ..self, phase: :playing } } else { self }
}

// Returns this position as it would be with no score to mind.
pub fn Position.for_buttons(self) -> Position { Position { ..self, score: none } }

fn Position.end_turn(self, tooth: Tooth) -> Position {
  require @phase == :playing

  (left, right) = if @turn == :left { (tooth, @right) } else { (@left, tooth) }
  if tooth.is_out() {
    Position { ..self, left, right, phase: :over }
  } else {
    Position { ..self, left, right, turn: @turn.other() }
  }
}
