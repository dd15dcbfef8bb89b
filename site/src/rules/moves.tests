// The moves and races that tests share. A roll is named by the numbers on its dice.
import ./dice { Roll, Treat }
import ./position { Move }
import ./race { Race }
import ./side { Side }

pub fn wiggle(progress: Int, soreness: Int) -> Move { showing(:wiggle, progress, soreness) }
pub fn apple(progress: Int, soreness: Int) -> Move { showing(:apple, progress, soreness) }
pub fn toffee(progress: Int, soreness: Int) -> Move { showing(:toffee, progress, soreness) }

fn showing(treat: Treat, progress: Int, soreness: Int) -> Move {
  progress_face = dice.progress_die(treat).find(progress) else panic("no such progress")
  soreness_face = dice.soreness_die(treat).find(soreness) else panic("no such soreness")
  :roll(Roll { treat, progress_face, soreness_face })
}

// Neither of these rolls makes a tooth any sorer.
pub const best = toffee(8, 0)
pub const slow = wiggle(1, 0)

// An offer that's refused. By itself, it's a whole race that gives whoever goes first a button.
pub const conceded: List<Move> = [:double, :concede]

// The sibling on the left goes first.
pub fn race_of(moves: [Move]) -> Race {
  var played = Race(:left)
  for move in moves { expect played.play(move) }
  played
}

// A whole race, won by a concession. It's worth one button, doubled `doublings` times.
pub fn conceded_race(first: Side, winner: Side, doublings: Int = 0) -> List<Move> {
  var moves = List<Move>()

  // The siblings take turns to offer, and the winner's offer has to come last.
  if (first == winner) != (doublings % 2 == 0) { moves.push(slow) }
  for _ in 0..doublings { moves += [Move.double, Move.accept, slow] }
  moves + conceded
}

// The winner rolls three perfect toffees, and the other sibling only wiggles.
pub fn pulled_race(first: Side, winner: Side) -> List<Move> {
  moves: List<Move> = [slow, best, slow, best, slow, best]
  if first == winner { moves[1..].list() } else { moves }
}

// Whoever goes first doubles at once, falls behind, and is offered 4.
pub const redouble: List<Move> = [:double, :accept, slow, apple(5, 0), slow, :double]

// They accept it, and the other sibling pulls through for 4 buttons.
pub const lost_redouble: List<Move> = redouble + [Move.accept, best, slow, best, slow, best]

// Whoever goes first wins 4 buttons, after a double by each sibling.
pub const won_for_four: List<Move> =
  [Move.double, Move.accept, best, Move.double, Move.accept] + [slow, best, slow, best]

// Whoever goes first wins in three turns, and nobody doubles.
pub const short_race: List<Move> = [best, slow, toffee(8, 2), apple(3, 2), best]

// Juno collects twice, and then Sam pulls through. In a match to 3, that third race is the quiet
// one.
pub fn through_the_quiet_race() -> List<List<Move>> {
  [conceded_race(:left, :left), conceded_race(:right, :left), pulled_race(:left, :right)]
}

// Whoever goes first pulls through, so Juno gets to 7 in the last of these 13 races.
pub fn longest_match() -> List<List<Move>> {
  List.filled_by(13, i => pulled_race(Side.all[i % 2], Side.all[i % 2]))
}

// The stake gets to 8, and whoever went first is about to roll.
pub const to_eight: List<Move> = [:double, :accept, slow, :double, :accept, slow, :double, :accept]

// Juno misses a double on her second turn, and collects on her third.
pub const late_double: List<Move> = [
  toffee(8, 0), wiggle(1, 0), apple(4, 1), wiggle(1, 0), :double, :concede,
]
