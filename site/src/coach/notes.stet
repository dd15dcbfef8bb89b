// The coach's notes on a race, one for each move.
import ../rules/dice { Face, Roll, Treat }
import ../rules/position { Move, Position }
import ../rules/race { Step }
import ../rules/side { Side }
import ./grade { Grade, Verdict }
import ./odds { Odds }

// What a sibling decided, which is a move without the fall of its dice.
pub type Choice = roll(Treat) | rest | double | accept | concede

pub fn Choice.with_dice(self, progress_face: Face, soreness_face: Face) -> Move {
  claim choice_of(result) == self

  match self {
    :roll(treat) => :roll(Roll { treat, progress_face, soreness_face })
    :rest => :rest
    :double => :double
    :accept => :accept
    :concede => :concede
  }
}

fn choice_of(move: Move) -> Choice {
  match move {
    :roll(roll) => :roll(roll.treat)
    :rest => :rest
    :double => :double
    :accept => :accept
    :concede => :concede
  }
}

// A roll can have both grades, since rolling is also a decision not to double.
pub data Note {
  position: Position,
  choice: Choice,
  turn_number: Int,
  doubling: Grade?,
  treat: Grade?,
}

pub fn Note.actor(self) -> Side { @position.actor() }

// These two are in buttons.
pub fn Note.doubling_cost(self) -> F64 { grade.in_buttons(@doubling?.cost else 0, @position) }
pub fn Note.treat_cost(self) -> F64 { grade.in_buttons(@treat?.cost else 0, @position) }

// Returns the verdict if this was an offer, an answer or a missed double.
pub fn Note.call(self) -> Verdict? {
  verdict = try @doubling?.verdict
  if verdict == :waited { none } else { verdict }
}

pub fn notes_on(odds: Odds, steps: [Step]) -> List<Note> {
  claim never panics
  claim result.size == steps.size
  claim every i in 0..steps.size {
    result[i] == note_on(odds, steps[..i], steps[i].before, choice_of(steps[i].move))
  }

  List.filled_by(
    steps.size,
    i => note_on(odds, steps[..i], steps[i].before, choice_of(steps[i].move)),
  )
}

// If two races are the same up to a decision, that decision gets the same note in both. It makes
// no difference how its own dice fell, what was played afterward, or who won.
pub proof fn no_hindsight(odds: Odds, one: [Step], another: [Step], at: Size) {
  require at < one.size and at < another.size
  require one[..at] == another[..at] and one[at].before == another[at].before
  require match (one[at].move, another[at].move) {
    (:roll(a), :roll(b)) => a.treat == b.treat
    (a, b) => a == b
  }

  claim if notes_on(odds, one) returns first and notes_on(odds, another) returns second {
    first[at] == second[at]
  }
}

fn note_on(odds: Odds, earlier: [Step], position: Position, choice: Choice) -> Note {
  require position.allows(choice.with_dice(0, 0))
  claim never panics
  claim terminates

  turns = earlier.filter(step => step.is_turn_of(position.turn))
  last_roll = turns.last_where(step => step.move is :roll(_))
  was_due = last_roll is some(step) and is_double_due(odds, step.before)
  Note {
    position,
    choice,
    turn_number: turns.size + 1,
    doubling: grade_doubling(odds, position, choice, was_due),
    treat: if choice is :roll(treat) { grade.grade_treat(odds, position, treat) } else { none },
  }
}

// A double that should be conceded is due, even if the lead is so safe that waiting costs nothing.
fn is_double_due(odds: Odds, position: Position) -> Bool {
  prospects = grade.prospects(odds, position) else return false
  prospects.grade_wait().verdict == :missed or not prospects.should_accept()
}

fn grade_doubling(odds: Odds, position: Position, choice: Choice, was_due: Bool) -> Grade? {
  prospects = try grade.prospects(odds, position)
  match choice {
    :roll(_) => prospects.grade_wait()
    :rest => none
    :double => prospects.grade_offer(was_due)
    :accept => prospects.grade_accept()
    :concede => prospects.grade_concede()
  }
}
