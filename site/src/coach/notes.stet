// The coach's notes on a race, one for each move.
import ../rules/dice { Face, Roll, Treat }
import ../rules/position { Move, Position }
import ../rules/race { Step }
import ../rules/side { Side }
import ./grade { Grade, Verdict }
import ./odds { Odds, StakeWorth }
import ./units { unit_of }

// What a sibling decided, which is a move without the fall of its dice.
pub type Choice = roll(Treat) | rest | double | accept | concede

pub fn Choice.with_dice(self, progress_face: Face, soreness_face: Face) -> Move {
  claim choice_of(result) == self

  match self {
    :roll(treat) => :roll(Roll { treat, progress_face, soreness_face })
    :rest => :rest
    :double => :double
    :accept => :accept
    :concede => :concede
  }
}

fn choice_of(move: Move) -> Choice {
  match move {
    :roll(roll) => :roll(roll.treat)
    :rest => :rest
    :double => :double
    :accept => :accept
    :concede => :concede
  }
}

// A roll can have both grades, since rolling is also a decision not to double.
pub data Note {
  position: Position,
  choice: Choice,
  turn_number: Int,
  doubling: Grade?,
  treat: Grade?,
  stake_worth: StakeWorth,
} where position.score is not none or stake_worth == position.cube.stake * 1_000_000

pub fn Note.actor(self) -> Side { @position.actor() }

// Turns a cost in millionths of the stake into millionths of a button, or of a percentage point in
// a match to a target.
pub fn Note.price(self, cost: Int) -> Int {
  claim if @position.score is none { result == cost * @position.cube.stake }

  cost * @stake_worth / grade.whole_stake
}

// These two are in buttons or percentage points.
pub fn Note.doubling_cost(self) -> F64 { grade.from_millionths(@price(@doubling?.cost else 0)) }
pub fn Note.treat_cost(self) -> F64 { grade.from_millionths(@price(@treat?.cost else 0)) }

// Returns the verdict if this was an offer, an answer or a missed double.
pub fn Note.call(self) -> Verdict? {
  // The claims on what's shown go by this, so it may hide nothing but a sound wait.
  claim every given: Verdict {
    (result == given) == (@doubling?.verdict == given and given != :waited)
  }

  verdict = try @doubling?.verdict
  if verdict == :waited { none } else { verdict }
}

pub spec fn Note.is_on_timing(self) -> Bool {
  @call() is some(:early | :late | :just_right | :missed)
}

// Returns true if this offer, answer or wait is a mistake at this score but wouldn't be when
// playing for buttons, or the reverse.
pub fn Note.is_changed_by_score(self, odds: Odds) -> Bool {
  claim if @position.score is none { not result }

  if unit_of(@position) == :buttons { return false }
  given = @doubling else return false
  for_buttons = grade_doubling(odds, @position.for_buttons(), @choice, false) else return false
  given.verdict.is_mistake != for_buttons.verdict.is_mistake
}

// Every offer, answer and treat has a grade of its own kind. So does a roll that passed up a
// double.
pub spec fn is_note_on(note: Note, step: Step) -> Bool {
  note.position == step.before
    and note.actor() == step.actor()
    and note.choice == choice_of(step.move)
    and (note.treat is not none) == (step.move is :roll(_))
    and match step.move {
      :double => note.call() is some(:early | :late | :just_right)
      :accept => note.call() is some(:good_accept | :bad_accept)
      :concede => note.call() is some(:good_concede | :bad_concede)
      :roll(_) if step.before.allows(:double) => note.doubling?.verdict is some(:missed | :waited)
      :roll(_) | :rest => note.doubling is none
    }
}

fn covers_all(odds: Odds, steps: [Step]) -> Bool { steps.all(step => odds.covers(step.before)) }

pub fn notes_on(odds: Odds, steps: [Step]) -> List<Note> {
  require covers_all(odds, steps)
  claim never panics
  claim result.size == steps.size
  claim every i in 0..steps.size { is_note_on(result[i], steps[i]) }
  claim every i in 0..steps.size {
    result[i].turn_number == 1 + steps[..i].count(step => step.is_turn_of(steps[i].before.turn))
  }

  claim every i in 0..steps.size {
    result[i] == note_on(odds, steps[..i], steps[i].before, choice_of(steps[i].move))
  }

  List.filled_by(
    steps.size,
    i => note_on(odds, steps[..i], steps[i].before, choice_of(steps[i].move)),
  )
}

// If two races are the same up to a decision, that decision gets the same note in both. It makes
// no difference how its own dice fell, what was played afterward, or who won.
pub proof fn no_hindsight(odds: Odds, one: [Step], another: [Step], at: Size) {
  require covers_all(odds, one) and covers_all(odds, another)
  require at < one.size and at < another.size
  require one[..at] == another[..at] and one[at].before == another[at].before
  require match (one[at].move, another[at].move) {
    (:roll(a), :roll(b)) => a.treat == b.treat
    (a, b) => a == b
  }

  claim if notes_on(odds, one) returns first and notes_on(odds, another) returns second {
    first[at] == second[at]
  }
}

// Each decision is graded as the choice that it was, by the odds where it was made.
pub proof fn graded_where_it_stood(odds: Odds, steps: [Step], at: Size) {
  require covers_all(odds, steps) and at < steps.size

  spec before = steps[at].before
  claim if notes_on(odds, steps) returns found
      and grade.prospects(odds, before) is some(prospects) {
    found[at].doubling == match steps[at].move {
      :double => prospects.grade_offer(found[at].call() == :late)
      :accept => prospects.grade_accept()
      :concede => prospects.grade_concede()
      :roll(_) | :rest => prospects.grade_wait()
    }
  }

  claim if notes_on(odds, steps) returns found and steps[at].move is :roll(roll) {
    found[at].treat == grade.grade_treat(odds, before, roll.treat)
  }
}

spec fn is_roll_by(step: Step, side: Side) -> Bool {
  step.move is :roll(_) and step.actor() == side
}

// An offer that isn't early is late just if, at the same sibling's previous roll, waiting gave up
// over a hundredth of the stake or the other should have conceded.
pub proof fn late_means_due_at_previous_roll(
  odds: Odds,
  steps: [Step],
  previous: Size,
  offer: Size,
) {
  require covers_all(odds, steps)
  require previous < offer < steps.size and steps[offer].move == :double
  require is_roll_by(steps[previous], steps[offer].actor())
  require every i in previous + 1..offer { not is_roll_by(steps[i], steps[offer].actor()) }

  claim if notes_on(odds, steps) returns found and found[offer].call() != :early {
    (found[offer].call() == :late)
      == (grade.prospects(odds, steps[previous].before) is some(then)
        and (then.accepted > 1_000_000 or then.accepted - then.waiting > 10_000))
  }
}

// Nobody is called late who hasn't yet had a roll at which they could have doubled.
pub proof fn late_needs_an_earlier_chance(odds: Odds, steps: [Step], at: Size) {
  require covers_all(odds, steps) and at < steps.size

  claim if notes_on(odds, steps) returns found and found[at].call() == :late {
    any step in steps[..at] {
      is_roll_by(step, steps[at].actor()) and step.before.allows(:double)
    }
  }
}

fn note_on(odds: Odds, earlier: [Step], position: Position, choice: Choice) -> Note {
  require position.allows(choice.with_dice(0, 0))
  require odds.covers(position) and covers_all(odds, earlier)
  claim never panics
  claim terminates

  last_roll = earlier.last_where(step => step.is_turn_of(position.turn) and step.move != :rest)
  was_due = last_roll is some(step) and is_double_due(odds, step.before)
  Note {
    position,
    choice,
    turn_number: earlier.count(step => step.is_turn_of(position.turn)) + 1,
    doubling: grade_doubling(odds, position, choice, was_due),
    treat: if choice is :roll(treat) { grade.grade_treat(odds, position, treat) } else { none },
    stake_worth: odds.stake_worth(position),
  }
}

// A double that should be conceded is due, even if the lead is so safe that waiting costs nothing.
fn is_double_due(odds: Odds, position: Position) -> Bool {
  prospects = grade.prospects(odds, position) else return false
  prospects.grade_wait().verdict == :missed or not prospects.should_accept()
}

fn grade_doubling(odds: Odds, position: Position, choice: Choice, was_due: Bool) -> Grade? {
  prospects = try grade.prospects(odds, position)
  match choice {
    :roll(_) => prospects.grade_wait()
    :rest => none
    :double => prospects.grade_offer(was_due)
    :accept => prospects.grade_accept()
    :concede => prospects.grade_concede()
  }
}
