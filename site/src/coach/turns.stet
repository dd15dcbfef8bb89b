// Groups the coach's notes by turn. A turn may hold an offer and its answer, as well as a roll.
import ../rules/position { Position }
import ../rules/race { Race, whose_turn }
import ../rules/side { Side }
import ./grade { Verdict }
import ./notes { Note }
import ./odds { Odds }

pub data Turn { start: Position, number: Int, notes: List<Note> }

// The turn at this index is the right sibling's, has the right number, and holds only its own
// notes.
pub spec fn is_turn_at(turn: Turn, index: Int, first: Side) -> Bool {
  (turn.start.turn == first) == (index % 2 == 0)
    and turn.number == index / 2 + 1
    and turn.start.phase == :playing
    and turn.notes.first()?.position == turn.start
    and every note in turn.notes {
      note.position.turn == turn.start.turn and note.turn_number == turn.number
    }
}

// Only a turn's first note can be on the timing of a double, and only an offer has notes after it.
pub spec fn has_one_timing(turn: Turn) -> Bool {
  every i, note in turn.notes {
    if i == 0 {
      note.call() is none or note.is_on_timing()
    } else {
      turn.timing() is not none and not note.is_on_timing()
    }
  }
}

spec fn is_midway(race: Race, at: Int) -> Bool {
  0 < at <= race.steps.size and not race.steps[at - 1].ends_turn()
}

pub fn turns_of(odds: Odds, race: Race) -> List<Turn> {
  claim result.flat_map(turn => turn.notes) == notes.notes_on(odds, race.steps)
  claim every i, turn in result { is_turn_at(turn, i, race.first) and has_one_timing(turn) }

  all_notes = notes.notes_on(odds, race.steps)
  var turns = List<Turn>()
  for at, note in all_notes {
    invariant turns.flat_map(turn => turn.notes) == all_notes[..at]
    invariant every i, turn in turns { is_turn_at(turn, i, race.first) and has_one_timing(turn) }
    invariant turns.size
      == race.steps[..at].count(step => step.ends_turn()) + if is_midway(race, at) { 1 } else { 0 }
    invariant if is_midway(race, at) { turns[turns.size - 1].timing() is not none }

    proof whose_turn(race, at)
    if turns.last()?.start.turn != note.position.turn {
      turns.push(Turn { start: note.position, number: note.turn_number, notes: [note] })
    } else {
      turns[turns.size - 1].notes.push(note)
    }
  }

  turns
}

// Returns the verdict on the double that was offered or missed in this turn.
pub fn Turn.timing(self) -> Verdict? { @notes.first()?.call() }
