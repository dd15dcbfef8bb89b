// Groups the coach's notes by turn. A turn may hold an offer and its answer, as well as a roll.
import ../rules/position { Position }
import ../rules/race { Race }
import ./grade { Verdict }
import ./notes { Note }
import ./odds { Odds }

pub data Turn { start: Position, number: Int, notes: List<Note> }

pub fn turns_of(odds: Odds, race: Race) -> List<Turn> {
  var turns = List<Turn>()
  for note in notes.notes_on(odds, race.steps) {
    if turns.last()?.start.turn != note.position.turn {
      turns.push(Turn { start: note.position, number: note.turn_number, notes: [] })
    }

    turns[turns.size - 1].notes.push(note)
  }

  turns
}

// Returns the verdict on the double that was offered or missed in this turn.
pub fn Turn.timing(self) -> Verdict? { @notes.first()?.call() }
