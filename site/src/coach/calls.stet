// Picks out what the review shows: the calls on offers, answers and missed doubles.
import ../rules/race { Race }
import ../rules/side { Side }
import ./grade { Verdict }
import ./notes { Note }
import ./odds { Odds }
import ./turns { Turn }

// The coach's verdict on one offer, answer or missed double.
pub data Call { note: Note, verdict: Verdict } where note.call() == verdict

pub fn calls_in(found: [Note]) -> List<Call> {
  claim result.map(call => call.note) == found.filter(note => note.call() is not none)

  var calls = List<Call>()
  for note in found {
    if note.call() is some(verdict) { calls.push(Call { note, verdict }) }
  }

  calls
}

// Returns the calls on a finished race's last offer and on its answer, or nothing if nobody
// doubled.
pub fn last_exchange(odds: Odds, race: Race) -> List<Call> {
  require odds.covers(race.position)
  claim never panics
  claim if race.is_over()
      and race.steps.find_last_where(step => step.move == :double) is some(offer) {
    result.size == 2
      and result[0].note == notes.notes_on(odds, race.steps)[offer]
      and result[1].note == notes.notes_on(odds, race.steps)[offer + 1]
      and result[1].note.choice is :accept | :concede
  } else {
    result.is_empty()
  }

  if not race.is_over() { return [] }
  offer = race.steps.find_last_where(step => step.move == :double) else return []
  prove offer + 1 < race.steps.size and race.steps[offer + 1].move is :accept | :concede
  all_notes = notes.notes_on(odds, race.steps)
  prove all_notes[offer..offer + 2] == [all_notes[offer], all_notes[offer + 1]]
  prove all_notes[offer].call() is not none and all_notes[offer + 1].call() is not none
  calls_in(all_notes[offer..offer + 2])
}

// A turn in which a double was offered or missed. Each has one card, and one marker in the chart.
// It has nothing to do with Stet's own Moment, which is a time.
pub data Moment { key column: Int, turn: Turn, timing: Verdict, calls: List<Call> }

pub fn moments_in(all_turns: [Turn]) -> List<Moment> {
  claim every moment in result {
    all_turns.get(moment.column) == moment.turn and is_whole(moment)
  }

  claim result.map(moment => moment.turn) == all_turns.filter(turn => turn.timing() is not none)
  claim every i in 1..result.size { result[i - 1].column < result[i].column }

  var moments = List<Moment>()
  for column, turn in all_turns {
    timing = turn.timing() else continue
    moments.push(Moment { column, turn, timing, calls: calls_in(turn.notes) })
  }

  moments
}

spec fn is_whole(moment: Moment) -> Bool {
  moment.turn.timing() == moment.timing
    and moment.calls.map(call => call.note)
      == moment.turn.notes.filter(note => note.call() is not none)
}

// The cards hold each of the race's calls once, in order.
spec fn cards_are_complete(moments: [Moment], all_notes: [Note]) -> Bool {
  moments.flat_map(moment => moment.calls.map(call => call.note))
    == all_notes.filter(note => note.call() is not none)
}

// Each offer and each missed double has one marker, in order.
spec fn markers_are_complete(moments: [Moment], all_notes: [Note]) -> Bool {
  moments.map(moment => moment.turn.notes.first())
    == all_notes.filter(note => note.is_on_timing()).map(note => some(note))
}

// The timing is that of the sibling whose turn it is, and each call was made in that very turn.
spec fn is_rightly_labeled(moment: Moment) -> Bool {
  turn = moment.turn
  turn.notes.first()?.actor() == turn.start.turn and every call in moment.calls {
    call.note.position.turn == turn.start.turn and call.note.turn_number == turn.number
  }
}

pub proof fn each_call_shows_once(odds: Odds, race: Race) {
  require odds.covers(race.position)

  claim if notes.notes_on(odds, race.steps) returns all_notes
      and turns.turns_of(odds, race) returns all_turns
      and moments_in(all_turns) returns moments {
    cards_are_complete(moments, all_notes)
      and markers_are_complete(moments, all_notes)
      and every moment in moments { is_rightly_labeled(moment) }
  }

  if turns.turns_of(odds, race) returns all_turns and moments_in(all_turns) returns moments {
    nothing_is_left_out(all_turns, moments)
    prove every moment in moments { is_rightly_labeled(moment) } by {
      labels_follow_the_turn(moment, race.first)
    }
  }
}

proof fn labels_follow_the_turn(moment: Moment, first: Side) {
  require is_whole(moment) and turns.is_turn_at(moment.turn, moment.column, first)
  claim is_rightly_labeled(moment)
}

proof fn nothing_is_left_out(all_turns: [Turn], moments: [Moment]) {
  require every turn in all_turns { turns.has_one_timing(turn) }
  require moments.map(moment => moment.turn) == all_turns.filter(turn => turn.timing() is not none)
  require every moment in moments { is_whole(moment) }
  claim cards_are_complete(moments, all_turns.flat_map(turn => turn.notes))
  claim markers_are_complete(moments, all_turns.flat_map(turn => turn.notes))

  if all_turns.last() is some(last) {
    rest = all_turns[..all_turns.size - 1]
    calls_of_one_turn(last)
    if last.timing() is none {
      nothing_is_left_out(rest, moments)
    } else {
      prove moments.size > 0 and moments[moments.size - 1].turn == last
      nothing_is_left_out(rest, moments[..moments.size - 1])
    }
  }
}

proof fn calls_of_one_turn(turn: Turn) {
  require turns.has_one_timing(turn)
  claim if turn.timing() is none {
    turn.notes.filter(note => note.call() is not none).is_empty()
      and turn.notes.filter(note => note.is_on_timing()).is_empty()
  } else {
    turn.notes.filter(note => note.is_on_timing()) == [turn.notes[0]]
  }
}
