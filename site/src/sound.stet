// A few notes for each move.
import browser
import ./rules/race { Step }

const note_seconds = 0.09

// A browser allows sound only after a click or a key press, so this is made for the first tune.
var audio: AudioContext? = none

// A tune is a list of semitones above middle C. A better roll climbs higher.
fn tune_for(step: Step) -> List<Int> {
  match step.move {
    :roll(_) if step.is_ouch() => [6, 3, 0, -6]
    :roll(_) if step.after().phase == :over => [0, 4, 7, 12, 16, 19, 24]
    :roll(roll) => [0, 2 * roll.progress()]
    :rest => [19, 24]
    :double => [0, 0, 12]
    :accept => [7, 12]
    :concede => [7, 4, 0]
  }
}

pub fn announce(step: Step) {
  if @audio is none and window.supports("AudioContext") { @audio = AudioContext() }
  context = @audio else return
  for i, semitones in tune_for(step) {
    pluck(
      context,
      261.63 * 2.0.pow(F64(semitones) / 12.0),
      context.current_time + F64(i) * note_seconds,
    )
  }
}

fn pluck(context: AudioContext, frequency: F64, start: F64) {
  end = start + 3.0 * note_seconds
  tone = OscillatorNode(context, frequency: frequency, type: :triangle)
  volume = GainNode(context)
  volume.gain.set_value_at_time(0.15, start)
  volume.gain.exponential_ramp_to_value_at_time(0.001, end)
  tone.connect(volume)
  volume.connect(context.destination)
  tone.start(start)
  tone.stop(end)
}
