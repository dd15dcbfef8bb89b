// The match that's being played. Each move is saved before it's shown, so a reload can't undo a
// roll.
import storage
import ./coach/notes { Choice }
import ./record { Record }
import ./rules/dice
import ./rules/series { Series }
import ./rules/side { Side }

const settling_time = 600ms
const thinking_time = 1500ms

live saved = storage.slot("match", Record { races: [[]] })
live replayed = series.replay(@setup.race_count, @saved.value.races)

pub live setup = @saved.value.setup
pub live played = @replayed else Series(@setup.race_count)
pub live position = @played.position()

// A choice is ignored while the last one settles, or a double click would choose for both siblings.
pub live can_choose = @is_asking and not settle.running
pub live is_asking = @position.phase != :over and @automatic_choice is none

live automatic_choice: Choice? = if @position.allows(:rest) { :rest } else { none }

pub fn name(side: Side) -> Text { @setup.name(side) }

pub fn choose(choice: Choice) {
  if @can_choose { play(choice) }
}

pub fn start_next_race() {
  if not @played.has_next_race() or settle.running { return }
  save(Record { ..@saved.value, races: @saved.value.races + [[]] })
}

task play_automatically {
  restart on @saved.value

  choice = @automatic_choice else return
  await sleep(thinking_time)
  play(choice)
}

fn play(choice: Choice) {
  move = choice.with_dice(Random.below(dice.face_count), Random.below(dice.face_count))
  if not @position.allows(move) { return }
  var next = copy @saved.value
  next.races[next.races.size - 1].push(move)
  save(next)
}

// If another tab has moved in the meantime, its move stands and this one is dropped.
fn save(next: Record) {
  seen = @saved.value
  @saved.change(it => if it == seen { it = copy next })
  settle()
}

action settle() {
  restart if running

  await sleep(settling_time)
}
