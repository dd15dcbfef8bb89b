// The match that's being played. Each move is saved before it's shown, so a reload can't undo a
// roll.
import storage
import ./coach/notes { Choice }
import ./coach/odds { Odds }
import ./coach/units { unit_of }
import ./preferences
import ./record { Record, Setup }
import ./rules/dice
import ./rules/race { Step }
import ./rules/replay { replay }
import ./rules/series { Series }
import ./rules/side { Side }
import ./sound

const settling_time = 600ms
const thinking_time = 1500ms

live saved = storage.slot("match", Record {})
live length = @setup.length()
live replayed = replay(@length, @saved.value.races)

// A limit or a target is only solved when a match has it, and not again for each move.
live limit = @length.limit()
live button_odds = Odds(@limit)
live target = @length.target()

pub live odds = if @target is some(target) {
  @button_odds.with_target(target)
} else {
  @button_odds
}

pub live record = @saved.value
pub live has_started = not @saved.value.races.is_empty() and @replayed is not none
pub live setup = @saved.value.setup
pub live played = @replayed else Series(@length)
pub live position = @played.position()
pub live unit = unit_of(@position)

// A choice is ignored while the last one settles, or a double click would choose for both siblings.
pub live can_choose = @is_asking and not settle.running

pub live is_asking = @position.phase != :over
  and not @position.allows(:rest)
  and @setup.rival_on(@position.actor()) is none

pub fn name(side: Side) -> Text { @setup.name(side) }

pub fn start(setup: Setup) { save(Record { setup, races: [[]] }) }

// `finished` is the match that the player agreed to lose, and no other is erased.
pub fn rematch(finished: Record) {
  if @saved.value == finished { start(finished.setup) }
}

pub fn choose(choice: Choice) {
  if @can_choose { play(choice) }
}

pub fn start_next_race() {
  if not @played.has_next_race() { return }
  save(@saved.value.with_next_race())
  settle()
}

// This makes the moves that nobody is asked for, which are the rival's and the forced rests.
task play_automatically {
  restart on @saved.value

  if @is_asking or @position.phase == :over { return }
  await sleep(thinking_time)
  play(@setup.rival_on(@position.actor())?.choose(@odds, @position) else :rest)
}

fn play(choice: Choice) {
  move = choice.with_dice(Random.below(dice.face_count), Random.below(dice.face_count))
  if not @position.allows(move) { return }
  if preferences.plays_sound { sound.announce(Step { before: @position, move }) }
  save(@saved.value.with_move(move))
  settle()
}

// If another tab has changed the match in the meantime, its change stands and this one is dropped.
fn save(next: Record) {
  seen = @saved.value
  @saved.change(it => if it == seen { it = copy next })
}

action settle() {
  restart if running

  await sleep(settling_time)
}
