// What's saved of a match: who is playing, and their moves. All else is worked out from these.
import json { Json }
import unicode
import ./coach/rivals { Rival }
import ./rules/cube { Limit, max_stake }
import ./rules/position { Move, Position }
import ./rules/replay { replay }
import ./rules/score { Target }
import ./rules/series { Length, RaceCount }
import ./rules/side { Side }

// With a rival, the computer plays on the right. Without one, two people share the screen.
pub data Setup {
  left_name: Text = "Juno",
  right_name: Text = "Sam",
  rival: Rival? = none,
  race_count: RaceCount = 3,
  limit: Limit = max_stake,
  // If there's a target, it takes the place of the count of races and the limit. These three are
  // how the first screen sets a length and how it's saved. All else goes by `length()`.
  target: Target? = none,
}

Setup is Json

pub fn Setup.length(self) -> Length {
  claim result.limit() == if @target is none { @limit } else { 64 }

  if @target is some(target) { :first_to(target) } else { :races(@race_count, @limit) }
}

pub fn Setup.rival_on(self, side: Side) -> Rival? {
  if side == :right { @rival } else { none }
}

pub fn Setup.name(self, side: Side) -> Text {
  if @rival_on(side) is some(rival) { return rival.first_name }
  if side == :left { unicode.trim(@left_name) } else { unicode.trim(@right_name) }
}

// Returns why a match can't start with this setup.
pub fn Setup.problem(self) -> Text? {
  if Side.all.any(side => @name(side).is_empty()) { return "Each sibling needs a name." }
  if unicode.name_key(@name(:left)) == unicode.name_key(@name(:right)) {
    return "The two siblings need different names."
  }

  none
}

// There are no races until a match has been started.
pub data Record { setup: Setup = Setup { rival: :pip }, races: List<List<Move>> = [] }
Record is Json

// The page saves a move with this, so it never saves a match that it would then refuse or alter.
pub fn Record.with_move(self, move: Move) -> Record {
  require not @races.is_empty()

  claim result.setup == @setup and result.races.size == @races.size
  claim result.races[..@races.size - 1] == @races[..@races.size - 1]
  claim result.races[@races.size - 1] == @races[@races.size - 1] + [move]
  claim if replay(@setup.length(), @races) is some(was) and was.position().allows(move) {
    replay(@setup.length(), result.races) is some(now)
      and now.position() == was.position().after(move)
  }

  var next = copy self
  next.races[next.races.size - 1].push(move)
  next
}

pub fn Record.with_next_race(self) -> Record {
  claim result.setup == @setup and result.races == @races + [[]]
  claim if replay(@setup.length(), @races) is some(was) and was.has_next_race() {
    replay(@setup.length(), result.races) is some(now)
      and now.position() == Position.opening(
        was.current.first.other(),
        score: was.next_score(),
        limit: @setup.length().limit(),
      )
  }

  Record { ..self, races: @races + [[]] }
}

pub proof fn reads_back(record: Record) {
  claim json.try_decode<Record>(json.encode(record)) == record
}
