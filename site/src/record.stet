// What's saved of a match: who is playing, and their moves. All else is worked out from these.
import json { Json }
import ./rules/position { Move }
import ./rules/series { RaceCount }
import ./rules/side { Side }

pub data Setup { left_name: Text = "Juno", right_name: Text = "Sam", race_count: RaceCount = 3 }
Setup is Json

pub fn Setup.name(self, side: Side) -> Text {
  if side == :left { @left_name } else { @right_name }
}

pub data Record { setup: Setup = Setup {}, races: List<List<Move>> = [] }
Record is Json
