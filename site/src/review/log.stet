// Every move of a race, in a table that can be sorted to find the worst choice or the best roll.
import fields
import extra/data_table
import ../coach/grade { Verdict }
import ../coach/notes { Note }
import ../coach/tally
import ../game
import ../rules/race { Race, Step }
import ../words
import ./remarks

data Line {
  number: Int,
  sibling: Text,
  chance: F64,
  move: Text,
  verdict: Verdict?,
  better_treat: Text,
  cost: F64,
  luck: F64,
}

Line is fields.Fields

fn lines_of(race: Race) -> List<Line> {
  found = notes.notes_on(game.odds, race.steps)
  List.filled_by(found.size, i => line_of(i + 1, race.steps[i], found[i]))
}

fn line_of(number: Int, step: Step, note: Note) -> Line {
  is_weak = note.treat?.verdict == :bad_treat
  Line {
    number,
    sibling: game.name(step.actor()),
    chance: game.odds.chance(step.before, step.actor()),
    move: describe(step),
    verdict: note.call(),
    better_treat: if is_weak {
      words.treat_name(grade.best_treat(game.odds, step.before))
    } else {
      ""
    },
    cost: note.doubling_cost() + note.treat_cost(),
    luck: tally.luck_of(game.odds, step, step.actor()),
  }
}

fn describe(step: Step) -> Text {
  match step.move {
    :roll(roll) if step.is_ouch() => "{words.treat_name(roll.treat)}: ouch!"
    :roll(roll) => "{words.treat_name(roll.treat)}: {words.roll_result(roll)}"
    :rest => "Ice pack"
    :double => "Double to {2 * step.before.cube.stake}"
    :accept => "Accept"
    :concede => "Concede"
  }
}

pub view MoveLog(race: Race) {
  live columns = [
    data_table.column("number", "No."),
    data_table.column("sibling", "Sibling"),
    data_table.column("chance", "Chance", numeric: true),
    data_table.column("move", "Move", sortable: false),
    data_table.column("verdict", "Coach", sortable: false),
    data_table.column("cost", "Cost", numeric: true),
    data_table.column("luck", "Luck", numeric: true),
  ]
  live table = data_table.table(lines_of(race), line => "{line.number}", @columns)

  <data_table.Table table={@table} label="Every move" class="log">
    view cell(line, field) {
      match field {
        "chance" => "{words.chance_as_percent(line.chance)}"
        "verdict" => <Comments line={line}/>
        "cost" => "{line.cost.to_fixed(2)}"
        "luck" => "{words.average(line.luck)}"
        else => "{@table.cell_text(line, field)}"
      }
    }
  </data_table.Table>
  <data_table.Footer table={@table}/>
}

view Comments(line: Line) {
  if line.verdict is some(verdict) {
    <span class="tag {remarks.tone(verdict)}">{verdict.label}</span>
  }
  if not line.better_treat.is_empty() {
    <span class="tag bad">"{line.better_treat} was better"</span>
  }
}
