// A card for each turn in which a double was offered or missed.
import ../coach/calls { Highlight }
import ../coach/grade { Prospects, Verdict, whole_stake }
import ../coach/notes { Note }
import ../game
import ../rules/position { Position }
import ../rules/side { Side }
import ../rules/tooth { goal }
import ../words
import ./remarks

pub view Moments(highlights: [Highlight]) {
  if highlights.is_empty() {
    <p>"Nobody doubled in this race, and nobody needed to."</p>
  }
  for highlight in highlights {
    (turn, timing) = (highlight.turn, highlight.timing)
    <article class="moment">
      <div class="scene">
        <h3>
          <span class="pin {remarks.tone(timing)}" class.hollow={timing == :missed}>
            {turn.number}
          </span>
          "{game.name(turn.start.turn)}’s turn {turn.number}"
        </h3>
        <Snapshot position={turn.start}/>
      </div>
      for i, call in highlight.calls key i { <Call note={call.note} verdict={call.verdict}/> }
    </article>
  }
}

view Snapshot(position: Position) {
  for side in Side.all {
    tooth = position.tooth(side)
    <div class="snapshot {side.name}">
      <p>
        <strong>{game.name(side)}</strong>" {tooth.looseness} / {goal}, soreness {tooth.soreness}"
      </p>
      <div class="bar"><div style.width="{100 * tooth.looseness / goal}%"></div></div>
    </div>
  }
}

view Call(note: Note, verdict: Verdict) {
  live chance = game.odds.chance(note.position, note.actor())

  prospects = grade.prospects(game.odds, note.position) else return

  <div class="call {remarks.tone(verdict)}">
    <header>
      <span class="tag">{verdict.label}</span>
      <strong>{remarks.title(note, game.setup)}</strong>
    </header>
    <p>
      {remarks.explanation(verdict, prospects, @chance)}
      if note.is_changed_by_score(game.odds) { " " <em>"The score changes this one."</em> }
    </p>
    <dl class="options">
      for option in options(note, prospects) {
        <div class.chosen={option.is_chosen}>
          <dt>{option.label}</dt>
          <dd>{figure(option.share, note.position)}</dd>
        </div>
      }
    </dl>
  </div>
}

fn figure(share: Int, position: Position) -> Text {
  worth = game.odds.worth_of_share(position, position.actor(), grade.from_millionths(share))
  match game.unit {
    :buttons => words.average(worth)
    :points => words.points_as_percent(worth)
  }
}

data Option { key label: Text, share: Int, is_chosen: Bool }

fn options(note: Note, prospects: Prospects) -> List<Option> {
  if note.position.phase == :offered {
    return [
      Option { label: "Accept", share: -prospects.accepted, is_chosen: note.choice == :accept },
      Option { label: "Concede", share: -whole_stake, is_chosen: note.choice == :concede },
    ]
  }

  [
    Option { label: "Double", share: prospects.doubling(), is_chosen: note.choice == :double },
    Option { label: "Wait", share: prospects.waiting, is_chosen: note.choice != :double },
  ]
}
