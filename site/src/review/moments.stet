// A card for each turn in which a double was offered or missed.
import ../coach/calls { Call, Moment }
import ../coach/grade { Prospects, ShareInMillionths, whole_stake }
import ../coach/notes { Note }
import ../game
import ../rules/position { Position }
import ../rules/side { Side }
import ../rules/tooth { goal }
import ../words
import ./remarks

pub view MomentCards(moments: [Moment]) {
  if moments.is_empty() {
    <p>"Nobody doubled in this race, and nobody needed to."</p>
  }
  for moment in moments {
    (turn, timing) = (moment.turn, moment.timing)
    <article class="moment">
      <div class="scene">
        <h3>
          <span class="pin {remarks.tone(timing)}" class.hollow={timing == :missed}>
            {turn.number}
          </span>
          "{game.name(turn.start.turn)}’s turn {turn.number}"
        </h3>
        <Snapshot position={turn.start}/>
      </div>
      for i, call in moment.calls key i { <CallCard call={call}/> }
    </article>
  }
}

view Snapshot(position: Position) {
  for side in Side.all {
    tooth = position.tooth(side)
    <div class="snapshot {side.name}">
      <p>
        <strong>{game.name(side)}</strong>" {tooth.looseness} / {goal}, soreness {tooth.soreness}"
      </p>
      <div class="bar"><div style.width="{100 * tooth.looseness / goal}%"></div></div>
    </div>
  }
}

view CallCard(call: Call) {
  live chance = game.odds.chance(call.note.position, call.note.actor())

  (note, verdict) = (call.note, call.verdict)
  prospects = grade.prospects(game.odds, note.position) else return

  <div class="call {remarks.tone(verdict)}">
    <header>
      <span class="tag">{verdict.label}</span>
      <strong>{remarks.title(note, game.setup)}</strong>
    </header>
    <p>
      {remarks.explanation(verdict, prospects, @chance)}
      if note.is_changed_by_score(game.odds) { " " <em>"The score changes this one."</em> }
    </p>
    <dl class="options">
      for option in options(note, prospects) {
        <div class.chosen={option.is_chosen}>
          <dt>{option.label}</dt>
          <dd>{figure(option.millionths, note.position)}</dd>
        </div>
      }
    </dl>
  </div>
}

fn figure(millionths: ShareInMillionths, position: Position) -> Text {
  share = grade.from_millionths(millionths)
  worth = game.odds.worth_of_share(position, position.actor(), share)
  match game.unit {
    :buttons => words.average(worth)
    :points => words.points_as_percent(worth)
  }
}

data Option { key label: Text, millionths: ShareInMillionths, is_chosen: Bool }

fn options(note: Note, prospects: Prospects) -> List<Option> {
  if note.position.phase == :offered {
    return [
      Option {
        label: "Accept",
        millionths: -prospects.accepted,
        is_chosen: note.choice == :accept,
      },
      Option { label: "Concede", millionths: -whole_stake, is_chosen: note.choice == :concede },
    ]
  }

  [
    Option { label: "Double", millionths: prospects.doubling(), is_chosen: note.choice == :double },
    Option { label: "Wait", millionths: prospects.waiting, is_chosen: note.choice != :double },
  ]
}
