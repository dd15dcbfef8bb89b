// The course of a race. A line follows the winning chances, and a strip for each sibling shows on
// which turns a double was right. The words are HTML laid over the line, so that they keep their
// size on a phone, where the chart scrolls sideways if its turns don't fit.
import ../coach/calls { Moment }
import ../coach/grade { Advice }
import ../coach/turns { Turn }
import ../game
import ../rules/position { Position }
import ../rules/side { Side }
import ./remarks

pub view Chart(turns: [Turn], moments: [Moment], ending: Position) {
  live positions = turns.map(turn => turn.start) + [ending]

  <figure class="chart" style.--columns={@positions.size}>
    <div class="course" role="group" aria-label="The race, turn by turn" tabindex="0">
      <Strip turns={turns} side={:left}/>
      <div class="plot">
        <Line positions={@positions}/>
        for side in Side.all {
          <span class="edge {side.name}">"{game.name(side)} is sure to win"</span>
        }
        <Markers moments={moments} columns={@positions.size}/>
      </div>
      <Strip turns={turns} side={:right}/>
    </div>
    <figcaption>
      <strong>"The coach’s call on each turn:"</strong>
      for advice in Advice.all {
        <span><i class="advice {advice.name}"></i>{advice.label}</span>
      }
    </figcaption>
  </figure>
}

// These are percentages of the plot, from its top left corner.
fn across(column: Int, columns: Int) -> F64 { 100.0 * (F64(column) + 0.5) / F64(columns) }
fn down(position: Position) -> F64 { 100.0 * game.odds.chance(position, :right) }

view Line(positions: [Position]) {
  live points = List
    .filled_by(positions.size, i => {
      "{across(i, positions.size).to_fixed(1)},{down(positions[i]).to_fixed(1)}"
    })
    .join(" ")
  live margin = across(0, positions.size)

  <svg
    viewBox="0 0 100 100"
    preserveAspectRatio="none"
    role="img"
    aria-label="The winning chances, turn by turn"
  >
    <linearGradient id="lead" gradientUnits="userSpaceOnUse" x1="0" y1="0" x2="0" y2="100">
      for side in Side.all { <stop class={side.name} offset="0.5"/> }
    </linearGradient>
    <polygon fill="url(#lead)" points="{@margin},50 {@points} {100.0 - @margin},50"/>
    <path class="guides" d="M0 0H100M0 25H100M0 50H100M0 75H100M0 100H100"/>
    <polyline points={@points}/>
  </svg>
}

// Each marker has its turn's number, and a stem that leads to that turn in the sibling's strip.
view Markers(moments: [Moment], columns: Int) {
  for moment in moments {
    (turn, verdict) = (moment.turn, moment.timing)
    (x, y) = (across(moment.column, columns).round_to(1), down(turn.start).round_to(1))
    <div
      class="stem {remarks.tone(verdict)} {turn.start.turn.name}"
      style.left="{x}%"
      style.--y="{y}%"
    ></div>
    <div
      class="marker {remarks.tone(verdict)}"
      class.high={y < 50.0}
      style.left="{x}%"
      style.top="{y}%"
    >
      <span class="pin" class.hollow={verdict == :missed}>{turn.number}</span>
      if verdict != :missed {
        <div class="room" style.--room={room_at(moment.column, moments, columns)}>
          <span class="tag">{verdict.label}</span>
        </div>
      }
    </div>
  }
}

// Returns how many columns wide a marker's label may be. It's centered on its own column, and may
// reach to the chart's end, or halfway to another marker.
fn room_at(column: Int, moments: [Moment], columns: Int) -> Int {
  var room = 2 * min(column, columns - 1 - column) + 1
  for other in moments {
    if other.column != column { room = min(room, (other.column - column).abs()) }
  }

  room
}

view Strip(turns: [Turn], side: Side) {
  <div class="strip {side.name}">
    <strong>"{game.name(side)}’s turns"</strong>
    for i, turn in turns key i {
      if turn.start.turn != side { continue }
      advice = grade.advice(game.odds, turn.start)
      <span
        class="advice {advice.name}"
        style.grid-column={i + 1}
        role="img"
        aria-label="Turn {turn.number}: {advice.label}"
      >
        {turn.number}
      </span>
    }
  </div>
}
