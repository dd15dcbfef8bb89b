// The screen on which a match is played.
import ../game
import ./sibling { Sibling }
import ./story
import ./track { Track }
import ./treats { Treats }

pub view Board() {
  <div class="stage sheet">
    <Sibling side={:left}/>
    <p class="race-number">"Race {game.played.race_number()} of {game.played.race_count}"</p>
    <Sibling side={:right}/>
  </div>
  <Track/>
  <div class="prompt {game.position.actor().name}">
    <div role="status">
      <p>{story.what_happened(game.played.current, game.setup)}</p>
      <h2>{story.what_is_next(game.position, game.setup)}</h2>
    </div>
    <div class="answers"><Answers/></div>
  </div>
  <Treats/>
}

view Answers() {
  if game.played.has_next_race() {
    <button class="chunky gold" on.click={game.start_next_race()}>"Next race"</button>
  }
}
