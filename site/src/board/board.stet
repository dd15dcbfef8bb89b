// The screen on which a match is played.
import ../game
import ./answers { Answers }
import ./sibling { Sibling }
import ./sideline { Sideline }
import ./stake { Stake }
import ./story
import ./track { Track }
import ./treats { Treats }

pub view Board() {
  live spotlight = story.spotlight(game.played)

  <div class="stage sheet">
    <Sibling side={:left}/>
    <Stake/>
    <Sibling side={:right}/>
  </div>
  <Track/>
  <div class="prompt" class.left={@spotlight == :left} class.right={@spotlight == :right}>
    <div role="status">
      <p>{story.what_happened(game.played.current, game.setup)}</p>
      <h2>{story.what_is_next(game.played, game.setup)}</h2>
    </div>
    <div class="answers"><Answers/></div>
  </div>
  <Treats/>
  <Sideline/>
}
