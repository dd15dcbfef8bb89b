import ./board/board { Board }
import ./game
import ./review/review { Review }
import ./screens
import ./welcome { Welcome }

view Page() {
  <main class="page">
    <Masthead/>
    match screens.current {
      :welcome => <Welcome/>
      :board => <Board/>
      :review => <Review/>
    }
  </main>
}

view Masthead() {
  <header class="masthead" id="masthead">
    <h1>"Double the Tooth Money"</h1>
    if screens.current != :board and game.has_started {
      <button class="ghost" on.click={screens.show(:board)}>"Back to the match"</button>
    } else if screens.current == :board {
      <button class="ghost" on.click={screens.show(:welcome)}>"New match"</button>
    }
  </header>
}
