import ./board/board { Board }
import ./game
import ./screens
import ./welcome { Welcome }

view Page() {
  <main class="page">
    <Masthead/>
    match screens.current {
      :welcome => <Welcome/>
      :board => <Board/>
    }
  </main>
}

view Masthead() {
  <header class="masthead" id="masthead">
    <h1>"Double the Tooth Money"</h1>
    if screens.current != :welcome {
      <button class="ghost" on.click={screens.show(:welcome)}>"New match"</button>
    } else if game.has_started {
      <button class="ghost" on.click={screens.show(:board)}>"Back to the match"</button>
    }
  </header>
}
