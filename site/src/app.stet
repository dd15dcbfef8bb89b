import icons { Icon }
import widgets/dialog
import widgets/shortcuts
import widgets/tooltips
import ./board/board { Board }
import ./game
import ./help { Help }
import ./keys
import ./preferences
import ./review/review { Review }
import ./screens
import ./welcome { Welcome }

// The match is only ever written by `save`, which leaves another tab's newer match alone.
claim never uses Storage.set except [game.save, preferences.show_odds, preferences.toggle_sound]

// A match is only replaced from the first screen, or by a rematch that the player has agreed to.
claim never uses game.start except [Welcome, game.rematch]
claim before game.rematch(_) { dialog.confirm returned true }

view Page() {
  var listener = shortcuts.Listener()

  fn press(event: KeyEvent) {
    // A key that's held down would otherwise go on to play the other sibling's turns.
    if event.repeat or screens.current != :board { return }
    if @listener.press(event, keys.commands) is some(action) { keys.run(action) }
  }

  <main class="page" on.keydown={press(event)}>
    <Masthead/>
    match screens.current {
      :welcome => <Welcome/>
      :board => <Board/>
      :review => <Review/>
    }
    <dialog.ConfirmDialog/>
    <tooltips.Tooltips/>
  </main>
}

view Masthead() {
  var shows_help = false

  <header class="masthead" id="masthead">
    <h1>"Double the Tooth Money"</h1>
    if screens.current == :board {
      <button class="ghost" on.click={screens.show(:welcome)}>"New match"</button>
    } else if game.has_started {
      <button class="ghost" on.click={screens.show(:board)}>"Back to the match"</button>
    }
    <button
      class="ghost icon"
      aria-label="Sound"
      data-tip="Sound"
      aria-pressed={preferences.plays_sound}
      on.click={preferences.toggle_sound()}
    >
      <Icon name={if preferences.plays_sound { icons.volume_2 } else { icons.volume_x }}/>
    </button>
    <button class="ghost icon" aria-label="Rules" data-tip="Rules" on.click={@shows_help = true}>
      <Icon name={icons.book_open}/>
    </button>
  </header>
  if @shows_help { <Help on.close={@shows_help = false}/> }
}
