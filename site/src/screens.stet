// Which screen is showing.
import ./game

pub type Screen = welcome | board | review

var chosen = Screen.board

pub live current = if not game.has_started {
  Screen.welcome
} else if @chosen == :review and game.played.decided_races().is_empty() {
  Screen.board
} else {
  @chosen
}

pub fn show(screen: Screen) {
  @chosen = screen
  Window.scroll_to("masthead")
}
