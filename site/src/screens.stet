// Which screen is showing.
import ./game

pub type Screen = welcome | board

var chosen = Screen.board

pub live current = if game.has_started { @chosen } else { Screen.welcome }

pub fn show(screen: Screen) {
  @chosen = screen
  Window.scroll_to("masthead")
}
