// Which screen is showing.
import ./game

pub type Screen = welcome | board | review

var chosen = Screen.board

// Another tab can start a new match while this one is reviewing the last.
live has_lost_review = @chosen == :review and game.played.decided_races().is_empty()

pub live current = if not game.has_started {
  Screen.welcome
} else if @has_lost_review {
  Screen.board
} else {
  @chosen
}

// Without this, the review would open again as soon as a race had ended.
task close_lost_review {
  run while @has_lost_review

  @chosen = :board
}

pub fn show(screen: Screen) {
  @chosen = screen
  Window.scroll_to("masthead")
}
