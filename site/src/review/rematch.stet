// Only one match is kept, so a rematch asks before it takes the last one's place.
import widgets/dialog
import ../game
import ../screens

pub action ask() {
  skip if running

  finished = game.record
  is_agreed = await dialog.confirm(
    "Start a rematch?",
    detail: "This match’s review will be lost.",
    accept: "Start the rematch",
    decline: "Keep the review",
    is_destructive: true,
  )
  if not is_agreed { return }
  game.rematch(finished)
  screens.show(:board)
}

// The question was about the match that another tab has now replaced.
task close_question {
  restart on game.record

  ask.stop()
}
