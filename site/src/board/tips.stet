// What the coach says when she's asked during a race.
import ../coach/notes { Choice }
import ../coach/odds { Odds }
import ../coach/rivals { Rival }
import ../coach/warnings { Warning }
import ../rules/position { Position }
import ../rules/series { Series }
import ../rules/side { Side }
import ../words

// The coach advises what Otto would do, since that's proved to give nothing away.
pub fn tip(odds: Odds, played: Series) -> Text {
  spec now = played.position()

  // She warns just when following her would leave a safe match unsafe, unless the race is certain.
  claim if Rival.otto.choose(odds, now) returns choice {
    result.ends_with("That’s best for buttons, but risks a match that’s already yours.")
      == (warnings.is_safe_for(played, now.actor(), now.cube.stake)
        and not warnings.is_safe_for(played, now.actor(), stake_after(now, choice))
        and words.chance_as_percent(odds.chance(now, now.actor())) != "100%")
  }

  // She gives the other warning just when following her would concede a match that could be saved.
  claim if Rival.otto.choose(odds, now) returns choice {
    result.ends_with("That saves buttons, but loses the match.")
      == (choice == :concede and warnings.conceding_loses_the_match(played))
  }

  position = played.position()
  choice = Rival.otto.choose(odds, position)
  chances = chances_of(odds, position, position.actor())
  wording(chances, choice, warnings.warning_on(odds, played, choice))
}

fn wording(chances: Str, choice: Choice, warning: Warning?) -> Text {
  claim every kind: Warning { result.ends_with(kind.sentence) == (warning == kind) }

  said = "Your chance is {chances}. I’d {deed(choice)}."
  if warning is some(given) { "{said} {given.sentence}" } else { said }
}

// Returns the stake that a choice leaves, if any offer that it makes is accepted.
spec fn stake_after(position: Position, choice: Choice) -> Int {
  next = position.after(choice.with_dice(0, 0))
  (if next.phase == :offered { next.after(:accept) } else { next }).cube.stake
}

fn deed(choice: Choice) -> Text {
  match choice {
    :roll(treat) => "just go for the {words.treat_name(treat).lower_ascii()}"
    :double => "double now"
    :accept => "accept"
    :concede => "concede"
    :rest => panic("nobody is asked about the ice pack")
  }
}

pub fn chances_of(odds: Odds, position: Position, side: Side) -> Text {
  in_race = words.chance_as_percent(odds.chance(position, side))
  in_match = odds.match_chance(position, side) else return in_race
  "{in_race} in this race, and {words.chance_as_percent(in_match)} in the match"
}
