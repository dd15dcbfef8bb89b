// What the coach says about each doubling decision, and about the match.
import ../coach/grade { Prospects, Verdict }
import ../coach/notes { Note }
import ../coach/tally { Costs }
import ../coach/units { Unit }
import ../record { Setup }
import ../rules/side { Side }
import ../words

pub table tone(verdict: Verdict) -> Literal {
  :early                                    => "early"
  :late or :missed                          => "late"
  :bad_accept or :bad_concede or :bad_treat => "bad"
  :just_right or :waited or :good_accept or :good_concede or :good_treat => "good"
}

pub fn title(note: Note, setup: Setup) -> Text {
  (name, stake) = (setup.name(note.actor()), note.position.cube.stake)
  match note.choice {
    :double => "{name} doubled to {2 * stake}"
    :accept => "{name} accepted"
    :concede => "{name} conceded {stake}"
    :roll(_) | :rest => "{name} didn’t double"
  }
}

pub fn explanation(verdict: Verdict, prospects: Prospects, chance: F64) -> Text {
  odds = "With a winning chance of {words.chance_as_percent(chance)}"
  match verdict {
    :early if chance < 0.5 => "{odds}, this only raised the price of a likely loss."
    :early => "{odds}, the lead wasn’t yet worth handing over the cube."
    :just_right if prospects.grade_wait().verdict == :waited =>
      "{odds}, doubling and waiting were about equally good."
    :just_right if prospects.should_accept() =>
      "{odds}, it was time to raise the stake, before a good roll scared the other side off."
    :just_right => "{odds}, it was time to collect, and not allow a free shot at a comeback."
    :late => "{odds}, this was sound, but it was already due one roll earlier."
    :missed if prospects.should_accept() => "{odds}, this race was worth playing for twice as much."
    :missed => "{odds}, a double should have ended the race on the spot."
    :good_accept | :good_concede if prospects.is_close_answer() =>
      "{odds}, either answer was about as good."
    :good_accept | :bad_concede => "{odds}, playing on was a better deal than paying up."
    :good_concede | :bad_accept => "{odds}, paying up was cheaper than playing on."
    :waited | :good_treat | :bad_treat => ""
  }
}

// A smaller gap than this, in millionths, doesn't make either sibling the better player.
table even_play(unit: Unit) -> Int {
  :buttons => 50_000
  :points  => 500_000
}

// A sibling whose mistakes cost more millionths than this in an average race isn't praised.
table good_play(unit: Unit) -> Int {
  :buttons => 250_000
  :points  => 2_000_000
}

pub fn overall(
  left: Costs,
  right: Costs,
  unit: Unit,
  finished_races: Int,
  leader: Side?,
  setup: Setup,
) -> Text {
  praise_limit = good_play(unit) * finished_races
  if (left.total() - right.total()).abs() < even_play(unit) {
    return if max(left.mistakes(), right.mistakes()) <= praise_limit {
      "You chose equally well, so the dice did the talking."
    } else {
      "Your mistakes canceled out, so the dice did the talking."
    }
  }

  (better, own) = if left.total() < right.total() { (Side.left, left) } else { (Side.right, right) }
  ending = if leader == better {
    "and has the buttons to show for it."
  } else if own.mistakes() <= praise_limit {
    "but the dice had other ideas. Keep choosing like that, and the buttons will come."
  } else {
    "but the dice had other ideas."
  }

  "{setup.name(better)} made the better choices, {ending}"
}
