// How the page words numbers, treats and the score.
import ./coach/units { is_certain }
import ./record { Setup }
import ./rules/cube { max_stake }
import ./rules/dice { Roll, Treat }
import ./rules/series { Series }

pub table treat_name(treat: Treat) -> Str {
  :wiggle => "Gentle wiggle"
  :apple  => "Apple"
  :toffee => "Sticky toffee"
}

// A chance is only shown as 0% or 100% if it's certain, give or take a rounding error.
pub fn chance_as_percent(chance: F64) -> Text {
  require chance.is_finite()
  claim never panics
  claim (result == "100%") == is_certain(chance)

  if chance <= 1e-9 { return "0%" }
  if is_certain(chance) { return "100%" }
  whole = (chance * 100.0).round().to_int() else panic("a chance is always a number")
  if whole < 1 { "<1%" } else if whole > 99 { ">99%" } else { "{whole}%" }
}

expect [0.0, 0.001, 0.666, 0.999, 1.0].map(chance_as_percent)
  == ["0%", "<1%", "67%", ">99%", "100%"]

pub fn signed(number: Int) -> Text {
  if number > 0 { "+{number}" } else if number < 0 { "−{-number}" } else { "0" }
}

expect [-2, 0, 3].map(signed) == ["−2", "0", "+3"]

pub fn roll_result(roll: Roll) -> Text {
  "{roll.progress()} looser, soreness {signed(roll.soreness())}"
}

pub fn buttons(count: Int) -> Text { count.with_noun("button", "buttons") }

// Rounding can carry a sure loss just below zero.
pub fn points_as_percent(points: F64) -> Text { "{points.abs().to_fixed(2)}%" }

expect [-1e-5, 57.349, 100.0].map(points_as_percent) == ["0.00%", "57.35%", "100.00%"]

// Words a number of buttons, or of percentage points, that's won or lost on average.
pub fn average(worth: F64) -> Text {
  digits = worth.abs().to_fixed(2)
  if digits == "0.00" { digits } else if worth > 0.0 { "+{digits}" } else { "−{digits}" }
}

expect [-1.0, -0.001, 0.666].map(average) == ["−1.00", "0.00", "+0.67"]

pub fn race_title(played: Series) -> Text {
  match played.length {
    :races(count, limit) if limit < max_stake =>
      "Race {played.race_number()} of {count}, limit {limit}"
    :races(count, _) => "Race {played.race_number()} of {count}"
    :first_to(target) => "Race {played.race_number()}, first to {target}"
  }
}

pub fn standing(played: Series, setup: Setup) -> Text {
  leader = played.leader()
    else return if played.is_over() { "The match is a draw" } else { "All square so far" }
  verb = if played.is_over() { "wins the match" } else { "leads" }
  "{setup.name(leader)} {verb} by {buttons(played.lead(leader))}"
}
