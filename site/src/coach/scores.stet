// Solves a match to a target, one score at a time.
//
// Every race takes a sibling nearer to the target, so this too starts at the finish and works
// backward. A race is still solved in shares of its stake: 1 is as good as winning the present
// stake, and -1 is as bad as losing it. So a share of 0.01 is a two-hundredth of that gap.
import ../rules/cube { Stake }
import ../rules/position { Position }
import ../rules/score { Score, Target, max_target }
import ../rules/side { Side }
import ./solver { Rise, Solution, Spread, doublings, max_grip }

type Chance = F64 where 0.0 <= it <= 1.0

// A sibling's chances in the match after losing a stake, and after winning it.
pub data Span { losing: Chance, winning: Chance } where losing < winning

pub fn Span.middle(self) -> F64 { (@winning + @losing) / 2.0 }
pub fn Span.half_gap(self) -> F64 { (@winning - @losing) / 2.0 }

// Returns the match chance that this share of the stake comes to.
pub fn Span.at(self, share: F64) -> F64 {
  (1.0 + share) / 2.0 * @winning + (1.0 - share) / 2.0 * @losing
}

fn rise_between(before: Span, doubled: Span) -> Rise {
  Rise {
    base: (doubled.middle() - before.middle()) / before.half_gap(),
    scale: doubled.half_gap() / before.half_gap(),
  }
}

// One sibling's odds at one score. The spans and rises go up from the stake of one button.
pub type Outlook {
  opening_chance: Chance,
  pub readonly solution: Solution,
  spans: List<Span>,
  rises: List<Rise>,
}
  claim @spans.size == max_grip + 1 and @rises.size == max_grip

pub fn Outlook.span(self, stake: Stake) -> Span { @spans[doublings(stake)] }

pub fn Outlook.rise(self, stake: Stake) -> Rise {
  require stake < cube.max_stake

  @rises[doublings(stake)]
}

const outlook_count = 4 * max_target * max_target

// An outlook's place goes by the score as that sibling sees it, so neither seat is favored.
fn place_of(score: Score, side: Side) -> Int {
  needs = (score.needs(side) - 1) * max_target + score.needs(side.other()) - 1
  4 * needs + (if score.first == side { 2 } else { 0 }) + (if score.is_quiet { 1 } else { 0 })
}

pub type Scores { outlooks: List<Outlook?> }
  claim @outlooks.size == outlook_count

// Nothing has been solved yet.
pub fn Scores.new() -> Scores { Scores { outlooks: List.filled(outlook_count, none) } }

pub fn Scores.has(self, score: Score) -> Bool {
  @outlooks[place_of(score, :left)] is not none and @outlooks[place_of(score, :right)] is not none
}

pub fn Scores.outlook(self, score: Score, side: Side) -> read Outlook {
  require @has(score)

  @outlooks[place_of(score, side)] else panic("both siblings have an outlook")
}

pub fn solve(for_buttons: Solution, target: Target) -> Scores {
  spreads = solver.all_options()
  var scores = Scores()

  // Scores at which the sibling on the right goes first are the same ones, seen from the other
  // seat. A race leaves a smaller sum of needs, so all that can follow a score is solved before it.
  for total in 2..=2 * target {
    for left_needs in max(1, total - target)..=min(total - 1, target) {
      score = Score { left_needs, right_needs: total - left_needs, first: :left }
      scores.add(score, spreads, for_buttons)
      if score.has_one_short() {
        scores.add(Score { ..score, is_quiet: true }, spreads, for_buttons)
      }
    }
  }

  scores
}

fn Scores.add(edit self, score: Score, spreads: [List<Spread>], for_buttons: Solution) {
  solutions = solver.solve_at_score(spreads, for_buttons, (side, stake) => {
    if score.lets_double(side, stake) { @rise_at(score, side, stake) } else { none }
  })

  opening = Position.opening(:left)
  share = solutions.0.share(opening.tooth(:left), opening.tooth(:right), opening.cube, :left)
  for (side, solution, own_share) in [
    (Side.left, solutions.0, share),
    (Side.right, solutions.1, -share),
  ] {
    outlook = Outlook {
      opening_chance: @span_at(score, side, 1).at(own_share),
      solution,
      spans: List.filled_by(max_grip + 1, grip => @span_at(score, side, 1 << grip)),
      rises: List.filled_by(max_grip, grip => @rise_at(score, side, 1 << grip)),
    }

    @outlooks[place_of(score, side)] = outlook
  }
}

fn Scores.rise_at(self, score: Score, side: Side, stake: Stake) -> Rise {
  rise_between(@span_at(score, side, stake), @span_at(score, side, 2 * stake))
}

// Spare buttons count for nothing, since the match is then simply won or lost.
fn Scores.span_at(self, score: Score, side: Side, stake: Stake) -> Span {
  Span {
    losing: score.after(side.other(), stake).map(next => @outlook(next, side).opening_chance)
      else 0.0,
    winning: score.after(side, stake).map(next => @outlook(next, side).opening_chance) else 1.0,
  }
}
