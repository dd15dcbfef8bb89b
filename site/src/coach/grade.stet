// Grades one decision. Nothing here is ever told how the dice fell afterward.
import ../rules/dice { Treat }
import ../rules/position { Position }
import ./odds { Odds, max_share }

// Shares are compared in whole millionths, so that a true tie isn't broken by rounding.
pub const whole_stake = 1_000_000
pub type ShareInMillionths = Int where -max_share * whole_stake <= it <= max_share * whole_stake

// A choice that gives up no more than a hundredth of the stake is too close to call a mistake.
const slack = 10_000

pub table Verdict | label: Str             | is_mistake: Bool {
  early           | "Early"                | true
  just_right      | "Just right"           | false
  // A late offer is sound in itself. Any cost is charged to the turn that missed the double.
  late            | "Late"                 | false
  missed          | "Missed double"        | true
  waited          | "Right to wait"        | false
  good_accept     | "Right to accept"      | false
  bad_accept      | "Should have conceded" | true
  good_concede    | "Right to concede"     | false
  bad_concede     | "Should have accepted" | true
  good_treat      | "Good choice"          | false
  bad_treat       | "Weak choice"          | true
}

// The cost is how much less the choice wins on average than the best one does, in millionths of the
// stake.
pub data Grade { verdict: Verdict, cost: Int }
  where cost >= 0 and verdict.is_mistake == (cost > slack)

fn compare(
  chosen: ShareInMillionths,
  other: ShareInMillionths,
  good: Verdict,
  bad: Verdict,
) -> Grade {
  require bad.is_mistake and not good.is_mistake

  cost = max(other - chosen, 0)
  Grade { verdict: if cost > slack { bad } else { good }, cost }
}

fn in_millionths(share: F64) -> ShareInMillionths {
  require share.abs() <= F64(max_share)
  claim never panics
  claim (F64(result) - share * 1e6).abs() <= 0.501

  (share * F64(whole_stake)).round().to_int() else panic("a share is always a number")
}

// Turns millionths of a stake, a button or a percentage point into whole ones.
pub fn from_millionths(millionths: Int) -> F64 { F64(millionths) / 1e6 }

fn treat_millionths(odds: Odds, position: Position, treat: Treat) -> ShareInMillionths {
  require odds.covers(position) and position.can_roll()
  claim never panics

  in_millionths(odds.share_of_treat(position, treat))
}

spec fn best_millionths(odds: Odds, position: Position) -> Int {
  max(
    treat_millionths(odds, position, :wiggle),
    max(treat_millionths(odds, position, :apple), treat_millionths(odds, position, :toffee)),
  )
}

// Where treats win equally many buttons, as they do when a concession is coming anyway, this is
// the one that's best for the tooth.
pub fn best_treat(odds: Odds, position: Position) -> Treat {
  require odds.covers(position) and position.can_roll()
  claim never panics
  claim treat_millionths(odds, position, result) == best_millionths(odds, position)

  millionths = Treat.all.map(treat => treat_millionths(odds, position, treat))
  tied = Treat.all.filter(treat => millionths[Int(treat)] == millionths.max())
  best = tied.max_by(treat => {
    dice.all_rolls(treat).sum(roll => odds.chance(position.after(:roll(roll)), position.turn))
  })

  best else panic("there are three treats")
}

pub fn grade_treat(odds: Odds, position: Position, treat: Treat) -> Grade {
  require odds.covers(position) and position.can_roll()
  claim never panics
  claim result.cost == best_millionths(odds, position) - treat_millionths(odds, position, treat)
  claim result.verdict == if result.cost > 10_000 { Verdict.bad_treat } else { Verdict.good_treat }

  best = treat_millionths(odds, position, best_treat(odds, position))
  compare(treat_millionths(odds, position, treat), best, :good_treat, :bad_treat)
}

// What a sibling who may double wins on average by waiting, and by a double that's accepted.
// One that's conceded wins the whole stake.
pub data Prospects { waiting: ShareInMillionths, accepted: ShareInMillionths }

// Returns none unless a double could be offered here, or has just been.
pub fn prospects(odds: Odds, position: Position) -> Prospects? {
  require odds.covers(position)
  claim never panics
  claim (result is not none) == (position.phase == :offered or position.allows(:double))

  // An offer and its answer are weighed by the same figures, which are those of whoever offers.
  claim if result is some(found) {
    turn_start = Position(
      position.tooth(:left),
      position.tooth(:right),
      position.turn,
      position.cube,
      score: position.score,
    )
    offered = turn_start.after(:double)
    found.waiting == best_millionths(odds, turn_start)
      and found.accepted == in_millionths(odds.share_if_accepted(offered))
      and if position.score is none {
        found.accepted == in_millionths(2.0 * odds.share(offered.after(:accept), position.turn))
      }
  }

  start = position.before_offer()
  if not start.allows(:double) { return none }
  Prospects {
    waiting: treat_millionths(odds, start, best_treat(odds, start)),
    accepted: in_millionths(odds.share_if_accepted(start.after(:double))),
  }
}

// An offer is judged against the best answer to it, and not the answer that it happened to get.
pub fn Prospects.doubling(self) -> ShareInMillionths { min(@accepted, whole_stake) }

// An offer is late if it's sound, but a double was already due at the sibling's previous roll.
pub fn Prospects.grade_offer(self, was_due: Bool) -> Grade {
  claim result.cost == max(@waiting - min(@accepted, 1_000_000), 0)
  claim (result.verdict == :early) == (@waiting - min(@accepted, 1_000_000) > 10_000)
  claim if result.verdict != :early {
    result.verdict == if was_due { Verdict.late } else { Verdict.just_right }
  }

  compare(@doubling(), @waiting, if was_due { :late } else { :just_right }, :early)
}

// A double is missed if it beats waiting by over a hundredth of the stake, however it's answered.
pub fn Prospects.grade_wait(self) -> Grade {
  claim result.cost == max(min(@accepted, 1_000_000) - @waiting, 0)
  claim result.verdict
    == if @accepted - @waiting > 10_000 and 1_000_000 - @waiting > 10_000 {
      Verdict.missed
    } else {
      Verdict.waited
    }

  compare(@waiting, @doubling(), :waited, :missed)
}

// Accepting is a mistake if it loses over a hundredth more than the stake that conceding would.
pub fn Prospects.grade_accept(self) -> Grade {
  claim result.cost == max(@accepted - 1_000_000, 0)
  claim result.verdict
    == if @accepted > 1_010_000 { Verdict.bad_accept } else { Verdict.good_accept }

  compare(-@accepted, -whole_stake, :good_accept, :bad_accept)
}

// Conceding is a mistake if playing on would have saved over a hundredth of the stake.
pub fn Prospects.grade_concede(self) -> Grade {
  claim result.cost == max(1_000_000 - @accepted, 0)
  claim result.verdict
    == if @accepted < 990_000 { Verdict.bad_concede } else { Verdict.good_concede }

  compare(-whole_stake, -@accepted, :good_concede, :bad_concede)
}

pub fn Prospects.should_accept(self) -> Bool { @grade_accept().cost == 0 }

pub fn Prospects.is_close_answer(self) -> Bool { (@accepted - whole_stake).abs() <= slack }

// The coach never scolds a sibling whichever way they choose.
pub proof fn some_choice_is_right(prospects: Prospects, was_due: Bool) {
  claim prospects.grade_offer(was_due).cost == 0 or prospects.grade_wait().cost == 0
  claim prospects.grade_accept().cost == 0 or prospects.grade_concede().cost == 0
}

pub table Advice | label: Str {
  barred         | "Can’t double"
  wait           | "Too early"
  close          | "Wait, but it’s close"
  raise          | "Double: the other should accept"
  collect        | "Double: the other should concede"
}

// Returns what both siblings should do about the cube in this turn.
pub fn advice(odds: Odds, position: Position) -> Advice {
  found = prospects(odds, position) else return :barred
  offer = found.grade_offer(false)
  if offer.verdict == :early { return :wait }
  if offer.cost > 0 { return :close }
  if found.should_accept() { :raise } else { :collect }
}

// Doing what the coach advised costs nothing, and she only says "can't" if that's so.
pub proof fn advice_is_safe(odds: Odds, position: Position, was_due: Bool) {
  require odds.covers(position)

  claim (advice(odds, position) == :barred)
    == (position.phase != :offered and not position.allows(:double))
  claim if prospects(odds, position) is some(found) {
    match advice(odds, position) {
      :barred => false
      :wait => found.grade_wait().cost == 0 and found.grade_offer(was_due).verdict == :early
      :close => found.grade_wait().cost == 0 and found.grade_offer(was_due).verdict != :early
      :raise => found.grade_offer(was_due).cost == 0 and found.grade_accept().cost == 0
      :collect => found.grade_offer(was_due).cost == 0 and found.grade_concede().cost == 0
    }
  }
}
