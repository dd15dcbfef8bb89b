// The siblings that the computer can play. Two of them have habits that a good player can exploit.
import json { Json }
import ../rules/dice { Treat }
import ../rules/position { Position }
import ./grade
import ./notes { Choice }
import ./odds { Odds }

pub table Rival | first_name: Str | age: Int | habit: Str {
  pip           | "Pip"           | 6        | "Lives on toffee, doubles on a whim, and hates to give up."
  mabel         | "Mabel"         | 8        | "Never risks an ouch, waits too long, and scares easily."
  otto          | "Otto"          | 11       | "Has done the sums. All of them. Makes no mistakes."
}

Rival is Json

pub fn Rival.choose(self, odds: Odds, position: Position) -> Choice {
  require odds.covers(position) and position.phase != :over

  // The page drops a move that isn't allowed, and the match would then be stuck.
  claim position.allows(result.with_dice(0, 0))
  claim never panics

  if position.phase == :offered {
    return if @accepts(odds, position) { :accept } else { :concede }
  }

  if position.allows(:rest) { return :rest }
  if position.allows(:double) and @doubles(odds, position) { return :double }
  :roll(@pick_treat(odds, position))
}

// Whatever Otto chooses, the coach finds that it gave nothing away.
pub proof fn otto_is_perfect(odds: Odds, position: Position) {
  require odds.covers(position) and position.phase != :over

  claim if Rival.otto.choose(odds, position) returns choice
      and grade.prospects(odds, position) is some(prospects) {
    match choice {
      :double => prospects.grade_offer(false).cost == 0
      :accept => prospects.grade_accept().cost == 0
      :concede => prospects.grade_concede().cost == 0
      :roll(_) | :rest => prospects.grade_wait().cost == 0
    }
  }

  claim if Rival.otto.choose(odds, position) returns choice and choice is :roll(treat) {
    grade.grade_treat(odds, position, treat).cost == 0
  }
}

// Wherever the score leaves them the same choices, Pip and Mabel make the one that they would for
// buttons.
pub proof fn habits_ignore_the_score(rival: Rival, odds: Odds, position: Position) {
  require rival != :otto and position.phase != :over and odds.covers(position)

  spec habit = rival.choose(odds, position.for_buttons())
  claim if position.allows(habit.with_dice(0, 0)) { rival.choose(odds, position) == habit }
}

fn Rival.doubles(self, odds: Odds, position: Position) -> Bool {
  chance = odds.chance(position, position.actor())
  match self {
    :pip => chance >= 0.56
    :mabel => chance >= 0.88
    :otto =>
      grade.prospects(odds, position) is some(prospects) and prospects.grade_offer(false).cost == 0
  }
}

fn Rival.accepts(self, odds: Odds, position: Position) -> Bool {
  chance = odds.chance(position, position.actor())
  match self {
    :pip => chance >= 0.08
    :mabel => chance >= 0.38
    :otto => grade.prospects(odds, position) is some(prospects) and prospects.should_accept()
  }
}

fn Rival.pick_treat(self, odds: Odds, position: Position) -> Treat {
  tooth = position.tooth(position.turn)

  // Only Otto minds the score.
  best = grade.best_treat(odds, if self == :otto { position } else { position.for_buttons() })
  match self {
    :pip if tooth.out_chance(best) == 0.0 => :toffee
    :mabel if tooth.ouch_chance(best) > 0.0 => if tooth.ouch_chance(:apple) > 0.0 {
      :wiggle
    } else {
      :apple
    }
    else => best
  }
}
