// One wobbly tooth, and what a roll does to it.
import ./dice { Roll, Treat }

// A tooth comes out once it's this loose.
pub const goal = 24

// Reaching this much soreness is an ouch.
pub const ouch_level = 5

pub type Looseness = Int where 0 <= it <= goal
pub type Soreness = Int where 0 <= it <= ouch_level

pub data Tooth { looseness: Looseness = 0, soreness: Soreness = 0 }

pub fn Tooth.is_out(self) -> Bool { @looseness == goal }
pub fn Tooth.needs_ice(self) -> Bool { @soreness == ouch_level }

// A roll that ends in an ouch loses its progress.
pub fn Tooth.after(self, roll: Roll) -> Tooth {
  claim result.needs_ice() == (@soreness + roll.soreness() >= ouch_level)
  claim result.soreness == (@soreness + roll.soreness()).clamp(0, 5)
  claim if result.needs_ice() {
    result.looseness == @looseness
  } else {
    result.looseness == min(@looseness + roll.progress(), goal)
  }

  // A tooth never tightens, and one that isn't sore always gets looser.
  claim result.looseness >= @looseness
  claim if @soreness == 0 and not @is_out() { result.looseness > @looseness }

  soreness = max(@soreness + roll.soreness(), 0)
  if soreness >= ouch_level { return Tooth { looseness: @looseness, soreness: ouch_level } }
  Tooth { looseness: min(@looseness + roll.progress(), goal), soreness }
}

pub fn Tooth.iced(self) -> Tooth { Tooth { looseness: @looseness } }

pub fn Tooth.ouch_chance(self, treat: Treat) -> F64 { @chance(treat, next => next.needs_ice()) }
pub fn Tooth.out_chance(self, treat: Treat) -> F64 { @chance(treat, next => next.is_out()) }

fn Tooth.chance(self, treat: Treat, happens: fn(Tooth) -> Bool) -> F64 {
  rolls = dice.all_rolls(treat)
  F64(rolls.count(roll => happens(@after(roll)))) / F64(rolls.size)
}
