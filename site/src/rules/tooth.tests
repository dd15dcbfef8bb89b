// Progress 8 and soreness 2.
const big_toffee = Roll { treat: :toffee, progress_face: 5, soreness_face: 2 }

test "a roll loosens a tooth and makes it sore" {
  expect Tooth { looseness: 3, soreness: 2 }.after(big_toffee)
    == Tooth { looseness: 11, soreness: 4 }
}

test "an ouch loses the roll, even one that would have won" {
  expect Tooth { looseness: 20, soreness: 2 }.after(big_toffee).is_out()
  expect Tooth { looseness: 20, soreness: 3 }.after(big_toffee)
    == Tooth { looseness: 20, soreness: 5 }
}

test "a wiggle soothes, but not below zero" {
  soothing = Roll { treat: :wiggle, progress_face: 0, soreness_face: 0 }
  expect Tooth { soreness: 3 }.after(soothing) == Tooth { looseness: 1, soreness: 1 }
  expect Tooth { soreness: 1 }.after(soothing) == Tooth { looseness: 1, soreness: 0 }
}

test "the chances of an ouch and of coming out" {
  tooth = Tooth { looseness: 18, soreness: 2 }
  expect tooth.ouch_chance(:apple) == 0.0 and tooth.out_chance(:apple) == 0.0
  expect tooth.ouch_chance(:toffee) == 2.0 / 6.0
  expect tooth.out_chance(:toffee) == 12.0 / 36.0
  expect Tooth { looseness: 23, soreness: 4 }.out_chance(:toffee) == 1.0 / 6.0
}
