// The three treats, and the pair of dice that each one is rolled with.
import json { Json }

pub type Treat = wiggle | apple | toffee
Treat is Json

pub const face_count = 6

// Which side of a die came up, whatever is printed on it.
pub type Face = Int where 0 <= it < face_count

pub table progress_die(treat: Treat) -> [Int; 6] {
  :wiggle => [1, 1, 1, 1, 2, 2]
  :apple  => [2, 2, 3, 3, 4, 5]
  :toffee => [1, 2, 4, 6, 7, 8]
}

pub table soreness_die(treat: Treat) -> [Int; 6] {
  :wiggle => [-2, -1, -1, -1, 0, 0]
  :apple  => [0, 0, 1, 1, 1, 2]
  :toffee => [0, 1, 2, 2, 3, 4]
}

pub data Roll { treat: Treat, progress_face: Face, soreness_face: Face }
Roll is Json

pub fn Roll.progress(self) -> Int { progress_die(@treat)[@progress_face] }
pub fn Roll.soreness(self) -> Int { soreness_die(@treat)[@soreness_face] }

// Returns the 36 ways that a treat's dice can fall, which are equally likely.
pub fn all_rolls(treat: Treat) -> List<Roll> {
  claim never panics
  claim result.size == 36
  claim every i, roll in result {
    roll.treat == treat and roll.progress_face == i / 6 and roll.soreness_face == i % 6
  }

  var rolls = List<Roll>()
  for progress_face in 0..face_count {
    for soreness_face in 0..face_count { rolls.push(Roll { treat, progress_face, soreness_face }) }
  }

  rolls
}
