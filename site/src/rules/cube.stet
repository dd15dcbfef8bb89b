// The doubling cube, which shows the stake and says who may double it.
import ./side { Side }

pub const max_stake = 64

// A number of buttons, which is always a power of two.
pub type Stake = Int where it is 1 | 2 | 4 | 8 | 16 | 32 | 64

// The owner is whoever last accepted a double. Until someone has, the cube is in the middle.
pub type Cube { pub readonly stake: Stake, pub readonly owner: Side? }
  claim (@owner is none) == (@stake == 1)

pub fn Cube.new() -> Cube { Cube { stake: 1, owner: none } }

pub fn Cube.is_open_to(self, side: Side) -> Bool { @stake < max_stake and @owner != side.other() }

pub fn Cube.accepted_by(self, side: Side) -> Cube {
  require @is_open_to(side.other())
  claim result.stake == 2 * @stake and result.owner == side

  Cube { stake: @stake * 2, owner: side }
}
