// The doubling cube, which shows the stake and says who may double it.
import ./side { Side }

pub const max_stake = 64
pub const min_limit = 4

// A number of buttons, which is always a power of two.
pub type Stake = Int where it is 1 | 2 | 4 | 8 | 16 | 32 | 64

// The most that a race may cost. It needn't be a stake: under a limit of 10, doubling stops at 8.
pub type Limit = Int where min_limit <= it <= max_stake

pub fn can_double(stake: Stake, limit: Limit) -> Bool { 2 * stake <= limit }

pub fn highest_stake(limit: Limit) -> Stake {
  claim result <= limit < 2 * result

  var stake: Stake = 1
  while can_double(stake, limit) { stake *= 2 }
  stake
}

// The owner is whoever last accepted a double. Until someone has, the cube is in the middle.
pub type Cube { pub readonly stake: Stake, pub readonly owner: Side?, pub readonly limit: Limit }
  claim (@owner is none) == (@stake == 1)
  claim @stake <= @limit

pub fn Cube.new(limit: Limit = max_stake) -> Cube { Cube { stake: 1, owner: none, limit } }

pub fn Cube.can_go_higher(self) -> Bool { can_double(@stake, @limit) }

pub fn Cube.is_open_to(self, side: Side) -> Bool { @can_go_higher() and @owner != side.other() }

pub fn Cube.accepted_by(self, side: Side) -> Cube {
  require @is_open_to(side.other())
  claim result.stake == 2 * @stake and result.owner == side and result.limit == @limit

  Cube { stake: @stake * 2, owner: side, limit: @limit }
}
