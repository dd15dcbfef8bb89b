// The two siblings are known by where they sit.
pub type Side = left | right

pub fn Side.other(self) -> Side {
  claim result != self

  if self == :left { :right } else { :left }
}
