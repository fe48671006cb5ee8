// Where the seeds of a valley's ground, a walk's errors and a party of hikers come from. Tests fix
// them, so that a game goes the same way each time.
pub port Luck {
  seed() -> u64
}

// Nobody may choose a seed or guess one, since whoever knew it could work out the ground.
pub data RealLuck {}

pub RealLuck is Luck {
  fn seed(self) -> u64 { Random.bytes(8).load_le64(0) }
}

default Luck = RealLuck {}
