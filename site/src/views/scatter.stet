// Places stars and craters at random, the same way for the same seed.
import random

// Each number is from 0 to 1. Most spots are small, as most stars and craters are.
pub data Spot { x: F64, y: F64, size: F64 }

pub fn spots(seed: Int, count: Size) -> List<Spot> {
  var rng = random.new(seed), found = List<Spot>()
  for _ in 0..count {
    found.push(Spot { x: rng.float(), y: rng.float(), size: rng.float().powi(4) })
  }

  found
}
