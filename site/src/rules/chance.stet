// Random figures, for inventing tables and problems.
import random { Rng }

pub fn spread(edit rng: Rng, low: F64, high: F64) -> F64 { low + rng.float() * (high - low) }

pub fn either_way(edit rng: Rng, least: Int, most: Int) -> Int {
  size = least + rng.below(most - least + 1)
  if rng.chance(0.5) { size } else { -size }
}
