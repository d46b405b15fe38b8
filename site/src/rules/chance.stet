// Random figures, for inventing coasts, tables and problems.
import random { Rng }
import ./syllabus { Exercise, Level }

// Each of these is drawn from a stream of random numbers of its own.
pub type Purpose = coast | problem(Exercise, Level) | deviation_card | tide_table

pub fn generator(seed: Int, purpose: Purpose) -> Rng { random.stream(seed, stream_for(purpose)) }

// Everything that's published depends on these numbers, so none of them can ever change.
table stream_for(purpose: Purpose) -> Int {
  :coast                         => 0
  :problem(exercise, :navigator) => 16 + Int(exercise)
  :problem(exercise, level)      => 1 + 3 * Int(exercise) + Int(level)
  :deviation_card                => 101
  :tide_table                    => 102
}

pub proof fn streams_never_clash(one: Purpose, other: Purpose) {
  claim if one != other { stream_for(one) != stream_for(other) }
}

pub fn spread(edit rng: Rng, low: F64, high: F64) -> F64 { low + rng.float() * (high - low) }

pub fn either_way(edit rng: Rng, least: Int, most: Int) -> Int {
  size = least + rng.below(most - least + 1)
  if rng.chance(0.5) { size } else { -size }
}
