// An invented landscape: a grid of heights in metres above the lowest tide.
import random { Rng }
import ../rules/vector { Vector, mile, polar }
import ./sheet

const spacing = 100.0

// The grid overhangs the chart by this many cells, so that contours can close out of sight.
const overhang = 2
pub const columns = 121 + 2 * overhang
pub const rows = 91 + 2 * overhang

const percent_sea = 71

pub data Terrain { heights: List<F64> }

// A bay that opens in any direction, with noise for its coves and headlands.
pub fn Terrain.new(edit rng: Rng) -> Terrain {
  inland = polar(rng.float() * 360.0, 1.0)
  curvature = 0.05 + rng.float() * 0.07
  seed = rng.next()
  heights = List.filled_by(columns * rows, index => {
    offset = (position_of(index) - sheet.middle) / mile
    slope = offset.dot(inland) + curvature * offset.cross(inland).powi(2)
    7.0 * slope + 17.0 * rough_noise(seed, position_of(index) / (2.6 * mile))
  })

  sea_level = heights.sorted()[heights.size * percent_sea / 100]
  Terrain { heights: heights.map(height => height - sea_level) }
}

pub fn position_of(index: Int) -> Vector {
  Vector { x: F64(index % columns - overhang), y: F64(index / columns - overhang) } * spacing
}

pub fn Terrain.height_at(self, position: Vector) -> F64 {
  cell = position / spacing + F64(overhang)
  column = cell.x.round().to_int_clamped(0, columns - 1)
  @heights[cell.y.round().to_int_clamped(0, rows - 1) * columns + column]
}

// Pulls the ground up toward `peak` in a ragged mound, for an island or a shoal.
pub fn Terrain.raise(edit self, edit rng: Rng, center: Vector, radius: F64, peak: F64) {
  seed = rng.next()
  for index in 0..@heights.size {
    distance = position_of(index).distance_to(center) / radius
    if distance > 4.0 { continue }
    ragged = distance * (1.0 + 0.55 * rough_noise(seed, position_of(index) / radius))
    @heights[index] += max(peak - @heights[index], 0.0) * (-ragged * ragged).exp()
  }
}

// Four layers of noise, each twice as fine as the last and about half as strong.
fn rough_noise(seed: u64, position: Vector) -> F64 {
  [0, 1, 2, 3].sum(layer => {
    smooth_noise(seed +% u64(layer), position * 2.0.powi(layer)) * 0.48.powi(layer)
  })
}

// Eases between random values from -1 to 1 that stand at whole coordinates.
fn smooth_noise(seed: u64, position: Vector) -> F64 {
  (x, y) = (position.x.floor().to_int_clamped(), position.y.floor().to_int_clamped())
  (across, down) = (position.x - F64(x), position.y - F64(y))
  upper = ease(lattice(seed, x, y), lattice(seed, x + 1, y), across)
  lower = ease(lattice(seed, x, y + 1), lattice(seed, x + 1, y + 1), across)
  ease(upper, lower, down)
}

fn ease(from: F64, to: F64, share: F64) -> F64 {
  from + (to - from) * share * share * (3.0 - 2.0 * share)
}

// The constants and shifts are those of the SplitMix64 hash.
fn lattice(seed: u64, x: Int, y: Int) -> F64 {
  var hash = seed +% u64.wrap(x * 65_537 + y) *% 0x9e3779b97f4a7c15
  hash = (hash ^ (hash >> 30)) *% 0xbf58476d1ce4e5b9
  hash = (hash ^ (hash >> 27)) *% 0x94d049bb133111eb
  F64(hash >> 48) / 32_768.0 - 1.0
}
