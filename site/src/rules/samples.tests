// Hand-made values that the tests of the rules share.
import ./geometry { Outline, Point }
import ./hazard { Hazard }

// A square, 200 across, with its middle at this point.
pub fn rock(name: Str, x: Int, y: Int) -> Hazard {
  offsets = [(-100, -100), (100, -100), (100, 100), (-100, 100)]
  corners = offsets.map(((east, south)) => Point { x: x + east, y: y + south })
  Hazard { danger: :rocks, name, outline: Outline { corners } }
}
