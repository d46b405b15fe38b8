import ./samples { place }

type Range = Int where 1000 <= it <= 6500
type Cut = Int where 30 <= it <= 75

test "exact bearings fix the boat where she is" (
  first: Bearing,
  cuts: [Cut; 2],
  ranges: [Range; 3],
  variation: navigation.CompassError,
) {
  boat = Point { x: 5000, y: 4000 }
  bearings = [first, first + cuts[0] + each(0, 180), first + cuts[0] + cuts[1]]
  [a, b, c] = List.filled_by(3, i => {
    at = boat.moved(polar(F64(bearings[i]), F64(ranges[i])))
    Sight { landmark: place("Mark", at.x, at.y), magnetic: bearing.wrap(bearings[i] - variation) }
  }) else panic("there aren't three sights")

  // Each landmark's position is rounded, which moves the fix by a few thousandths of a mile.
  expect fix_from([a, b, c], variation).distance_to(boat) < 4.0
}

// The lines are x = 0, y = 0 and x + y = 900, so the corners are (0, 0), (900, 0) and (0, 900).
test "a fix is in the middle of the cocked hat" {
  sights = [
    Sight { landmark: place("A", 0, -3000), magnetic: 355 },
    Sight { landmark: place("B", 4000, 0), magnetic: 85 },
    Sight { landmark: place("C", -2000, 2900), magnetic: 220 },
  ]
  expect fix_from(sights, 5) == Point { x: 300, y: 300 }
}
