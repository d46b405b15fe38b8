fn segment(x1: Int, y1: Int, x2: Int, y2: Int) -> Segment {
  Segment { from: Point { x: x1, y: y1 }, to: Point { x: x2, y: y2 } }
}

const diamond = Outline {
  corners: [(10, 0), (20, 10), (10, 20), (0, 10)].map(((x, y)) => Point { x, y }),
}

type Small = Int where 0 <= it <= 4

// Segments this small can only meet at a fraction whose denominator is at most 32.
fn meet_by_search(a: Segment, b: Segment) -> Bool {
  for whole in 17..=32 {
    places = List.filled_by(whole + 1, along => place(a, along, whole))
    for along in 0..=whole {
      if places.has(place(b, along, whole)) { return true }
    }
  }

  false
}

fn place(on: Segment, along: Int, whole: Int) -> (Int, Int) {
  (
    on.from.x * whole + (on.to.x - on.from.x) * along,
    on.from.y * whole + (on.to.y - on.from.y) * along,
  )
}

test "segments meet just when a search finds a point on both" (ends: [Small; 8]) {
  a = segment(ends[0], ends[1], ends[2], ends[3])
  b = segment(ends[4], ends[5], ends[6], ends[7])
  expect a.meets(b) == meet_by_search(a, b)
}

test "an outline encloses its inside, even level with a corner" {
  (x, y) = (each(-2..=22), each(-2..=22))
  from_middle = (x - 10).abs() + (y - 10).abs()
  if from_middle != 10 {
    expect diamond.encloses(Point { x, y }) == (from_middle < 10)
  }
}

test "contact is at the near side of a shape" {
  expect diamond.first_contact(segment(-10, 10, 30, 10))?.fraction() == 0.25
  expect diamond.first_contact(segment(40, 10, 0, 10))?.fraction() == 0.5
}

test "grazing a corner, following an edge and staying inside are all contact" {
  expect diamond.first_contact(segment(0, 0, 20, 0))?.fraction() == 0.5
  expect diamond.first_contact(segment(0, -10, 40, 30))?.fraction() == 0.25
  expect diamond.first_contact(segment(9, 9, 11, 11))?.fraction() == 0.0
}

test "a path that starts on an edge, and follows it, is in contact from its start" {
  path = each(segment(12, 2, 18, 8), segment(12, 2, 30, 20), segment(8, 2, 2, 8))
  expect diamond.first_contact(path)?.fraction() == 0.0
}

expect diamond.first_contact(segment(0, -1, 20, -1)) is none

test "a bay isn't inside its coast, whichever way round the corners are listed" {
  corners: List<Point> = [(0, 0), (4, 0), (4, 8), (8, 8), (8, 0), (12, 0), (12, 12), (0, 12)].map(
    ((x, y)) => Point { x, y }
  )
  coast = Outline { corners: each(corners, corners.reversed()) }
  (x, y) = (each(-1, 2, 6, 10, 13), each(-1, 4, 10, 13))
  expect coast.encloses(Point { x, y }) == (0 < x < 12 and 0 < y < 12 and (x, y) != (6, 4))
}
