import ./samples { rock }

fn stretch(x1: Int, y1: Int, x2: Int, y2: Int) -> Stretch {
  path = Segment { from: Point { x: x1, y: y1 }, to: Point { x: x2, y: y2 } }
  Stretch { path, heading: 0, minutes: 20 }
}

const rocks = [rock("far", 1000, 800), rock("near", 1000, 350)]

test "the strike is on the first hazard along the track, whatever order they're charted in" {
  track = [stretch(0, 0, 1000, 0), stretch(1000, 0, 1000, 1000)]
  strike = first_strike(track, rocks) else panic("no strike")
  expect strike.hazard.name == "near" and strike.minute == 25.0
  expect strike.position == Point { x: 1000, y: 250 }
}

test "a track that touches a danger line strikes, and one a hair outside it doesn't" {
  expect first_strike([stretch(900, 0, 900, 2000)], rocks) is not none
  expect first_strike([stretch(899, 0, 899, 2000)], rocks) is none
}

test "sea room is measured abeam, ahead, and not at all through a hazard" {
  path = each(stretch(700, 0, 700, 2000), stretch(0, 350, 700, 350)).path
  expect has_sea_room(path, rocks, 199.0) and not has_sea_room(path, rocks, 201.0)
  expect not has_sea_room(stretch(1000, 0, 1000, 2000).path, rocks, 50.0)
}

test "a route's crossing is the first along it, on the earliest leg that has one" {
  route = [stretch(0, 0, 1000, 0), stretch(1000, 0, 1000, 1000), stretch(1000, 1000, 1000, 0)].map(
    it => it.path
  )
  expect first_crossing(route, rocks)
    == Crossing { hazard: rocks[1], position: Point { x: 1000, y: 250 }, leg: 1 }
}

test "of two hazards that are touched at once, the one that's charted first is named" {
  pair = [rock("port", 900, 500), rock("starboard", 1100, 500)]
  charted: List<Hazard> = each([pair[0], pair[1]], [pair[1], pair[0]])
  expect first_strike([stretch(1000, 0, 1000, 1000)], charted)
    == Strike { hazard: charted[0], position: Point { x: 1000, y: 400 }, minute: 8.0 }
}

test "shares are compared without overflow, at the furthest that a point can be" {
  far = 1_000_000
  walls: List<Hazard> = [2, 1].map(x => {
    corners: List<Point> = [
      Point { x: x - far, y: far },
      Point { x: far, y: x - far },
      Point { x: far, y: far },
    ]
    Hazard { danger: :shore, name: "{x}", outline: Outline { corners } }
  })

  expect first_strike([stretch(-far, -far, far, far)], walls)?.hazard.name == "1"
}
