import ./geometry { Point }
import ./samples { crossing, fixing, passage, reckoning, rock, steer }

test "a perfect answer fails if its track crosses a rock" {
  debrief = mark(crossing, [rock("Otter", 5000, 4100)], steer(338, 45))
  :aground(strike) = debrief.verdict else panic("it didn't strike")
  expect strike.hazard.name == "Otter" and debrief.mistakes.is_empty()
  expect debrief.minutes_afloat().is_near(22.5, 0.2)
}

test "a wrong fix sends the boat as far from the buoy the other way" {
  wrong: Answer = :position(Point { x: 5500, y: 5000 })
  expect mark(fixing, [], wrong).track
      .map(it => it.path.to.distance_to(Point { x: 4500, y: 3400 }) < 50.0)
    == [true]
  expect mark(fixing, [rock("Otter", 4600, 3900)], wrong).verdict is :aground(_)
}

test "an estimate's track is the run itself, and then the course onward" {
  track = mark(reckoning, [], :position(Point { x: 6000, y: 3400 })).track
  expect track.size == 2 and track[0].path.to == Point { x: 6000, y: 3400 }
  expect track[1].path.to.distance_to(reckoning.goal.position) < 50.0
}

test "an empty plan, or an answer of the wrong form, doesn't pass" {
  expect mark(crossing, [], :plan([], [])).verdict is :wide
  expect mark(crossing, [], :position(crossing.start)).verdict is :wide
}

// The route runs due north along x = 5000, and 336°C keeps the boat a little to the west of it.
test "a route that only touches a danger line fails, and one a hair outside it passes" {
  expect mark(passage, [rock("Otter", 5100, 3000)], steer(336, 45)).verdict is :unsafe_route(_)
  expect mark(passage, [rock("Otter", 5101, 3000)], steer(336, 45)).verdict is :passed
}

test "only a passage is judged on its route" {
  hazards = [rock("Otter", 5100, 3000)]
  expect mark(crossing, hazards, steer(336, 45)).verdict is :passed
  expect mark(fixing, hazards, :position(Point { x: 5150, y: 6000 })).verdict is :passed
  expect mark(reckoning, hazards, :position(Point { x: 6000, y: 3400 })).verdict is :passed
}

test "a strike comes before an unsafe route, even on another hazard" {
  hazards = [rock("Otter", 5000, 5500), rock("Kettle", 6000, 6000)]
  expect mark(passage, hazards, steer(96, 45)).verdict is :aground(strike)
    and strike.hazard.name == "Kettle"
}
