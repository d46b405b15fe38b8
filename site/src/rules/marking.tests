import ./samples { crossing, fixing, reckoning, rock, steer }

fn slips(posed: Problem, answer: Answer) -> List<Slip> {
  mark(posed, [], answer).mistakes.map(it => it.slip)
}

test "a course passes within two degrees and two minutes, and no further" {
  (heading, minutes) = (each(334..=342), each(41..=49))
  is_right = 336 <= heading <= 340 and 43 <= minutes <= 47
  expect mark(crossing, [], steer(heading, minutes)).verdict
    == if is_right { :passed } else { :wide }
}

test "the tolerance reaches through north" {
  var posed = crossing
  posed.conditions.deviation = :fixed(-17)
  expect worked_answer(posed, [], none) == steer(359, 45)
  passing =
    List.filled_by(360, it => it).filter(it => mark(posed, [], steer(it, 45)).verdict is :passed)
  expect passing == [0, 1, 357, 358, 359]
}

test "a position passes within a fifth of a mile" {
  expect mark(fixing, [], :position(Point { x: 5120, y: 6160 })).verdict is :passed
  expect mark(fixing, [], :position(Point { x: 5121, y: 6160 })).verdict is :wide
}

test "a perfect answer fails if its track crosses a rock" {
  debrief = mark(crossing, [rock("Otter", 5000, 4100)], steer(338, 45))
  :aground(strike) = debrief.verdict else panic("it didn't strike")
  expect strike.hazard.name == "Otter" and debrief.mistakes.is_empty()
  expect debrief.minutes_afloat().is_near(22.5, 0.2)
}

test "a wrong fix sends the boat as far from the buoy the other way" {
  wrong: Answer = :position(Point { x: 5500, y: 5000 })
  expect mark(fixing, [], wrong).track
      .map(it => it.path.to.distance_to(Point { x: 4500, y: 3400 }) < 50.0)
    == [true]
  expect mark(fixing, [rock("Otter", 4600, 3900)], wrong).verdict is :aground(_)
}

test "an estimate's track is the run itself, and then the course onward" {
  track = mark(reckoning, [], :position(Point { x: 6000, y: 3400 })).track
  expect track.size == 2 and track[0].path.to == Point { x: 6000, y: 3400 }
  expect track[1].path.to.distance_to(reckoning.goal.position) < 50.0
}

test "a slip is named while the answer is within tolerance of it, and not beyond" {
  expect slips(crossing, steer(26, 47)) == [:tide_reversed]
  expect slips(crossing, steer(27, 45)).is_empty()
  expect slips(crossing, steer(24, 48)).is_empty()
  expect slips(reckoning, :position(Point { x: 4100, y: 3400 })) == [:tide_reversed]
}

test "if two slips would each explain an answer, both are named" {
  expect slips(crossing, steer(327, 45)) == [:variation_forgotten, :both_backward]
}

test "a passing answer isn't accused of a slip that it's also close to" {
  expect agrees(steer(340, 45), worked_answer(crossing, [], Mistake { slip: :deviation_forgotten }))
  expect slips(crossing, steer(340, 45)).is_empty()
}

test "a slip on one leg is named with its leg" {
  orders: List<Order> = [Order { heading: 338, minutes: 30 }, Order { heading: 24, minutes: 15 }]
  debrief = mark(crossing, [], :plan([Point { x: 5000, y: 3600 }], orders))
  expect debrief.mistakes == [Mistake { slip: :tide_reversed, only_leg: 1 }]
}

test "an empty plan, or an answer of the wrong form, doesn't pass" {
  expect mark(crossing, [], :plan([], [])).verdict is :wide
  expect mark(crossing, [], :position(crossing.start)).verdict is :wide
}

const passage = Problem { ..crossing, question: :passage(Point { x: 4000, y: 4000 }) }

// The route runs due north along x = 5000, and 336°C keeps the boat a little to the west of it.
test "a route that only touches a danger line fails, and one a hair outside it passes" {
  expect mark(passage, [rock("Otter", 5100, 3000)], steer(336, 45)).verdict is :unsafe_route(_)
  expect mark(passage, [rock("Otter", 5101, 3000)], steer(336, 45)).verdict is :passed
}

test "only a passage is judged on its route" {
  hazards = [rock("Otter", 5100, 3000)]
  expect mark(crossing, hazards, steer(336, 45)).verdict is :passed
  expect mark(fixing, hazards, :position(Point { x: 5150, y: 6000 })).verdict is :passed
  expect mark(reckoning, hazards, :position(Point { x: 6000, y: 3400 })).verdict is :passed
}

test "a strike comes before an unsafe route, even on another hazard" {
  hazards = [rock("Otter", 5000, 5500), rock("Kettle", 6000, 6000)]
  expect mark(passage, hazards, steer(96, 45)).verdict is :aground(strike)
    and strike.hazard.name == "Kettle"
}

// Timing by boat speed gives 338 for 42, and leaving out deviation gives 342 for 45.
test "a pass is cautioned just where it's within tolerance of a slip, and nearer to that" {
  (heading, minutes) = (each(335..=341), each(42..=48))
  is_cautioned = 336 <= heading <= 340 and minutes == 43
  expect mark(each(passage, crossing), [], steer(heading, minutes)).cautions
    == if is_cautioned { [:timed_by_boat_speed] } else { [] }
}

test "the gap to a slip goes through north, and each slip that's nearer gets a caution" {
  var posed = passage
  (posed.conditions.variation, posed.conditions.deviation) = (-3, :fixed(3))
  (posed.conditions.tide, posed.conditions.wind.leeway) = (:given(navigation.Stream {}), 3)
  expect worked_answer(posed, [], none) == steer(357, 42)
  expect mark(posed, [], steer(359, 42)).cautions == [:deviation_forgotten, :leeway_forgotten]
  expect mark(posed, [], steer(358, 42)).cautions == []
}

test "there's no caution for good figures that fail by a hazard" {
  failed = mark(passage, [rock("Otter", each(5000, 5100), 3000)], steer(336, 43))
  expect failed.verdict is :aground(_) | :unsafe_route(_) and failed.cautions == []
}

test "a distance goes to the nearest hundredth of a mile, with halves up" {
  (east, south, hundredths) =
    each((0, 0, 0), (4, 2, 0), (3, 4, 1), (24, 6, 2), (-24, 7, 3), (0, -34, 3), (120, 160, 20))

  expect hundredths_apart(Point { x: 500, y: 700 }, Point { x: 500 + east, y: 700 + south })
    == hundredths
}
