import ./marking { mark }
import ./samples { crossing, fixing, steer }
import ./slip { worked_answer }

test "a course passes within two degrees and two minutes, and no further" {
  (heading, minutes) = (each(334..=342), each(41..=49))
  is_right = 336 <= heading <= 340 and 43 <= minutes <= 47
  expect mark(crossing, [], steer(heading, minutes)).verdict
    == if is_right { :passed } else { :wide }
}

test "the tolerance reaches through north" {
  var posed = crossing
  posed.conditions.deviation = :fixed(-17)
  expect worked_answer(posed, [], none) == steer(359, 45)
  passing =
    List.filled_by(360, it => it).filter(it => mark(posed, [], steer(it, 45)).verdict is :passed)
  expect passing == [0, 1, 357, 358, 359]
}

test "a position passes within a fifth of a mile" {
  expect mark(fixing, [], :position(Point { x: 5120, y: 6160 })).verdict is :passed
  expect mark(fixing, [], :position(Point { x: 5121, y: 6160 })).verdict is :wide
}
