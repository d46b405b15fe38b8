test "bearings wrap through north both ways" {
  expect [wrap(360), wrap(-1), wrap(725), wrap(-720)] == [0, 359, 5, 0]
  expect [reciprocal(180), reciprocal(179), reciprocal(350)] == [0, 359, 170]
}

test "an angle just short of north rounds to 000" {
  expect [nearest(359.6), nearest(359.4), nearest(-0.4), nearest(-0.6)] == [0, 359, 0, 359]
}

test "a turn takes the short way round" {
  expect [turn(358, 3), turn(3, 358), turn(90, 270)] == [5, -5, 180]
  expect gap(359, 1) == 2
}

test "a westerly correction makes the compass read more" {
  expect to_compass(357, -7) == 4 and to_true(4, -7) == 357
  expect to_compass(2, 5) == 357
}
