// One wavelength, with the pathlengths out of order.
fn at_260(at_1000: Reading, at_200: Reading, at_50: Reading) -> Scans {
  Map.of_pairs([
    (200, Map.of_pairs([(260, at_200)])),
    (1000, Map.of_pairs([(260, at_1000)])),
    (50, Map.of_pairs([(260, at_50)])),
  ])
}

test "the longest pathlength under the limit is chosen" {
  expect choose(at_260(1, 0.2, 0.05), 260, 1.5)
    == Choice { pathlength: 1000, reading: 1, normalized: 10 }
  expect choose(at_260(2, 0.5, 0.1), 260, 1.5)
    == Choice { pathlength: 200, reading: 0.5, normalized: 25 }
}

test "a reading that's right on the limit isn't under it" {
  expect choose(at_260(1.5, 0.3, 0.075), 260, 1.5)?.pathlength == 200
  expect choose(at_260(1.499999, 0.3, 0.075), 260, 1.5)?.pathlength == 1000
}

test "a shorter pathlength that's over the limit doesn't rule out a longer one" {
  expect choose(at_260(1, 2, 0.05), 260, 1.5)?.pathlength == 1000
}

test "nothing is chosen if every reading is over the limit" {
  expect choose(at_260(3, 2, 1.5), 260, 1.5) is none
}

test scale {
  0.1234, 10_000    => 0.1234
  0.1234, 50        => 24.68
  -0.002, 1000      => -0.02
  0.1, 30           => 33.333333
  0.2, 30           => 66.666667
  0.000001, 20_000  => 0
  0.000003, 20_000  => 0.000002
  -0.000001, 20_000 => 0
  -0.000003, 20_000 => -0.000002
  900_000_000, 1    => 9_000_000_000_000
  -0.999999, 1      => -9_999.99
}
