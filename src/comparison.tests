// Whether these readings at 1000 µm and 200 µm agree, which is the same either way round.
fn Comparison.accepts(self, long: Reading, short: Reading) -> Bool {
  expect @excess(long, 1000, short, 200) == @excess(short, 200, long, 1000)
  @excess(long, 1000, short, 200) <= 0
}

test "the allowance is the tolerance, the share, and the noise at both pathlengths" {
  // The values are 9 and 10 or their negatives, and 0.1 + 0.3 + 0.1 + 0.5 is just enough.
  (long, short): (Reading, Reading) = each((0.9, 0.2), (1, 0.18), (-0.9, -0.2))
  enough = Comparison { tolerance: 0.1, share: 3, noise: 0.01 }
  expect enough.accepts(long, short)
  expect not Comparison { ..enough, tolerance: 0.099999 }.accepts(long, short)
  expect not Comparison { ..enough, share: 2.99 }.accepts(long, short)
  expect not Comparison { ..enough, noise: 0.009999 }.accepts(long, short)
}

test "the share is of the value that's further from zero, when their signs differ" {
  // The values are 1 and -4.
  expect Comparison { tolerance: 1, share: 100 }.accepts(0.1, -0.08)
  expect not Comparison { tolerance: 0.999999, share: 100 }.accepts(0.1, -0.08)
}

test "each reading has its own scan's baseline taken off, before the share is worked out" {
  comparison = Comparison {
    tolerance: 0,
    share: 10,
    baselines: Map.of_pairs([(1000, 0.5), (200, -0.1)]),
  }

  expect comparison.correct(1.4, 1000) == 9
  expect comparison.correct(0.1, 200) == 10
  expect comparison.accepts(1.4, 0.1)
  expect not comparison.accepts(1.399999, 0.1)
}

test "a corrected value is rounded once, to the even millionth on a tie" {
  comparison = Comparison { tolerance: 0, baselines: Map.of_pairs([(20_000, 0.000001)]) }
  expect comparison.correct(0.000002, 20_000) == 0
  expect comparison.correct(0.000004, 20_000) == 0.000002
}

test "the furthest that a reading can be from its baseline doesn't overflow" {
  (a, b): (Micrometres, Micrometres) = (4_294_967_295, 4_294_967_294)
  comparison = Comparison {
    tolerance: Absorbance.units(Int.max_value()),
    share: 100,
    noise: 1,
    baselines: Map.of_pairs([(1, 900_000_000), (a, -0.999999), (b, each(-0.999999, 900_000_000))]),
  }

  expect comparison.correct(-0.999999, 1) == -9_000_000_009_999.99
  expect comparison.excess(900_000_000, a, each(-0.999999, 900_000_000), b) < 0
}
