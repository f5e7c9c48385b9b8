import ./choice { choose }
import ./scans { Reading }

// Judges the value at one wavelength, with a limit of 1.5 and a tolerance of 0.1. The pathlengths
// are out of order, and 200 µm has a baseline of 0.01.
fn verdict_on(at_1000: Reading, at_200: Reading, at_50: Reading) -> Verdict {
  scans: Scans = Map.of_pairs([
    (200, Map.of_pairs([(260, at_200)])),
    (1000, Map.of_pairs([(260, at_1000)])),
    (50, Map.of_pairs([(260, at_50)])),
  ])

  choice = choose(scans, 260, 1.5) else panic("one reading is under the limit")
  comparison = Comparison {
    tolerance: 0.1,
    baselines: Map.of_pairs([(1000, 0), (200, 0.01), (50, 0)]),
  }

  judge(scans, 260, choice, 1.5, comparison)
}

test "a witness confirms a value up to the allowance, and contradicts it beyond" {
  expect verdict_on(1, 0.212, 0.05) == :confirmed(200, 10.1)
  expect verdict_on(1, 0.208, 0.05) == :confirmed(200, 9.9)
  expect verdict_on(1, 0.212001, 0.05) == :contradicted(200, 10.10005)
  expect verdict_on(1, 0.207999, 0.05) == :contradicted(200, 9.89995)
}

test "only the next shorter pathlength is a witness" {
  expect verdict_on(1, 0.21, 3) == :confirmed(200, 10)
  expect verdict_on(2, 0.61, 0.15) == :confirmed(50, 30)
}

test "a witness that's at or over the limit as measured contradicts, and has no value" {
  expect verdict_on(1, each(1.5, 1.505, 3), 0.05) == :contradicted(200, none)
  expect verdict_on(1, 1.499999, 0.05) == :contradicted(200, 74.49995)
}

test "a value from the shortest pathlength is unchecked" {
  expect verdict_on(3, 2, 0.5) == :unchecked
}

test "a difference that rounding would hide still contradicts" {
  scans: Scans =
    Map.of_pairs([(30, Map.of_pairs([(260, 0.1)])), (10_000, Map.of_pairs([(260, 33.333333)]))])

  choice = Choice { pathlength: 10_000, reading: 33.333333, normalized: 33.333333 }
  expect judge(scans, 260, choice, 100, Comparison { tolerance: 0 }) == :contradicted(30, 33.333333)
}

test "a value may be under its floor by the allowance, and no more" {
  // 1000 µm sets a floor of 15, whatever it reads.
  at_1000: Reading = each(1.5, 900_000_000)
  expect verdict_on(at_1000, 0.308, 0.0745) == :confirmed(50, 14.9)
  expect verdict_on(at_1000, 0.307999, 0.0745) == :contradicted(1000, none)
}

test "only the next longer pathlength sets a floor, and its baseline is taken off" {
  // 200 µm sets a floor of 74.5.
  expect verdict_on(3, 2, 0.372) == :unchecked
  expect verdict_on(3, 2, each(0.371999, 0.01, -0.5)) == :contradicted(200, none)
}

test "a witness's contradiction stands, even under the floor" {
  expect verdict_on(3, 0.21, 0.15) == :contradicted(50, 30)
  expect verdict_on(3, 0.21, 1.5) == :contradicted(50, none)
}

test "a floor is judged before rounding" {
  // The floor is 33.333333 and a third.
  scans: Scans =
    Map.of_pairs([(30_000, Map.of_pairs([(260, 100)])), (10_000, Map.of_pairs([(260, 33.333333)]))])

  choice = Choice { pathlength: 10_000, reading: 33.333333, normalized: 33.333333 }
  expect judge(scans, 260, choice, 100, Comparison { tolerance: 0 }) == :contradicted(30_000, none)
}
