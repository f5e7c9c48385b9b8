import ./scans { Reading, Tolerance }

// Compares scans at 1000 µm and 200 µm, with a limit of 1.5.
fn compare(
  long: [(Wavelength, Reading)],
  short: [(Wavelength, Reading)],
  tolerance: Tolerance,
) -> Mismatch? {
  scans: Scans = Map.of_pairs([(1000, Map.of_pairs(long)), (200, Map.of_pairs(short))])
  find_mismatch(scans, 1000, 200, 1.5, Comparison { tolerance })
}

test "a difference that's right on the tolerance is allowed, in either direction" {
  short: Reading = each(0.202, 0.198)
  expect compare([(260, 1)], [(260, short)], 0.1) is none
  expect compare([(260, 1)], [(260, short)], 0.099999) is some(:disagreement(..))
}

test "readings at or over the limit aren't compared" {
  expect compare([(250, 1), (260, 1.5), (270, 0.1)], [(250, 0.2), (260, 0.9), (270, 1.5)], 0)
    is none
}

test "one bad wavelength is enough, and the lowest of the worst is reported" {
  long: List<(Wavelength, Reading)> = [(280, 1), (260, 1), (270, 1), (250, 1), (240, 1)]
  expect compare(long, [(240, 0.2), (250, 0.21), (260, 0.18), (270, 0.22), (280, 0.22)], 0.1)
    == :disagreement(wavelength: 260, before: 10, after: 9)
}

test "pathlengths that are never both under the limit can't be joined" {
  expect compare([(250, 1), (260, 3)], [(260, 0.6)], 1000) == :no_overlap
}

test "a difference that rounding would hide still counts" {
  scans: Scans =
    Map.of_pairs([(30, Map.of_pairs([(260, 0.1)])), (10_000, Map.of_pairs([(260, 33.333333)]))])

  expect find_mismatch(scans, 30, 10_000, 100, Comparison { tolerance: 0 })
    is some(:disagreement(..))
  expect find_mismatch(scans, 30, 10_000, 100, Comparison { tolerance: 0.000001 }) is none
}

test "the largest numbers don't overflow" {
  scans: Scans = Map.of_pairs([
    (4_294_967_295, Map.of_pairs([(260, 900_000_000)])),
    (4_294_967_294, Map.of_pairs([(260, -0.999999)])),
  ])

  most = Absorbance.units(Int.max_value())
  expect find_mismatch(scans, 4_294_967_295, 4_294_967_294, most, Comparison { tolerance: most })
    is none
}

test "a refusal gives the corrected values where they're furthest over the allowance" {
  // At 250 nm, 14 and 15 are 0.1 over. At 300 and 310 nm, 1 and 1.5 are 0.41 over.
  scans: Scans = Map.of_pairs([
    (1000, Map.of_pairs([(310, 0.15), (250, 1.45), (300, 0.15)])),
    (200, Map.of_pairs([(310, 0.02), (250, 0.29), (300, 0.02)])),
  ])

  strict = Comparison {
    tolerance: 0,
    share: 6,
    baselines: Map.of_pairs([(1000, 0.05), (200, -0.01)]),
  }

  expect find_mismatch(scans, 1000, 200, 1.5, strict)
    == :disagreement(wavelength: 300, before: 1, after: 1.5)
  expect find_mismatch(scans, 1000, 200, 1.5, Comparison { ..strict, tolerance: 0.41 }) is none
}

test "the overlap goes by readings as measured, whatever their baselines" {
  // Less its baseline, the 1.5 would be under the limit, and the 1.4 over it.
  scans: Scans = Map.of_pairs([
    (1000, Map.of_pairs([(250, 1.5), (260, 1)])),
    (200, Map.of_pairs([(250, 0), (260, 1.4)])),
  ])

  comparison = Comparison { tolerance: 0, baselines: Map.of_pairs([(1000, 0.9), (200, -0.2)]) }
  expect find_mismatch(scans, 1000, 200, 1.5, comparison)
    == :disagreement(wavelength: 260, before: 1, after: 80)
}
