// Compares scans at 1000 µm and 200 µm, with a limit of 1.5.
fn compare(
  long: [(Wavelength, Reading)],
  short: [(Wavelength, Reading)],
  tolerance: Tolerance,
) -> Mismatch? {
  scans: Scans = Map.of_pairs([(1000, Map.of_pairs(long)), (200, Map.of_pairs(short))])
  find_mismatch(scans, 1000, 200, 1.5, tolerance)
}

test "a difference that's right on the tolerance is allowed, in either direction" {
  short: Reading = each(0.202, 0.198)
  expect compare([(260, 1)], [(260, short)], 0.1) is none
  expect compare([(260, 1)], [(260, short)], 0.099999) is some(:disagreement(..))
}

test "readings at or over the limit aren't compared" {
  expect compare([(250, 1), (260, 1.5), (270, 0.1)], [(250, 0.2), (260, 0.9), (270, 1.5)], 0)
    is none
}

test "one bad wavelength is enough, and the lowest of the worst is reported" {
  long: List<(Wavelength, Reading)> = [(280, 1), (260, 1), (270, 1), (250, 1), (240, 1)]
  expect compare(long, [(240, 0.2), (250, 0.21), (260, 0.18), (270, 0.22), (280, 0.22)], 0.1)
    == :disagreement(wavelength: 260, before: 10, after: 9)
}

test "pathlengths that are never both under the limit can't be joined" {
  expect compare([(250, 1), (260, 3)], [(260, 0.6)], 1000) == :no_overlap
}

test "a difference that rounding would hide still counts" {
  scans: Scans =
    Map.of_pairs([(30, Map.of_pairs([(260, 0.1)])), (10_000, Map.of_pairs([(260, 33.333333)]))])

  expect find_mismatch(scans, 30, 10_000, 100, 0) is some(:disagreement(..))
  expect find_mismatch(scans, 30, 10_000, 100, 0.000001) is none
}

test "the largest numbers don't overflow" {
  scans: Scans = Map.of_pairs([
    (4_294_967_295, Map.of_pairs([(260, 900_000_000)])),
    (4_294_967_294, Map.of_pairs([(260, -0.999999)])),
  ])

  most = Absorbance.units(Int.max_value())
  expect find_mismatch(scans, 4_294_967_295, 4_294_967_294, most, most) is none
}
