// Finds the baselines of scans at 1000 µm and 200 µm, with a limit of 1.5.
fn baselines_of(
  long: [(Wavelength, Reading)],
  short: [(Wavelength, Reading)],
  from: Wavelength,
  to: Wavelength,
) -> [Reading; 2] {
  scans: Scans = Map.of_pairs([(200, Map.of_pairs(short)), (1000, Map.of_pairs(long))])
  baselines = find_baselines(scans, 1.5, BaselineRange { from, to })
  [baselines[1000], baselines[200]]
}

test "a baseline is its own scan's mean over the range, with both ends included" {
  long: List<(Wavelength, Reading)> = [(329.999, 2), (330, 0.04), (340, 0.06), (340.001, 1)]
  short: List<(Wavelength, Reading)> = [(329.999, 1), (330, -0.01), (340, -0.01), (340.001, 2)]
  expect baselines_of(long, short, 330, 340) == [0.05, -0.01]
  expect baselines_of(long, short, 340, 340) == [0.06, -0.01]
}

test "a mean is rounded towards minus infinity" {
  expect baselines_of([(330, -0.2), (340, -0.200001)], [(330, 0.2), (340, 0.200003)], 330, 340)
    == [-0.200001, 0.200001]
}

test "a wavelength that one scan lacks doesn't count, even if it's over the limit" {
  expect baselines_of([(330, 0.1), (335, 1.7)], [(330, 0.2), (336, 1)], 330, 340) == [0.1, 0.2]
}

test "a range with no wavelength that's in all the scans is an error" {
  expect baselines_of([(330, 0), (335, 0)], [(330, 0), (336, 0)], 331, 339) fails :no_wavelength
}

test "a reading that's right on the limit is an error" {
  expect baselines_of([(330, 0)], [(330, 1.5)], 330, 340) fails :over_limit(200, 330)
  expect baselines_of([(330, 0)], [(330, 1.499999)], 330, 340) == [0, 1.499999]
}

test "of several readings over the limit, the longest pathlength's lowest is named" {
  expect baselines_of(
    [(340, 3), (335, 2), (330, 0)],
    [(340, 2), (335, 2), (330, 2)],
    330,
    340,
  ) fails :over_limit(1000, 335)
}

test "a total that doesn't fit in 64 bits still gives its mean" {
  var scan: Scan = Map()
  for nanometres in 1..=11_000 { scan[Wavelength(nanometres)] = 900_000_000 }
  scans: Scans = Map.of_pairs([(1, scan)])
  expect find_baselines(scans, 900_000_001, BaselineRange { from: 1, to: 11_000 })[1] == 900_000_000
}
