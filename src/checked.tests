import ../tests/helpers { scan }
import ./scans { Reading }

// Checks scans at 1000 µm, 200 µm and 50 µm, whose readings are at 1 nm, 2 nm and so on. The limit
// is 1.5, and the tolerance is 0.1.
fn check_three(at_1000: [Reading], at_200: [Reading], at_50: [Reading]) -> CheckedSpectrum {
  scans: Scans = Map.of_pairs([(200, scan(at_200)), (50, scan(at_50)), (1000, scan(at_1000))])
  check(scans, 1.5, Comparison { tolerance: 0.1 })
}

test "each value gets a verdict, and a wavelength with no value stays" {
  spectrum = check_three([1, 3, 3, 3], [0.2, 0.6, 2, 2], [0.05, 0.15, 1, 2])
  expect spectrum.segments.map(segment => segment.map(point => point.value?.verdict))
    == [[:confirmed(200, 10), :confirmed(50, 30), :unchecked, none]]
  expect spectrum.contradictions.is_empty()
}

test "a pathlength that's 30% short is contradicted with no switch, and nothing is cut" {
  spectrum = check_three([0.7, 0.35], [0.2, 0.1], [0.05, 0.025])
  expect spectrum.segments.map(segment => segment.map(point => point.value?.corrected))
    == [[7, 3.5]]
  expect spectrum.contradictions
    == [Summary { pathlength: 1000, witness: 200, count: 2, lowest: 1, highest: 2 }]
}

test "each pathlength has one summary across all the segments, and the longest is first" {
  spectrum = check_three(
    [3, 1, 1, 3, 1, 1, 1],
    [0.6, 0.2, 0.3, 0.6, 0.2, 2, 0.2],
    [0.2, 0.05, 0.05, 0.15, 0.05, 0.05, 0.05],
  )

  expect spectrum.segments.map(segment => segment.size) == [1, 2, 1, 3]
  expect spectrum.contradictions == [
    Summary { pathlength: 1000, witness: 200, count: 2, lowest: 3, highest: 6 },
    Summary { pathlength: 200, witness: 50, count: 1, lowest: 1, highest: 1 },
  ]
}
