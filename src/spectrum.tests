import ./scans { Reading, Scan }

// Returns a scan with these readings at 1 nm, 2 nm and so on.
fn scan(readings: [Reading]) -> Scan {
  var scan: Scan = Map()
  for i, reading in readings { scan[Wavelength(i + 1)] = reading }
  scan
}

// Normalizes scans at 1000 µm and 200 µm, with a limit of 1.5 and a tolerance of 0.1.
fn normalize_pair(long: [Reading], short: [Reading]) -> Spectrum {
  normalize(Map.of_pairs([(200, scan(short)), (1000, scan(long))]), 1.5, 0.1)
}

// The pathlengths that each segment uses, with 0 where there's none.
fn Spectrum.pathlengths(self) -> List<List<Int>> {
  @segments.map(segment => segment.map(point => Int(point.choice?.pathlength else 0)))
}

test "a peak is taken from the short pathlength, and stitched in" {
  spectrum = normalize_pair([0.5, 1, 1.9, 1], [0.1, 0.2, 0.6, 0.201])
  expect spectrum.pathlengths() == [[1000, 1000, 200, 1000]]
  expect spectrum.segments[0].filter_map(point => point.choice?.normalized) == [5, 10, 30, 10]
  expect spectrum.rejected_joins.is_empty()
}

test "a disagreement anywhere in the overlap cuts the spectrum on both sides of the peak" {
  spectrum = normalize_pair([0.5, 1, 1.9, 1], [0.11, 0.2, 0.6, 0.2])
  expect spectrum.pathlengths() == [[1000, 1000], [200], [1000]]
  expect spectrum.rejected_joins == [
    RejectedJoin {
      before: JoinSide { wavelength: 2, pathlength: 1000 },
      after: JoinSide { wavelength: 3, pathlength: 200 },
      mismatch: :disagreement(wavelength: 1, before: 5, after: 5.5),
    },
    RejectedJoin {
      before: JoinSide { wavelength: 3, pathlength: 200 },
      after: JoinSide { wavelength: 4, pathlength: 1000 },
      mismatch: :disagreement(wavelength: 1, before: 5.5, after: 5),
    },
  ]
}

test "pathlengths that disagree don't matter if the choice never switches" {
  expect normalize_pair([0.5, 1], [1, 1]).pathlengths() == [[1000, 1000]]
}

test "a switch across wavelengths with no value is still checked" {
  spectrum = normalize_pair([3, 1, 3, 3], [2, 0.3, 2, 1])
  expect spectrum.pathlengths() == [[0, 1000, 0], [200]]
  expect spectrum.rejected_joins.map(join => (join.before.wavelength, join.after.wavelength))
    == [(2, 4)]
}

test "a join with no overlap is refused" {
  spectrum = normalize_pair([1, 3], [2, 0.6])
  expect spectrum.rejected_joins.map(join => join.mismatch) == [:no_overlap]
}

test "two pathlengths are compared at a wavelength that a third scan lacks" {
  scans: Scans =
    Map.of_pairs([(1000, scan([1, 3, 1])), (200, scan([0.2, 0.6, 0.3])), (50, scan([0.05, 0.15]))])

  expect normalize(scans, 1.5, 0.1).pathlengths() == [[1000], [200]]
}

test "scans with nothing in common give no segments" {
  expect normalize_pair([1], []) == Spectrum { segments: [], rejected_joins: [] }
}
