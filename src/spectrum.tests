import ../tests/helpers { scan }
import ./scans { Absorbance, Reading }

// Normalizes scans at 1000 µm and 200 µm, with a limit of 1.5 and a tolerance of 0.1.
fn normalize_pair(long: [Reading], short: [Reading]) -> Spectrum {
  normalize(Map.of_pairs([(200, scan(short)), (1000, scan(long))]), 1.5, Comparison {
    tolerance: 0.1,
  })
}

// The pathlengths that each segment uses, with 0 where there's none.
fn Spectrum.pathlengths(self) -> List<List<Int>> {
  @segments.map(segment => segment.map(point => Int(point.choice?.pathlength else 0)))
}

test "a peak is taken from the short pathlength, and stitched in" {
  spectrum = normalize_pair([0.5, 1, 1.9, 1], [0.1, 0.2, 0.6, 0.201])
  expect spectrum.pathlengths() == [[1000, 1000, 200, 1000]]
  expect spectrum.segments[0].filter_map(point => point.choice?.normalized) == [5, 10, 30, 10]
  expect spectrum.rejected_joins.is_empty()
}

test "a disagreement anywhere in the overlap cuts the spectrum on both sides of the peak" {
  spectrum = normalize_pair([0.5, 1, 1.9, 1], [0.11, 0.2, 0.6, 0.2])
  expect spectrum.pathlengths() == [[1000, 1000], [200], [1000]]
  expect spectrum.rejected_joins == [
    RejectedJoin {
      before: JoinSide { wavelength: 2, pathlength: 1000 },
      after: JoinSide { wavelength: 3, pathlength: 200 },
      mismatch: :disagreement(wavelength: 1, before: 5, after: 5.5),
    },
    RejectedJoin {
      before: JoinSide { wavelength: 3, pathlength: 200 },
      after: JoinSide { wavelength: 4, pathlength: 1000 },
      mismatch: :disagreement(wavelength: 1, before: 5.5, after: 5),
    },
  ]
}

test "pathlengths that disagree don't matter if the choice never switches" {
  expect normalize_pair([0.5, 1], [1, 1]).pathlengths() == [[1000, 1000]]
}

test "a switch across wavelengths with no value is still checked" {
  spectrum = normalize_pair([3, 1, 3, 3], [2, 0.3, 2, 1])
  expect spectrum.pathlengths() == [[0, 1000, 0], [200]]
  expect spectrum.rejected_joins.map(join => (join.before.wavelength, join.after.wavelength))
    == [(2, 4)]
}

test "a join with no overlap is refused" {
  spectrum = normalize_pair([1, 3], [2, 0.6])
  expect spectrum.rejected_joins.map(join => join.mismatch) == [:no_overlap]
}

test "two pathlengths are compared at a wavelength that a third scan lacks" {
  scans: Scans =
    Map.of_pairs([(1000, scan([1, 3, 1])), (200, scan([0.2, 0.6, 0.3])), (50, scan([0.05, 0.15]))])

  expect normalize(scans, 1.5, Comparison { tolerance: 0.1 }).pathlengths() == [[1000], [200]]
}

test "scans with nothing in common give no segments" {
  expect normalize_pair([1], []) == Spectrum { segments: [], rejected_joins: [] }
}

// The readings at 1000 µm, 200 µm and 50 µm. With so few values, ties and switches are common.
type Tenths = Int where -1 <= it <= 4
type Row = [Tenths; 3]

const model_pathlengths: [Micrometres; 3] = [1000, 200, 50]

// Works out the reason for a refusal the slow way, with a limit of 0.3 and a tolerance of 2.
fn expected_mismatch(rows: [Row], before: Micrometres, after: Micrometres) -> Mismatch? {
  a = model_pathlengths.find(before) else panic("it's one of the three")
  b = model_pathlengths.find(after) else panic("it's one of the three")

  var overlap = List<(Int, Int, Int)>()
  for i, row in rows {
    if row[a] < 3 and row[b] < 3 {
      overlap.push((i + 1, row[a] * 1000 / before, row[b] * 1000 / after))
    }
  }

  worst = overlap.map(((_, x, y)) => (x - y).abs()).max() else return :no_overlap
  if worst <= 2 { return none }
  (at, left, right) =
    overlap.first_where(((_, x, y)) => (x - y).abs() == worst) else panic("it's the maximum")
  :disagreement(wavelength: Wavelength(at), before: Absorbance(left), after: Absorbance(right))
}

test "each refusal gives the reason that a plain comparison does" (rows: List<Row>) {
  var scans: Scans = Map()
  for column, pathlength in model_pathlengths {
    scans[pathlength] = scan(rows.map(row => Absorbance.units(row[column] * 100_000)))
  }

  for join in normalize(scans, 0.3, Comparison { tolerance: 2 }).rejected_joins {
    expect expected_mismatch(rows, join.before.pathlength, join.after.pathlength) == join.mismatch
  }
}
