// Proves that a checked run only adds to what a plain run gives.

import ../src/checked { CheckedPoint, check }
import ../src/comparison { Comparison }
import ../src/scans { LinearLimit, Scans, Tolerance }
import ../src/spectrum { Point, normalize }

// A checked run has a plain run's wavelengths, pathlengths and uncorrected values, wherever each of
// them is cut.
pub proof fn checking_changes_no_value(
  scans: Scans,
  limit: LinearLimit,
  comparison: Comparison,
  tolerance: Tolerance,
) {
  require not scans.is_empty()

  spec checked = check(scans, limit, comparison).segments

  claim checked.flat_map(segment => segment).map(point => plain(point))
    == normalize(scans, limit, Comparison { tolerance }).segments.flat_map(segment => segment)

  segments_match(checked, normalize(scans, limit, comparison).segments)
}

spec fn plain(point: CheckedPoint) -> Point {
  Point { wavelength: point.wavelength, choice: point.value?.choice }
}

// Segments that match point for point still do once they're flattened.
proof fn segments_match(checked: [List<CheckedPoint>], segments: [List<Point>]) {
  require checked.size == segments.size
  require every i, segment in checked {
    segment.size == segments[i].size
      and every j, point in segment { plain(point) == segments[i][j] }
  }

  claim checked.flat_map(segment => segment).map(point => plain(point))
    == segments.flat_map(segment => segment)

  if not checked.is_empty() {
    last = checked.size - 1
    segments_match(checked[..last], segments[..last])
  }
}
