// Builds the 10 mm spectrum from a set of scans, and cuts it wherever a join is refused.

import ./choice { Choice, choose, is_right_choice }
import ./comparison { Comparison }
import ./overlap { Mismatch, agree, find_mismatch, is_right_mismatch }
import ./scans { LinearLimit, Micrometres, Scans, Wavelength, common_wavelengths, is_common }

// A spectrum on the 10 mm scale.
pub data Spectrum {
  // Every wavelength that all the scans have, in ascending order. There's one segment unless a join
  // was refused.
  segments: List<List<Point>>,
  // The join that was refused between each segment and the next.
  rejected_joins: List<RejectedJoin>,
}

// One wavelength of a spectrum.
pub data Point {
  wavelength: Wavelength,
  // This is absent if no pathlength is under the limit here.
  choice: Choice?,
}

// A switch of pathlength that wasn't stitched.
pub data RejectedJoin { before: JoinSide, after: JoinSide, mismatch: Mismatch }

// The nearest wavelength with a value on one side of a join, and the pathlength that it uses.
pub data JoinSide { wavelength: Wavelength, pathlength: Micrometres }

// Returns no segments if the scans have no wavelength in common.
pub fn normalize(scans: Scans, limit: LinearLimit, comparison: Comparison) -> Spectrum {
  require not scans.is_empty()

  spec points = all_points(result.segments)

  claim every wavelength: Wavelength {
    points.any(point => point.wavelength == wavelength) == is_common(scans, wavelength)
  }

  claim every i in 1..points.size { points[i - 1].wavelength < points[i].wavelength }
  claim every point in points {
    is_right_choice(point.choice, scans, point.wavelength, limit)
  }

  claim is_stitched_right(result, scans, limit, comparison)

  // The claims above are about the flattened points, but callers go through them a segment at a
  // time. This saves each of them a proof step.
  claim every segment in result.segments {
    every point in segment { is_rightly_chosen(point, scans, limit) }
  }

  // The comparison only decides where the cuts are.
  claim points == choose_all(scans, limit)

  stitch(choose_all(scans, limit), scans, limit, comparison)
}

fn choose_all(scans: Scans, limit: LinearLimit) -> List<Point> {
  require not scans.is_empty()

  common_wavelengths(scans)
    .map(wavelength => Point { wavelength, choice: choose(scans, wavelength, limit) })
}

fn stitch(points: [Point], scans: Scans, limit: LinearLimit, comparison: Comparison) -> Spectrum {
  proved require every point in points {
    if point.choice is some(choice) { scans.has(choice.pathlength) }
  }

  claim all_points(result.segments) == points
  claim is_stitched_right(result, scans, limit, comparison)

  var segments = List<List<Point>>(), rejected_joins = List<RejectedJoin>()
  var segment = List<Point>(), previous: JoinSide? = none

  // Noise near the limit can switch between the same two pathlengths at almost every wavelength,
  // and a comparison reads a whole scan, so each one is remembered.
  var compared = Map<(Micrometres, Micrometres), Mismatch?>()

  for at, point in points {
    invariant all_points(segments) + segment == points[..at]
    invariant previous == last_side(segment)
    invariant every pair, known in compared {
      (known is none) == agree(scans, pair.0, pair.1, limit, comparison)
        and (if known is some(mismatch) {
          is_right_mismatch(mismatch, scans, pair.0, pair.1, limit, comparison)
        })
    }

    invariant every done in segments { joins_agree(done, scans, limit, comparison) }
    invariant joins_agree(segment, scans, limit, comparison)
    invariant rejected_joins.size == segments.size
    invariant every i, join in rejected_joins {
      is_rightly_rejected(
        join,
        segments[i],
        if i + 1 < segments.size { segments[i + 1] } else { segment },
        scans,
        limit,
        comparison,
      )
    }

    if point.choice is some(choice) {
      after = JoinSide { wavelength: point.wavelength, pathlength: choice.pathlength }
      if previous is some(before) and before.pathlength != after.pathlength {
        found = compared.get_or_insert_by((before.pathlength, after.pathlength), () => {
          find_mismatch(scans, before.pathlength, after.pathlength, limit, comparison)
        })

        if found is some(mismatch) {
          rejected_joins.push(RejectedJoin { before, after, mismatch })
          segments.push(replace(edit segment, []))
        }
      }

      previous = after
    }

    segment.push(point)
  }

  if not segment.is_empty() { segments.push(segment) }
  Spectrum { segments, rejected_joins }
}

spec fn all_points(segments: [List<Point>]) -> [Point] { segments.flat_map(segment => segment) }

// Whether all the scans have this point's wavelength, and it has the right choice.
pub spec fn is_rightly_chosen(point: Point, scans: Scans, limit: LinearLimit) -> Bool {
  is_common(scans, point.wavelength)
    and is_right_choice(point.choice, scans, point.wavelength, limit)
}

// Whether the spectrum is cut at each switch between pathlengths that don't agree and nowhere else,
// and lists each cut.
spec fn is_stitched_right(
  spectrum: Spectrum,
  scans: Scans,
  limit: LinearLimit,
  comparison: Comparison,
) -> Bool {
  segments = spectrum.segments
  spectrum.rejected_joins.size == max(segments.size - 1, 0)
    and every segment in segments {
      not segment.is_empty() and joins_agree(segment, scans, limit, comparison)
    }
    and every i, join in spectrum.rejected_joins {
      is_rightly_rejected(join, segments[i], segments[i + 1], scans, limit, comparison)
    }
}

// Whether each value in a segment uses the same pathlength as the value before it, or one that
// agrees.
spec fn joins_agree(
  segment: [Point],
  scans: Scans,
  limit: LinearLimit,
  comparison: Comparison,
) -> Bool {
  every i, point in segment {
    if point.choice is some(after) and last_side(segment[..i]) is some(before) {
      before.pathlength == after.pathlength
        or agree(scans, before.pathlength, after.pathlength, limit, comparison)
    }
  }
}

// Whether `join` names the values on either side of a cut, their pathlengths don't agree, and it
// says why.
spec fn is_rightly_rejected(
  join: RejectedJoin,
  left: [Point],
  right: [Point],
  scans: Scans,
  limit: LinearLimit,
  comparison: Comparison,
) -> Bool {
  last_side(left) == join.before
    and right.first() is some(first)
    and side_of(first) == join.after
    and join.before.pathlength != join.after.pathlength
    and not agree(scans, join.before.pathlength, join.after.pathlength, limit, comparison)
    and is_right_mismatch(
      join.mismatch, scans, join.before.pathlength, join.after.pathlength, limit, comparison,
    )
}

// The last of these points that has a value.
spec fn last_side(points: [Point]) -> JoinSide? {
  last = points.last() else return none
  side_of(last) else last_side(points[..points.size - 1])
}

spec fn side_of(point: Point) -> JoinSide? {
  choice = point.choice else return none
  JoinSide { wavelength: point.wavelength, pathlength: choice.pathlength }
}
