// Decides whether two pathlengths agree well enough to be joined. Their overlap is the wavelengths
// at which both have a reading under the limit.

import ./choice { is_linear }
import ./comparison { Comparison, exact_excess, is_corrected }
import ./scans { Absorbance, LinearLimit, Micrometres, Scans, Wavelength }

// Why two pathlengths can't be joined.
pub type Mismatch =
  // There's no wavelength at which both are under the limit, so they can't be compared.
  | no_overlap
  // They're further apart than the tolerance, or in a checked run the allowance. This is the lowest
  // of the wavelengths where they're furthest over it, and the two values there on the 10 mm scale.
  // In a checked run, those are the corrected values.
  | disagreement(wavelength: Wavelength, before: Absorbance, after: Absorbance)

// Compares the pathlengths on either side of a join. Returns none if they may be joined.
pub fn find_mismatch(
  scans: Scans,
  before: Micrometres,
  after: Micrometres,
  limit: LinearLimit,
  comparison: Comparison,
) -> Mismatch? {
  require scans.has(before), scans.has(after)

  claim (result is none) == agree(scans, before, after, limit, comparison)
  claim if result is some(mismatch) {
    is_right_mismatch(mismatch, scans, before, after, limit, comparison)
  }

  // A refusal's values are rounded just as the spectrum's are, even on a tie.
  claim if result is some(:disagreement(at, first, second)) {
    first == comparison.correct(scans[before][at], before)
      and second == comparison.correct(scans[after][at], after)
  }

  before_scan = scans[before]
  after_scan = scans[after]
  var worst: Wavelength? = none, worst_excess: i128 = 0
  for wavelength, first in before_scan {
    invariant every done, reading in before_scan {
      if not _rest.has(done) and reading < limit and is_linear(after_scan, done, limit) {
        worst is some(found)
          and exact_excess(comparison, reading, before, after_scan[done], after) <= worst_excess
          and (found <= done
            or exact_excess(comparison, reading, before, after_scan[done], after) < worst_excess)
      }
    }

    invariant if worst is some(found) {
      is_linear(before_scan, found, limit)
        and is_linear(after_scan, found, limit)
        and worst_excess
          == exact_excess(comparison, before_scan[found], before, after_scan[found], after)
    }

    second = after_scan.get(wavelength) else continue
    if first >= limit or second >= limit { continue }

    excess = comparison.excess(first, before, second, after)
    if worst is some(other)
        and (excess < worst_excess or (excess == worst_excess and other < wavelength)) {
      continue
    }

    (worst, worst_excess) = (wavelength, excess)
  }

  at = worst else return :no_overlap
  if worst_excess <= 0 { return none }
  :disagreement(
    wavelength: at,
    before: comparison.correct(before_scan[at], before),
    after: comparison.correct(after_scan[at], after),
  )
}

// Whether two pathlengths overlap, and are within the allowance all through their overlap.
pub spec fn agree(
  scans: Scans,
  a: Micrometres,
  b: Micrometres,
  limit: LinearLimit,
  comparison: Comparison,
) -> Bool {
  a_scan = scans.get(a) else return false
  b_scan = scans.get(b) else return false
  overlaps = any wavelength, reading in a_scan {
    reading < limit and is_linear(b_scan, wavelength, limit)
  }

  overlaps and every wavelength, a_reading in a_scan {
    if a_reading < limit and b_scan.get(wavelength) is some(b_reading) and b_reading < limit {
      exact_excess(comparison, a_reading, a, b_reading, b) <= 0
    }
  }
}

// Whether `mismatch` is true of these two pathlengths, as its type describes it.
pub spec fn is_right_mismatch(
  mismatch: Mismatch,
  scans: Scans,
  a: Micrometres,
  b: Micrometres,
  limit: LinearLimit,
  comparison: Comparison,
) -> Bool {
  a_scan = scans.get(a) else return false
  b_scan = scans.get(b) else return false
  :disagreement(at, a_value, b_value) = mismatch else return every wavelength, reading in a_scan {
    not (reading < limit and is_linear(b_scan, wavelength, limit))
  }

  if not (is_linear(a_scan, at, limit) and is_linear(b_scan, at, limit)) { return false }

  largest = exact_excess(comparison, a_scan[at], a, b_scan[at], b)
  is_corrected(a_value, comparison, a_scan[at], a)
    and is_corrected(b_value, comparison, b_scan[at], b)
    and every wavelength, reading in a_scan {
      if reading < limit and is_linear(b_scan, wavelength, limit) {
        excess = exact_excess(comparison, reading, a, b_scan[wavelength], b)
        excess < largest or (excess == largest and at <= wavelength)
      }
    }
}
