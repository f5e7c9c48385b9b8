// Finds each scan's baseline, from its readings in a range where the drop shouldn't absorb.

import ./choice { is_linear }
import ./comparison { Baselines }
import ./scans {
  Absorbance, LinearLimit, Micrometres, Reading, Scan, Scans, Wavelength, common_wavelengths,
  is_common, longest_first,
}

// The wavelengths that baselines are taken from, with both ends included.
pub data BaselineRange { from: Wavelength, to: Wavelength }
  where from <= to, "a baseline range can't be reversed"

// Why a range gave no baselines.
pub type BaselineProblem =
  // No wavelength in the range is in all the scans.
  | no_wavelength
  // This reading is at or over the limit. If several are, it's the longest such pathlength's, at
  // its lowest such wavelength.
  | over_limit(pathlength: Micrometres, wavelength: Wavelength)

BaselineProblem is Shown {
  fn text(self) -> Text {
    match self {
      :no_wavelength => "the baseline range has no wavelength that's in all the scans"
      :over_limit(pathlength, wavelength) =>
        "{pathlength} µm is at or over the limit at {wavelength} nm, in the baseline range"
    }
  }
}

// Returns the mean of each scan's readings at the wavelengths in `range` that all the scans have.
pub fn find_baselines(scans: Scans, limit: LinearLimit, range: BaselineRange) -> Baselines {
  require not scans.is_empty()

  claim if succeeds {
    every pathlength, scan in scans {
      result.get(pathlength) is some(baseline)
        and is_mean(baseline, scan, baseline_wavelengths(scans, range))
    }
  }

  // No baseline is made from a reading that isn't under the limit.
  claim if succeeds {
    every _, scan in scans {
      every wavelength: Wavelength {
        if is_for_baseline(scans, range, wavelength) { is_linear(scan, wavelength, limit) }
      }
    }
  }

  claim if fails problem { is_true_of_range(problem, scans, limit, range) }

  wavelengths = baseline_wavelengths(scans, range)
  if wavelengths.is_empty() { fail BaselineProblem.no_wavelength }

  var baselines: Baselines = Map()
  pathlengths = longest_first(scans)
  for at, pathlength in pathlengths {
    invariant every done in pathlengths[..at] {
      baselines.get(done) is some(baseline) and is_mean(baseline, scans[done], wavelengths)
    }

    invariant every done in pathlengths[..at] {
      every wavelength in wavelengths { is_linear(scans[done], wavelength, limit) }
    }

    scan = scans[pathlength]
    if wavelengths.first_where(wavelength => scan[wavelength] >= limit) is some(wavelength) {
      fail BaselineProblem.over_limit(pathlength, wavelength)
    }

    baselines[pathlength] = mean(scan, wavelengths)
  }

  prove every pathlength, scan in scans {
    pathlengths.has(pathlength)
      and every wavelength in wavelengths { is_linear(scan, wavelength, limit) }
  }

  baselines
}

pub fn baseline_wavelengths(scans: Scans, range: BaselineRange) -> List<Wavelength> {
  require not scans.is_empty()

  claim every wavelength: Wavelength {
    result.has(wavelength) == is_for_baseline(scans, range, wavelength)
  }

  claim every i in 1..result.size { result[i - 1] < result[i] }

  common_wavelengths(scans).filter(wavelength => range.from <= wavelength <= range.to)
}

// This rounds down, and not towards zero or to even, so that adding an amount to every reading adds
// exactly that amount to the mean.
fn mean(scan: Scan, wavelengths: [Wavelength]) -> Reading {
  proved require not wavelengths.is_empty()
  proved require every wavelength in wavelengths { scan.has(wavelength) }

  claim is_mean(result, scan, wavelengths)

  var total: i128 = 0
  for wavelength in wavelengths { total += scan[wavelength].units }
  Absorbance.units(Int(total.floor_div(wavelengths.size)))
}

spec fn is_for_baseline(scans: Scans, range: BaselineRange, wavelength: Wavelength) -> Bool {
  range.from <= wavelength <= range.to and is_common(scans, wavelength)
}

// Whether `baseline` is the mean of the readings at these wavelengths, rounded down to a millionth.
pub spec fn is_mean(baseline: Reading, scan: Scan, wavelengths: [Wavelength]) -> Bool {
  opaque
  total = wavelengths.sum(wavelength => (scan.get(wavelength) else 0).units)
  baseline.units * wavelengths.size <= total < (baseline.units + 1) * wavelengths.size
}

// Whether the range really has no wavelength, or the reading that's named isn't under the limit.
spec fn is_true_of_range(
  problem: BaselineProblem,
  scans: Scans,
  limit: LinearLimit,
  range: BaselineRange,
) -> Bool {
  match problem {
    :no_wavelength => every wavelength: Wavelength { not is_for_baseline(scans, range, wavelength) }
    :over_limit(pathlength, wavelength) => is_for_baseline(scans, range, wavelength)
      and scans.get(pathlength) is some(scan)
      and not is_linear(scan, wavelength, limit)
  }
}
