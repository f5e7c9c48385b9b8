// Normalizes microvolume scans of one drop, taken at several pathlengths, to one 10 mm spectrum.
// Each export reads the drop in the same way, and then makes one of these from its scans:
//
//                  the spectrum       its ratios
//   a plain run    normalize_folder   folder_ratios
//   a checked run  check_folder       checked_folder_ratios

must not panic

import grants
import system
import ./src/baseline { BaselineProblem, BaselineRange, find_baselines }
import ./src/checked { CheckedSpectrum, check }
import ./src/comparison { Comparison }
import ./src/folder { Problem, read_scans }
import ./src/ratio { Pair }
import ./src/ratio_run { Ratios, checked_ratios, plain_ratios }
import ./src/scans {
  LinearLimit, Noise, Scans, Share, Tolerance, Wavelength, has_common_wavelength, is_common,
}
import ./src/spectrum { Spectrum, normalize }

// These hold for every export. Nothing is written. package.stet lets this module read anywhere, so
// all reading has to go through one grant, which is made once in a call.
claim never uses files except [files.read]
claim never uses files except [read_scans]
claim before read_scans(_) { read_scans never called }

// Reads the .scan files in `folder`, except those whose names begin with `._`, and nothing outside
// it. At each wavelength that they all have, it chooses the longest pathlength whose reading is
// under `limit`, and scales that to 10 mm. It fails if they have no wavelength in common.
//
// Where the choice switches, the two pathlengths are joined only if their scaled readings are
// within `tolerance` wherever both are under the limit. Otherwise the spectrum is cut there, so
// look at `rejected_joins` before you put its segments together.
export fn normalize_folder(folder: Str, limit: LinearLimit, tolerance: Tolerance) waits -> Spectrum
    fails Problem {
  claim if fails problem { is_problem_with_drop(problem) }
  claim if succeeds {
    any read_drop(_) returned scans {
      identical(result, normalize(scans, limit, Comparison { tolerance }))
    }
  }

  // A call that succeeds never leaves its caller with nothing.
  claim if succeeds { result.segments.any(segment => not segment.is_empty()) }

  normalize(read_drop(folder), limit, Comparison { tolerance })
}

// Reads the folder and chooses pathlengths as `normalize_folder` does, and gives each value a
// corrected value and a verdict from the next shorter pathlength. The next longer one is at or over
// the limit, so it too contradicts a value that's too low for that.
//
// A corrected value has its scan's baseline taken off. That's the scan's mean over
// `baseline_range`, or 0 if there's no range. Two corrected values agree if they differ by no more
// than the sum of `tolerance`, `share` percent of the one that's further from zero, and `noise`
// scaled to 10 mm from each of the two pathlengths. Joins are judged by that too.
//
// A contradicted value stays in the spectrum, so look at `contradictions` as well as
// `rejected_joins`.
export fn check_folder(
  folder: Str,
  limit: LinearLimit,
  tolerance: Tolerance,
  share: Share,
  noise: Noise,
  baseline_range: BaselineRange?,
) waits -> CheckedSpectrum fails Problem | BaselineProblem {
  claim if fails Problem(problem) { is_problem_with_drop(problem) }
  claim if fails BaselineProblem(problem) { is_problem_with_range(problem, limit, baseline_range) }
  claim if succeeds {
    any read_drop(_) returned scans {
      checked_comparison(scans, limit, tolerance, share, noise, baseline_range) returns comparison
        and identical(result, check(scans, limit, comparison))
    }
  }

  claim if succeeds { result.segments.any(segment => not segment.is_empty()) }

  scans = read_drop(folder)
  check(scans, limit, checked_comparison(scans, limit, tolerance, share, noise, baseline_range))
}

// Makes the spectrum that `normalize_folder` does, and for each pair divides its value at the first
// wavelength by its value at the second. A pair that has no ratio gets a reason instead.
//
// A refused join casts doubt on the whole drop, so look at `rejected_joins` too.
export fn folder_ratios(
  folder: Str,
  limit: LinearLimit,
  tolerance: Tolerance,
  pairs: [Pair],
) waits -> Ratios fails Problem {
  claim if fails problem { is_problem_with_drop(problem) }
  claim if succeeds {
    any read_drop(_) returned scans {
      identical(result, plain_ratios(scans, limit, tolerance, pairs))
    }
  }

  plain_ratios(read_drop(folder), limit, tolerance, pairs)
}

// Makes the spectrum that `check_folder` does, and divides its corrected values as `folder_ratios`
// divides plain ones.
//
// A pair gets no ratio if either value is contradicted, or the second is within the noise. An
// unchecked value is divided like any other. A contradiction casts doubt on the whole drop, so look
// at `contradictions` as well as `rejected_joins`.
export fn checked_folder_ratios(
  folder: Str,
  limit: LinearLimit,
  tolerance: Tolerance,
  share: Share,
  noise: Noise,
  baseline_range: BaselineRange?,
  pairs: [Pair],
) waits -> Ratios fails Problem | BaselineProblem {
  claim if fails Problem(problem) { is_problem_with_drop(problem) }
  claim if fails BaselineProblem(problem) { is_problem_with_range(problem, limit, baseline_range) }
  claim if succeeds {
    any read_drop(_) returned scans {
      checked_comparison(scans, limit, tolerance, share, noise, baseline_range) returns comparison
        and identical(result, checked_ratios(scans, limit, comparison, pairs))
    }
  }

  scans = read_drop(folder)
  comparison = checked_comparison(scans, limit, tolerance, share, noise, baseline_range)
  checked_ratios(scans, limit, comparison, pairs)
}

// Reads a folder's scans, and fails if they have no wavelength in common.
fn read_drop(folder: Str) -> Scans {
  claim if succeeds {
    has_common_wavelength(result) and any read_scans(_) returned scans { identical(result, scans) }
  }

  scans = read_scans(grant(folder))
  if not has_common_wavelength(scans) { fail Problem.no_common_wavelength }
  scans
}

// In a Path, some private-use characters stand for bytes that aren't UTF-8. The caller means the
// characters themselves, so they have to be escaped, or they'd name another folder.
fn grant(folder: Str) -> grants.Readable {
  grants.readable(system.any_path(system.decode_file_name(folder)))
}

// Returns how a checked run compares these scans. It has baselines only if there's a range.
fn checked_comparison(
  scans: Scans,
  limit: LinearLimit,
  tolerance: Tolerance,
  share: Share,
  noise: Noise,
  baseline_range: BaselineRange?,
) -> Comparison {
  require not scans.is_empty()

  claim if succeeds {
    (result.tolerance, result.share, result.noise) == (tolerance, share, noise)
  }

  claim if succeeds and baseline_range is none { result.baselines.is_empty() }
  claim if succeeds and baseline_range is some(range) {
    find_baselines(scans, limit, range) returns baselines and identical(result.baselines, baselines)
  }

  var comparison = Comparison { tolerance, share, noise }
  if baseline_range is some(range) { comparison.baselines = find_baselines(scans, limit, range) }
  comparison
}

// Whether `read_scans` failed with this problem, or its scans really have no wavelength in common.
spec fn is_problem_with_drop(problem: Problem) -> Bool {
  if problem is :no_common_wavelength {
    any read_scans(_) returned scans {
      every wavelength: Wavelength { not is_common(scans, wavelength) }
    }
  } else {
    any read_scans(_) failed cause { cause == problem }
  }
}

// Whether there's a baseline range, and it gives this problem with the scans that were read.
spec fn is_problem_with_range(
  problem: BaselineProblem,
  limit: LinearLimit,
  baseline_range: BaselineRange?,
) -> Bool {
  baseline_range is some(range) and any read_drop(_) returned scans {
    find_baselines(scans, limit, range) fails cause and cause == problem
  }
}
