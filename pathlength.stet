// Normalizes microvolume scans of one drop, taken at several pathlengths, to one 10 mm spectrum.

must not panic

import grants
import system
import ./src/folder { Problem, read_scans }
import ./src/scans { LinearLimit, Tolerance }
import ./src/spectrum { Spectrum, normalize }

// Reads the .scan files in `folder`, and nothing outside it. At each wavelength that they all have,
// it chooses the longest pathlength whose reading is under `limit`, and scales that to 10 mm.
//
// Where the choice switches, the two pathlengths are joined only if their scaled readings are
// within `tolerance` wherever both are under the limit. Otherwise the spectrum is cut there, so
// look at `rejected_joins` before you put its segments together.
export fn normalize_folder(folder: Str, limit: LinearLimit, tolerance: Tolerance) waits -> Spectrum
    fails Problem {
  claim never uses files except [files.read]

  // package.stet lets this read anywhere, so all reading has to go through the one grant.
  claim never uses files except [read_scans]
  claim read_scans.calls.size <= 1

  claim if fails problem {
    any read_scans(_) failed cause { cause == problem }
  }

  claim if succeeds {
    any read_scans(_) returned scans { identical(result, normalize(scans, limit, tolerance)) }
  }

  // A call that succeeds never leaves its caller with nothing.
  claim if succeeds { result.segments.any(segment => not segment.is_empty()) }

  scans = read_scans(grants.readable(system.any_path(folder)))
  normalize(scans, limit, tolerance)
}
