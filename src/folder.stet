// Reads the scans in a folder. It's given a grant and not a path, so it can't reach anything else.

import grants
import system { FsError }
import ./scan_file { Defect }
import ./scans { Micrometres, Scan, Scans }

// Why a folder gave no spectrum. Names are relative to the folder.
pub type Problem =
  | unreadable_folder(reason: FsError)
  | no_scans
  | unreadable_file(name: Text, reason: FsError)
  | invalid_file(name: Text, line: Int, defect: Defect)
  | repeated_pathlength(pathlength: Micrometres, first: Text, second: Text)
  | no_readings(name: Text)
  | no_common_wavelength

Problem is Shown {
  fn text(self) -> Text {
    match self {
      :unreadable_folder(reason) => "can't list the folder: {reason}"
      :no_scans => "the folder has no .scan files"
      :unreadable_file(name, reason) => "can't read {name}: {reason}"
      :invalid_file(name, line, defect) => "{name}, line {line}: {defect.description}"
      :repeated_pathlength(pathlength, first, second) =>
        "{first} and {second} are both scans at {pathlength} µm"
      :no_readings(name) => "{name} has no readings"
      :no_common_wavelength => "no wavelength is in all the scans"
    }
  }
}

// Returns every scan in the folder, or fails. Leaving one out could change the pathlengths that are
// chosen, and hide a disagreement.
pub fn read_scans(folder: grants.Readable) -> Scans {
  claim never uses files except [grants.Readable.list_names, grants.Readable.read]
  claim before grants.Readable.list_names(_, place) { place == "." }
  claim before grants.Readable.read(_, name, _) { is_listed_scan(name) }
  claim if succeeds { not result.is_empty() and grants.Readable.read never failed }
  claim if succeeds {
    any grants.Readable.list_names(_, _) returned names { are_scans_of(result, names) }
  }

  // A scan that was aborted before its first row is an error.
  claim if succeeds {
    every _, scan in result { not scan.is_empty() }
  }

  // A good folder is never refused, however large its scans are.
  claim before grants.Readable.read(_, _, max_bytes) { max_bytes == system.no_limit }
  claim if fails problem { was_met_while_reading(problem) }

  names = folder.list_names(".") catch e { fail Problem.unreadable_folder(e.reason) }

  var scans: Scans = Map(), sources = Map<Micrometres, Text>()
  for at, name in names {
    invariant scans.size == names[..at].count(done => is_scan_name(done))
    invariant every pathlength: Micrometres { scans.has(pathlength) == sources.has(pathlength) }
    invariant every done in names[..at] {
      if is_scan_name(done) { is_among(done, scans) }
    }

    invariant every pathlength, scan in scans {
      names[..at].has(sources[pathlength])
        and is_scan_name(sources[pathlength])
        and was_read_as(sources[pathlength], pathlength, scan)
    }

    // On some disks, macOS keeps a.scan's attributes in a hidden ._a.scan.
    if name.starts_with("._") or not name.lower_ascii().ends_with(".scan") { continue }

    contents = folder.read(name) catch e { fail Problem.unreadable_file(name, e.reason) }
    file = scan_file.parse(contents) catch e { fail Problem.invalid_file(name, e.line, e.defect) }
    if file.scan.is_empty() { fail Problem.no_readings(name) }
    if sources.get(file.pathlength) is some(first) {
      // Naming the position saves the prover a long search.
      prove names[at] == name and names[..at].has(first)
      fail Problem.repeated_pathlength(file.pathlength, first, name)
    }

    sources[file.pathlength] = name
    scans[file.pathlength] = take file.scan
  }

  if scans.is_empty() { fail Problem.no_scans }
  scans
}

spec fn is_scan_name(name: Str) -> Bool {
  name.lower_ascii().ends_with(".scan") and not name.starts_with("._")
}

spec fn is_listed_scan(name: Str) -> Bool {
  is_scan_name(name) and any grants.Readable.list_names(_, _) returned names { names.has(name) }
}

// Whether there's one scan for each scan file in `names`, just as it was parsed, and no other.
spec fn are_scans_of(scans: Scans, names: [Text]) -> Bool {
  scans.size == names.count(name => is_scan_name(name))
    and every name in names {
      if is_scan_name(name) { is_among(name, scans) }
    }
    and every pathlength, scan in scans {
      any name in names { is_scan_name(name) and was_read_as(name, pathlength, scan) }
    }
}

spec fn is_among(name: Str, scans: Scans) -> Bool {
  any pathlength, scan in scans { was_read_as(name, pathlength, scan) }
}

// Whether the file with this name was read, and held this scan.
spec fn was_read_as(name: Str, pathlength: Micrometres, scan: Scan) -> Bool {
  any grants.Readable.read(_, asked, _) returned contents {
    asked == name
      and scan_file.parse(contents) returns file
      and file.pathlength == pathlength
      and identical(file.scan, scan)
  }
}

// Whether the listing and the files that were read really show this problem.
spec fn was_met_while_reading(problem: Problem) -> Bool {
  match problem {
    :unreadable_folder(reason) => any grants.Readable.list_names(_, _) failed e {
      e.reason == reason
    }
    :no_scans => any grants.Readable.list_names(_, _) returned names {
      not names.any(name => is_scan_name(name))
    }
    :unreadable_file(name, reason) => any grants.Readable.read(_, asked, _) failed e {
      asked == name and e.reason == reason
    }
    :invalid_file(name, line, defect) => any grants.Readable.read(_, asked, _) returned contents {
      asked == name and scan_file.parse(contents) fails e and e.line == line and e.defect == defect
    }
    :repeated_pathlength(pathlength, first, second) => is_listed_before(first, second)
      and has_pathlength(first, pathlength)
      and has_pathlength(second, pathlength)
    :no_readings(name) => any grants.Readable.read(_, asked, _) returned contents {
      asked == name and scan_file.parse(contents) returns file and file.scan.is_empty()
    }
    :no_common_wavelength => false  // This is only found once all the scans have been read.
  }
}

spec fn is_listed_before(first: Str, second: Str) -> Bool {
  any grants.Readable.list_names(_, _) returned names {
    any i in 0..names.size { names[i] == second and names[..i].has(first) }
  }
}

spec fn has_pathlength(name: Str, pathlength: Micrometres) -> Bool {
  any grants.Readable.read(_, asked, _) returned contents {
    asked == name and scan_file.parse(contents) returns file and file.pathlength == pathlength
  }
}
