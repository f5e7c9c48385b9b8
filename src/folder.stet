// Reads the scans in a folder. It's given a grant and not a path, so it can't reach anything else.

import grants
import system { FsError }
import ./scan_file { Defect }
import ./scans { Micrometres, Scans }

// Why a folder's scans couldn't be read. Names are relative to the folder.
pub type Problem =
  | unreadable_folder(reason: FsError)
  | no_scans
  | unreadable_file(name: Text, reason: FsError)
  | invalid_file(name: Text, line: Int, defect: Defect)
  | repeated_pathlength(pathlength: Micrometres, first: Text, second: Text)

Problem is Shown {
  fn text(self) -> Text {
    match self {
      :unreadable_folder(reason) => "can't list the folder: {reason}"
      :no_scans => "the folder has no .scan files"
      :unreadable_file(name, reason) => "can't read {name}: {reason}"
      :invalid_file(name, line, defect) => "{name}, line {line}: {defect.description}"
      :repeated_pathlength(pathlength, first, second) =>
        "{first} and {second} are both scans at {pathlength} µm"
    }
  }
}

// Returns every scan in the folder, or fails. Leaving one out could change the pathlengths that are
// chosen, and hide a disagreement.
pub fn read_scans(folder: grants.Readable) -> Scans {
  claim if succeeds { not result.is_empty() }

  names = folder.list_names(".") catch e { fail Problem.unreadable_folder(e.reason) }

  var scans: Scans = Map(), sources = Map<Micrometres, Text>()
  for name in names {
    if not name.lower_ascii().ends_with(".scan") { continue }

    contents = folder.read(name) catch e { fail Problem.unreadable_file(name, e.reason) }
    file = scan_file.parse(contents) catch e { fail Problem.invalid_file(name, e.line, e.defect) }
    if sources.get(file.pathlength) is some(first) {
      fail Problem.repeated_pathlength(file.pathlength, first, name)
    }

    sources[file.pathlength] = name
    scans[file.pathlength] = take file.scan
  }

  if scans.is_empty() { fail Problem.no_scans }
  scans
}
