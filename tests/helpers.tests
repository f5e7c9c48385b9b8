// Makes scans for the tests in this folder and in src/.

import system { FakeDisk }
import ../src/scans { Reading, Scan, Wavelength }

// This says which kind of disk `write_scan` expects. It writes to that of the test that calls it.
with Fs, Disk, FileInfo, FileControl = FakeDisk.new()

// Writes a scan file in the folder named drop. `rows` has commas in place of line breaks.
pub fn write_scan(pathlength: Int, rows: Str) {
  text = "pathlength_um {pathlength}\n{rows.replace(", ", "\n")}\nend\n"
  Fs.write_file("drop/{pathlength}.scan", text)
}

// Returns a scan with these readings at 1 nm, 2 nm and so on.
pub fn scan(readings: [Reading]) -> Scan {
  var scan: Scan = Map()
  for i, reading in readings { scan[Wavelength(i + 1)] = reading }
  scan
}
