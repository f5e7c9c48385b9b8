// The owner's cases. Each starts from one good folder of two scans, and changes a little of it.

import system { FakeDisk }
import ../pathlength { normalize_folder }

const a_scan = "pathlength_um 1000\n250 1.2\n260 2.9\n270 1.0\nend\n"
const b_scan = "pathlength_um 200\n250 0.24\n260 0.6\n270 0.2\nend\n"

fn disk_with_base_folder() -> FakeDisk {
  var disk = FakeDisk.new()
  disk.write_file("base/a.scan", a_scan)
  disk.write_file("base/b.scan", b_scan)
  disk
}

with Fs, Disk, FileInfo, FileControl = disk_with_base_folder()

// Returns the spectrum, with a bar between its segments, or else the problem's message.
fn answer(folder: Str) -> Text {
  spectrum = normalize_folder(folder, 1.5, 0.1) catch problem { return "{problem}" }
  segments = spectrum.segments.map(segment => segment.map(point => {
    choice = point.choice else return "{point.wavelength}"
    "{point.wavelength} {choice.pathlength} {choice.normalized}"
  }))

  segments.map(points => points.join(", ")).join(" | ")
}

const base_answer = "250.000 1000 12.000000, 260.000 200 30.000000, 270.000 1000 10.000000"

expect answer("base") == base_answer

test "a marker for too dark isn't taken as a reading" {
  Fs.write_file("base/a.scan", a_scan.replace("2.9", each("-9999", "-1")))
  expect answer("base").starts_with("a.scan, line 3: an absorbance has to be over -1 ")
}

test "a reading just over -1 is used, though it's below -1 at 10 mm" {
  Fs.write_file("base/a.scan", a_scan.replace("2.9", "-0.999999"))
  expect answer("base") == "250.000 1000 12.000000, 260.000 1000 -9.999990, 270.000 1000 10.000000"
}

test "a marker is refused even at a wavelength that another scan lacks" {
  Fs.write_file("base/b.scan", b_scan.replace("end", "280 -5\nend"))
  expect answer("base").starts_with("b.scan, line 5: an absorbance has to be over -1 ")
}

test "an aborted scan is an error, beside others or alone" {
  folder: Str = each("base", "alone")
  Fs.write_file("{folder}/c.scan", "pathlength_um 50\n# aborted\nend\n")
  expect answer(folder) == "c.scan has no readings"
}

test "a scan whose wavelengths are all half a nanometre off is an error" {
  Fs.write_file("base/c.scan", "pathlength_um 50\n250.5 0.06\n260.5 0.15\n270.5 0.05\nend\n")
  expect answer("base") == "no wavelength is in all the scans"
}

test "it isn't enough that one scan shares a wavelength with each of the others" {
  Fs.write_file("base/a.scan", "pathlength_um 1000\n250 1.2\nend\n")
  Fs.write_file("base/c.scan", "pathlength_um 50\n260 0.15\nend\n")
  expect answer("base") == "no wavelength is in all the scans"
}

test "a spectrum whose only wavelength has no value is a success" {
  Fs.write_file("dark/a.scan", "pathlength_um 1000\n260 2.9\nend\n")
  expect answer("dark") == "260.000"
}

fn add_mac_files(folder: Str) {
  magic: [u8; 4] = [0x00, 0x05, 0x16, 0x07]
  Fs.write_file("{folder}/._a.scan", magic)
  Fs.write_file("{folder}/._c.SCAN", "pathlength_um 50\n260 0.15\nend\n")
}

test "a folder that a Mac has copied gives the same answer" {
  add_mac_files("base")
  expect answer("base") == base_answer
}

test "a folder with only a Mac's files has no scans" {
  add_mac_files("bare")
  expect answer("bare") == "the folder has no .scan files"
}

test "a name that's only like a Mac's is still a scan" {
  Fs.write_file("renamed/a.scan", a_scan)
  Fs.write_file("renamed/{each(".b.scan", "_b.scan", "b._.scan")}", b_scan)
  expect answer("renamed") == base_answer
}
