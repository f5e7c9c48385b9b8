import sim
import system { FakeDisk }

fn disk_with_scans() -> FakeDisk {
  var disk = FakeDisk.new()
  disk.write_file("drop/long.scan", "pathlength_um 1000\n250 1\n260 2.2\n270 0.4\nend\n")
  disk.write_file("drop/SHORT.SCAN", "pathlength_um 200\n240 0.1\n250 0.201\n260 0.6\nend\n")
  disk
}

with Fs, Disk, FileInfo, FileControl = disk_with_scans()

fn normalize_drop() -> Spectrum { normalize_folder("drop", 1.5, 0.1) }

fn Spectrum.rows(self) -> List<Text> {
  @segments.flat_map(segment => segment.map(point => {
    choice = point.choice else return "{point.wavelength}"
    "{point.wavelength} {choice.pathlength} {choice.normalized}"
  }))
}

const drop_rows: List<Text> = ["250.000 1000 10.000000", "260.000 200 30.000000"]

test "a folder of scans becomes one spectrum" {
  spectrum = normalize_drop()
  expect spectrum.rows() == drop_rows
  expect spectrum.rejected_joins.is_empty()
}

test "the caller's limit and tolerance are used" {
  expect normalize_folder("drop", 0.5, 0.1).rows() == ["250.000 200 10.050000", "260.000"]
  expect normalize_folder("drop", 1.5, 0.04).rejected_joins.size == 1
}

test "each of five pathlengths is used where it's the longest under the limit" {
  // Each wavelength saturates one more pathlength than the one before.
  for name, scan in Map.of_pairs([
    ("a", "100\n1 0.05\n2 0.1\n3 0.5\n4 1\n5 2"),
    ("b", "1000\n1 0.5\n2 2\n3 3\n4 3\n5 3"),
    ("c", "50\n1 0.025\n2 0.05\n3 0.25\n4 0.5\n5 1"),
    ("d", "500\n1 0.25\n2 0.5\n3 2\n4 3\n5 3"),
    ("e", "200\n1 0.1\n2 0.2\n3 1\n4 2\n5 3"),
  ]) {
    Fs.write_file("five/{name}.scan", "pathlength_um {scan}\nend\n")
  }

  spectrum = normalize_folder("five", 1.5, 0)
  expect spectrum.rejected_joins.is_empty()
  expect spectrum.rows() == [
    "1.000 1000 5.000000",
    "2.000 500 10.000000",
    "3.000 200 50.000000",
    "4.000 100 100.000000",
    "5.000 50 200.000000",
  ]
}

test "a scan with no rows is named, whether it's read first or last" {
  name: Text = each("A.scan", "z.scan")
  Fs.write_file("drop/{name}", "pathlength_um 500\nend\n")
  expect normalize_drop() fails :no_readings(name)
}

test "a scan with no rows is an error even if it was taken again" {
  Fs.write_file("blank/a.scan", "pathlength_um 500\nend\n")
  expect normalize_folder("blank", 1.5, 0.1) fails :no_readings("a.scan")

  Fs.write_file("blank/b.scan", "pathlength_um 500\n250 1\nend\n")
  expect normalize_folder("blank", 1.5, 0.1) fails :no_readings("a.scan")
}

// Reading this as one of the drop's scans would change the spectrum.
const third_scan = "pathlength_um 500\n250 0.5\nend\n"

test "a name that ends in .scan is a scan, even if it's hidden" {
  name: Str = each("a.Scan", ".scan", ".hidden.scan", "a.bak.scan", "500 µm.scan", "~a.scan")
  Fs.write_file("drop/{name}", third_scan)
  expect normalize_drop().rows() == ["250.000 1000 10.000000"]
}

test "no other name is a scan" {
  name: Str = each("200um.scan.bak", "a.scan~", "a.scans", "a.scan ", "scan", "rescan", "a.sca")
  Fs.write_file("drop/{name}", third_scan)
  expect normalize_drop().rows() == drop_rows
}

test "a name that begins with ._ never changes a spectrum or a problem" (junk: List<u8>) {
  Fs.write_file("damaged/a.scan", "pathlength_um 500\n250 OVER\nend\n")
  Fs.write_file("damaged/long.scan", "")
  Fs.write_file("empty/notes.txt", "")
  name: Str = each("._long.scan", "._new.SCAN", "._.scan", "._._a.scan", "._a.scan/inside.scan")
  contents = each(junk, copy third_scan.bytes, copy Fs.files["drop/long.scan"])
  for folder in ["drop", "damaged", "empty"] { Fs.write_file("{folder}/{name}", contents) }

  expect normalize_drop().rows() == drop_rows
  expect normalize_folder("damaged", 1.5, 0.1) fails :invalid_file("a.scan", 2, :bad_absorbance)
  expect normalize_folder("empty", 1.5, 0.1) fails :no_scans
}

test "other files and subfolders are left alone" {
  Fs.write_file("drop/notes.txt", "BSA, lot 7")
  Fs.write_file("drop/old/long.scan", "not a scan")
  expect normalize_drop().rows() == drop_rows
}

test "a folder that's missing or has no scans is an error" {
  Fs.write_file("empty/notes.txt", "")
  expect normalize_folder("empty", 1.5, 0.1) fails :no_scans
  expect normalize_folder("nowhere", 1.5, 0.1) fails :unreadable_folder(:missing)
}

test "a damaged scan is named, with its line" {
  Fs.write_file("drop/mid.scan", "pathlength_um 500\n250 OVER\nend\n")
  expect normalize_drop() fails :invalid_file("mid.scan", 2, :bad_absorbance)
}

test "a peak that's too dark to measure isn't taken for a reading of 1" {
  Fs.write_file("drop/long.scan", "pathlength_um 1000\n250 1.000000\n260 1.#INF00\nend\n")
  expect normalize_drop() fails :invalid_file("long.scan", 3, :bad_absorbance)
}

test "a scan that a crash left partly blank isn't used in part" {
  // The zeros are where the end of the comment and the row for 260 nm were.
  zeros: [u8; 16] = [0; 16]
  Fs.write_file("drop/long.scan", concat(["pathlength_um 1000\n250 1 # la", zeros, "\nend\n"]))
  expect normalize_drop() fails :invalid_file("long.scan", 2, :zero_byte)
}

test "an empty file isn't skipped" {
  Fs.write_file("drop/mid.scan", "")
  expect normalize_drop() fails :invalid_file("mid.scan", 1, :no_header)
}

test "a scan that can't be read isn't skipped" {
  Fs.write_file("drop/mid.scan/inside", "")
  expect normalize_drop() fails :unreadable_file("mid.scan", :is_folder)
}

test "two scans can't have the same pathlength" {
  Fs.write_file("drop/repeat.scan", "pathlength_um 1000\n250 1\nend\n")
  expect normalize_drop() fails :repeated_pathlength(1000, "long.scan", "repeat.scan")
}

test "a copy of a scan is a repeat too" {
  Fs.write_file("drop/repeat.scan", Fs.files["drop/long.scan"])
  expect normalize_drop() fails :repeated_pathlength(1000, "long.scan", "repeat.scan")
}

test "a failing disk gives an error or the whole spectrum, and never part of one" {
  simulate(() => {
    spectrum = normalize_drop() catch e {
      expect e is :unreadable_folder(_) | :unreadable_file(..)
      return
    }

    expect spectrum.rows() == drop_rows
  })
}

test "a problem says which files are at fault" {
  expect "{Problem.unreadable_file("a.scan", :denied)}" == "can't read a.scan: access is denied"
  expect "{Problem.repeated_pathlength(50, "a.scan", "b.scan")}"
    == "a.scan and b.scan are both scans at 50 µm"
}

test "a checked run reports a problem with the folder before one with the range" {
  Fs.write_file("apart/a.scan", "pathlength_um 500\n250 1\nend\n")
  Fs.write_file("apart/b.scan", "pathlength_um 200\n260 1\nend\n")
  range: BaselineRange? = each(none, BaselineRange { from: 330, to: 340 })
  expect check_folder("apart", 1.5, 0, 3, 0, range) fails Problem.no_common_wavelength
  expect check_folder("nowhere", 1.5, 0, 3, 0, range) fails Problem.unreadable_folder(:missing)
}
