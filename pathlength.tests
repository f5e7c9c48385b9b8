import sim
import system { FakeDisk }

fn disk_with_scans() -> FakeDisk {
  var disk = FakeDisk.new()
  disk.write_file("drop/long.scan", "pathlength_um 1000\n250 1\n260 2.2\n270 0.4\nend\n")
  disk.write_file("drop/SHORT.SCAN", "pathlength_um 200\n240 0.1\n250 0.201\n260 0.6\nend\n")
  disk
}

with Fs, Disk, FileInfo, FileControl = disk_with_scans()

fn normalize_drop() -> Spectrum { normalize_folder("drop", 1.5, 0.1) }

fn Spectrum.rows(self) -> List<Text> {
  @segments.flat_map(segment => segment.map(point => {
    choice = point.choice else return "{point.wavelength}"
    "{point.wavelength} {choice.pathlength} {choice.normalized}"
  }))
}

const drop_rows: List<Text> = ["250.000 1000 10.000000", "260.000 200 30.000000"]

test "a folder of scans becomes one spectrum" {
  spectrum = normalize_drop()
  expect spectrum.rows() == drop_rows
  expect spectrum.rejected_joins.is_empty()
}

test "the caller's limit and tolerance are used" {
  expect normalize_folder("drop", 0.5, 0.1).rows() == ["250.000 200 10.050000", "260.000"]
  expect normalize_folder("drop", 1.5, 0.04).rejected_joins.size == 1
}

test "other files and subfolders are left alone" {
  Fs.write_file("drop/notes.txt", "BSA, lot 7")
  Fs.write_file("drop/old/long.scan", "not a scan")
  expect normalize_drop().rows() == drop_rows
}

test "a folder that's missing or has no scans is an error" {
  Fs.write_file("empty/notes.txt", "")
  expect normalize_folder("empty", 1.5, 0.1) fails :no_scans
  expect normalize_folder("nowhere", 1.5, 0.1) fails :unreadable_folder(:missing)
}

test "a damaged scan is named, with its line" {
  Fs.write_file("drop/mid.scan", "pathlength_um 500\n250 OVER\nend\n")
  expect normalize_drop() fails :invalid_file("mid.scan", 2, :bad_absorbance)
}

test "a scan that can't be read isn't skipped" {
  Fs.write_file("drop/mid.scan/inside", "")
  expect normalize_drop() fails :unreadable_file("mid.scan", :is_folder)
}

test "two scans can't have the same pathlength" {
  Fs.write_file("drop/repeat.scan", "pathlength_um 1000\n250 1\nend\n")
  expect normalize_drop() fails :repeated_pathlength(1000, "long.scan", "repeat.scan")
}

test "a failing disk gives an error or the whole spectrum, and never part of one" {
  simulate(() => {
    spectrum = normalize_drop() catch e {
      expect e is :unreadable_folder(_) | :unreadable_file(..)
      return
    }

    expect spectrum.rows() == drop_rows
  })
}

test "a problem says which files are at fault" {
  expect "{Problem.unreadable_file("a.scan", :denied)}" == "can't read a.scan: access is denied"
  expect "{Problem.repeated_pathlength(50, "a.scan", "b.scan")}"
    == "a.scan and b.scan are both scans at 50 µm"
}
