// Reads the text of one scan file, in the format that README.md describes.

import ./scans { Absorbance, Micrometres, Nanometres, Reading, Scan, Wavelength }

pub data ScanFile { pathlength: Micrometres, scan: Scan }

// What's wrong with a scan file.
pub table Defect      | description: Str {
  no_header           | "a scan has to begin with `pathlength_um` and a number"
  bad_pathlength      | "the pathlength has to be a whole number of micrometres, from 1 to 4294967295"
  bad_row             | "expected a wavelength and an absorbance"
  bad_wavelength      | "the wavelength has to be a positive number with at most 3 decimal places"
  bad_absorbance      | "the absorbance has to be a number within ±900000000, with at most 6 decimal places"
  repeated_wavelength | "this wavelength already has a reading"
  no_end              | "there's no `end` line, so the file may have been cut short"
  text_after_end      | "only comments can follow `end`"
}

// Lines count from 1. Something that's missing at the end of the file is on the line after the
// last.
pub data BadLine { line: Int, defect: Defect }

pub fn parse(contents: [u8]) -> ScanFile {
  text = decode(contents)
  lines = text.lines()

  var file: ScanFile? = none, has_ended = false
  for index, written in lines {
    line = index + 1
    words = written.cut('#').0.words().list()
    if words.is_empty() { continue }
    if has_ended { fail BadLine { line, defect: :text_after_end } }

    edit started = file else {
      file = ScanFile { pathlength: parse_header(words, line), scan: Map() }
      continue
    }

    if words is ["end"] { has_ended = true } else { add_row(edit started.scan, words, line) }
  }

  whole = file else fail BadLine { line: lines.size + 1, defect: :no_header }

  // Without this, a file that's still being written would lose wavelengths and digits unnoticed.
  if not has_ended { fail BadLine { line: lines.size + 1, defect: :no_end } }
  whole
}

// Returns a file's text, with an LF for each line ending. Editors break the line at a lone CR too,
// so without that a comment could swallow a row that its author sees.
fn decode(contents: [u8]) -> Text {
  // Only a comment can hold anything but ASCII, so its encoding doesn't matter.
  text = contents.utf8_lossy()
  if text.has('\r') { text.replace("\r\n", "\n").replace("\r", "\n") } else { text }
}

fn parse_header(words: [Str], line: Int) -> Micrometres {
  ["pathlength_um", number] = words else fail BadLine { line, defect: :no_header }
  parse_pathlength(number) else fail BadLine { line, defect: :bad_pathlength }
}

fn add_row(edit scan: Scan, words: [Str], line: Int) {
  [first, second] = words else fail BadLine { line, defect: :bad_row }
  wavelength = parse_wavelength(first) else fail BadLine { line, defect: :bad_wavelength }
  reading = parse_reading(second) else fail BadLine { line, defect: :bad_absorbance }
  if scan.has(wavelength) { fail BadLine { line, defect: :repeated_wavelength } }
  scan[wavelength] = reading
}

fn parse_pathlength(word: Str) -> Micrometres? { Micrometres.of(try word.to_int()) }

fn parse_wavelength(word: Str) -> Wavelength? { Wavelength.of(try Nanometres.read(word)) }

fn parse_reading(word: Str) -> Reading? { Reading.of(try Absorbance.read(word)) }
