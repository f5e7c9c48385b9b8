// Reads the text of one scan file, in the format that README.md describes.

import ./scans { Absorbance, Micrometres, Nanometres, Reading, Scan, Wavelength }

pub data ScanFile { pathlength: Micrometres, scan: Scan }

// What's wrong with a scan file.
pub table Defect      | description: Str {
  no_header           | "a scan has to begin with `pathlength_um` and a number"
  bad_pathlength      | "the pathlength has to be a whole number of micrometres, from 1 to 4294967295"
  bad_row             | "expected a wavelength and an absorbance"
  bad_wavelength      | "the wavelength has to be a positive number with at most 3 decimal places"
  bad_absorbance      | "an absorbance has to be over -1 and at most 900000000, as a number with at most 6 decimal places"
  repeated_wavelength | "this wavelength already has a reading"
  no_end              | "there's no `end` line, so the file may have been cut short"
  text_after_end      | "only comments can follow `end`"
  zero_byte           | "there's a zero byte, so the file is damaged or isn't UTF-8 text"
}

// Lines count from 1. Something that's missing at the end of the file is on the line after the
// last.
pub data BadLine { line: Int, defect: Defect }

pub fn parse(contents: [u8]) -> ScanFile {
  spec whole = statements(decode(contents).lines())

  // A file is accepted just if it's in the format, and then no row is lost, changed or made up.
  claim succeeds == (not contents.has(0) and is_well_formed(whole))
  claim if succeeds {
    pathlength_in(whole[0]) == result.pathlength
      and holds_just(result.scan, whole[1..whole.size - 1])
  }

  // A crash can leave zeros in place of some rows. In a comment, they'd go unnoticed.
  if contents.find(0) is some(at) {
    fail BadLine { line: decode(contents[..=at]).lines().size, defect: :zero_byte }
  }

  text = decode(contents)
  lines = text.lines()

  var file: ScanFile? = none, has_ended = false
  spec var rows: [Statement] = []
  for index, written in lines {
    spec done = statements(lines[..index])

    invariant if file is some(so_far) {
      done.size == 1 + rows.size + Int(has_ended)
        and pathlength_in(done[0]) == so_far.pathlength
        and done[1..1 + rows.size] == rows
        and (if has_ended { is_end(done[done.size - 1]) })
    } else {
      done.is_empty() and rows.is_empty() and not has_ended
    }

    invariant are_rows(rows)
    invariant if file is some(so_far) { holds_just(so_far.scan, rows) }

    line = index + 1
    words = without_comment(written).words().list()
    prove statements(lines[..line]) == if words.is_empty() { done } else { done + [words] }
    if words.is_empty() { continue }

    // What's been read, and this line, are how the whole file begins.
    prove whole.size > done.size and whole[..done.size] == done and whole[done.size] == words
    if has_ended { fail BadLine { line, defect: :text_after_end } }

    edit started = file else {
      file = ScanFile { pathlength: parse_header(words, line), scan: Map() }
      continue
    }

    if words is ["end"] {
      has_ended = true
    } else {
      add_row(edit started.scan, words, line)
      spec rows += [words]
    }
  }

  finished = file else fail BadLine { line: lines.size + 1, defect: :no_header }

  // Without this, a file that's still being written would lose wavelengths and digits unnoticed.
  if not has_ended { fail BadLine { line: lines.size + 1, defect: :no_end } }
  finished
}

// Returns a file's text, with an LF for each line ending. Editors break the line at a lone CR too,
// so without that a comment could swallow a row that its author sees.
fn decode(contents: [u8]) -> Text {
  claim not result.has('\r')
  claim if is_utf8(contents) and not contents.has('\r') { result.bytes == contents }

  // Only a comment can hold anything but ASCII, so its encoding doesn't matter.
  text = contents.utf8_lossy()
  if text.has('\r') { text.replace("\r\n", "\n").replace("\r", "\n") } else { text }
}

// A # straight after a point doesn't begin a comment. Some instruments print an infinite absorbance
// as 1.#INF, which would then be a reading of 1.
fn without_comment(line: Str) -> Str {
  claim result == uncommented(line)

  before = line.cut('#').0
  if before.ends_with(".") { line } else { before }
}

fn parse_header(words: [Str], line: Int) -> Micrometres {
  claim if succeeds { pathlength_in(words) == result } else { pathlength_in(words) is none }

  ["pathlength_um", number] = words else fail BadLine { line, defect: :no_header }
  parse_pathlength(number) else fail BadLine { line, defect: :bad_pathlength }
}

fn add_row(edit scan: Scan, words: [Str], line: Int) {
  claim succeeds == (row_in(words) is some((wavelength, _)) and not (old scan).has(wavelength))
  claim if succeeds and row_in(words) is some((wavelength, reading)) {
    every other: Wavelength {
      scan.get(other) == if other == wavelength { reading } else { (old scan).get(other) }
    }
  }

  [first, second] = words else fail BadLine { line, defect: :bad_row }
  wavelength = parse_wavelength(first) else fail BadLine { line, defect: :bad_wavelength }
  reading = parse_reading(second) else fail BadLine { line, defect: :bad_absorbance }
  if scan.has(wavelength) { fail BadLine { line, defect: :repeated_wavelength } }
  scan[wavelength] = reading
}

fn parse_pathlength(word: Str) -> Micrometres? { Micrometres.of(try word.to_int()) }

fn parse_wavelength(word: Str) -> Wavelength? { Wavelength.of(try Nanometres.read(word)) }

fn parse_reading(word: Str) -> Reading? { Reading.of(try Absorbance.read(word)) }

// The rest of this file states the format for the claims. It doesn't call the code above, so that
// one slip can't change both.

// A line's words, without its comment.
type Statement = List<List<u8>>

// The lines that aren't blank or just a comment.
spec fn statements(lines: [Str]) -> [Statement] {
  lines.map(line => uncommented(line).word_list()).filter(words => not words.is_empty())
}

spec fn uncommented(line: [u8]) -> [u8] {
  if line.find('#') is some(at) and (at == 0 or line[at - 1] != '.') { line[..at] } else { line }
}

// Whether these are a header, any number of rows, and `end`.
spec fn is_well_formed(whole: [Statement]) -> Bool {
  whole.size >= 2
    and pathlength_in(whole[0]) is not none
    and are_rows(whole[1..whole.size - 1])
    and is_end(whole[whole.size - 1])
}

// Whether each of these is a row, and no two have the same wavelength.
spec fn are_rows(rows: [Statement]) -> Bool {
  every i, row in rows {
    row_in(row) is some((wavelength, _)) and every j in 0..i { not is_row_at(rows[j], wavelength) }
  }
}

// Whether `scan` has each row's reading, and no other.
spec fn holds_just(scan: Scan, rows: [Statement]) -> Bool {
  every row in rows {
    row_in(row) is some((wavelength, reading)) and scan.get(wavelength) == reading
  }
    and every wavelength, _ in scan {
      any row in rows { is_row_at(row, wavelength) }
    }
}

spec fn is_row_at(row: Statement, wavelength: Wavelength) -> Bool {
  row_in(row) is some((found, _)) and found == wavelength
}

spec fn pathlength_in(words: Statement) -> Micrometres? {
  [label, number] = words else return none
  count = parsed_int(number) else return none
  if label == "pathlength_um" and 1 <= count <= 4_294_967_295 { Micrometres(count) } else { none }
}

spec fn row_in(words: Statement) -> (Wavelength, Reading)? {
  [first, second] = words else return none
  if not (is_text(first) and is_text(second)) { return none }
  wavelength = Nanometres.read(first) else return none
  reading = Absorbance.read(second) else return none
  if wavelength > 0 and -1 < reading <= 900_000_000 { (wavelength, reading) } else { none }
}

spec fn is_end(words: Statement) -> Bool { words is [word] and word == "end" }

// This is true of any word in a real file, but a proof's bytes can be anything.
spec fn is_text(word: [u8]) -> Bool { word.size <= Size.max_items() and is_utf8(word) }
