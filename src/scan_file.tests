const sample = "# BSA, drop 3\n\npathlength_um 200\n280\t0.5  # the peak\n260.5 -1.2e-3\nend\n"

type Letter = u8 where 'A' <= it <= 'Z'

fn defect_in(text: Str) -> (Int, Defect)? {
  _ = parse(text) catch e { return (e.line, e.defect) }
  none
}

test "a scan has a pathlength and rows, in any order, with comments between" {
  expect parse(sample)
    == ScanFile { pathlength: 200, scan: Map.of_pairs([(260.5, -0.0012), (280, 0.5)]) }
}

test "a file from Windows reads the same" {
  expect parse("\u{feff}" + sample.replace("\n", "\r\n")) == parse(sample)

  micro_in_latin1: [u8; 1] = [0xb5]
  expect parse(concat(["# 200 ", micro_in_latin1, "m\n", sample])) == parse(sample)
}

test "a lone CR ends a line, so a comment can't swallow the row after it" {
  expect parse(sample.replace("peak\n", "peak\r")) == parse(sample)
  expect parse(sample.replace("\n", "\r")) == parse(sample)
}

test "each kind of line ending counts as one line" {
  ending: Str = each("\n", "\r\n", "\r")
  expect defect_in("pathlength_um 1\n\n260\nend".replace("\n", ending)) == (3, :bad_row)
}

test "decoding changes nothing but line endings, and marks each byte that isn't UTF-8" {
  ending: Str = each("\n", "\r\n", "\r")
  for code in 0..256 {
    byte: [u8; 1] = [u8(code)]
    if byte[0] is '\r' | '\n' { continue }

    shown = if code < 128 { "{Char(byte[0])}" } else { "\u{fffd}" }
    expect decode(concat([byte, "1", byte, ending, byte, "µ\r\r\n\n", byte]))
      == "{shown}1{shown}\n{shown}µ\n\n\n{shown}"
  }
}

test "no way of printing infinity or NaN is a reading" {
  sign: Str = each("", "+", "-")
  word: Str =
    each("inf", "Infinity", "nan", "nan(ind)", "∞", "#NUM!", "1.#INF", "1.#IND", "1.#QNAN")
  padding: Str = each("", "00", "00e+000")
  comment: Str = each("", " # dark", "#dark")
  expect defect_in("pathlength_um 1\n260 {sign}{word}{padding}{comment}\nend") is some((2, _))
}

// Microsoft's C library rounded those words as if they were digits, to get 1.#J, 1.#IO or 1.#R.
test "no word in the shape of 1.#INF is a reading" (whole: u16, letters: List<Letter>) {
  var word = "{whole}.#"
  for letter in letters { word.push(letter) }
  expect defect_in("pathlength_um 1\n260 {word}\nend") == (2, :bad_absorbance)
}

test "a reading is accepted just if it's over -1" (millionths: Int) {
  reading = Absorbance.units(millionths)
  expect defect_in("pathlength_um 1\n260 {reading}\nend")
    == if -1 < reading <= 900_000_000 { none } else { (2, Defect.bad_absorbance) }
}

// Some of these have too many digits to be read at all.
test "however -1 or less is written, the error gives the rule" {
  word: Str = each("-1", "-1.000000", "-01", "-10e-1", "-1.0000001", "-999999999", "-9.9E+37")
  (line, defect) = defect_in("pathlength_um 1\n260 {word}\nend") else panic("{word} was accepted")
  expect line == 2 and defect.description.starts_with("an absorbance has to be over -1 ")
}

test "a comment may touch a reading, and doesn't change it" (reading: Reading) {
  gap: Str = each("", " ", "\t")
  expect parse("pathlength_um 1{gap}#µm\n260 {reading}{gap}#INF, no.#2\nend{gap}#")
    == ScanFile { pathlength: 1, scan: Map.of_pairs([(260, reading)]) }
}

test "a file that's cut short anywhere is refused" {
  expect parse(sample[..each(0..sample.size - 1)]) fails BadLine { .. }
}

test "a file with any stretch turned to zeros is refused" {
  var damaged = copy sample.bytes
  start = each(0..sample.size)
  for at in start..=each(start..sample.size) { damaged[at] = 0 }
  expect parse(damaged) fails BadLine { .. }
}

test defect_in {
  ""                                      => (1, :no_header)
  "260 0.1\nend"                          => (1, :no_header)
  "pathlength_mm 1\nend"                  => (1, :no_header)
  "pathlength_um 0\nend"                  => (1, :bad_pathlength)
  "pathlength_um -50\nend"                => (1, :bad_pathlength)
  "pathlength_um 50.5\nend"               => (1, :bad_pathlength)
  "pathlength_um 4294967296\nend"         => (1, :bad_pathlength)
  "pathlength_um 4294967295\nend"         => none
  "pathlength_um 1\n260\nend"             => (2, :bad_row)
  "pathlength_um 1\n260 1 2\nend"         => (2, :bad_row)
  "pathlength_um 1\npathlength_um 2\nend" => (2, :bad_wavelength)
  "pathlength_um 1\n0 1\nend"             => (2, :bad_wavelength)
  "pathlength_um 1\n260.0001 1\nend"      => (2, :bad_wavelength)
  "pathlength_um 1\n260 NaN\nend"         => (2, :bad_absorbance)
  "pathlength_um 1\n260 0,5\nend"         => (2, :bad_absorbance)
  "pathlength_um 1\n260 0.1234567\nend"   => (2, :bad_absorbance)
  "pathlength_um 1\n260 900000000.000001\nend" => (2, :bad_absorbance)
  "pathlength_um 1\n260 1\n260.0 1\nend"  => (3, :repeated_wavelength)
  "pathlength_um 1\n260 1\n"              => (3, :no_end)
  "pathlength_um 1\nend\n# fine\n260 1"   => (4, :text_after_end)
  "\u{0}"                                 => (1, :zero_byte)
  "pathlength_um 1\r\n\r\u{0}\nend"       => (3, :zero_byte)
}

test "any scan that's written out reads back the same" (file: ScanFile) {
  var text = "pathlength_um {file.pathlength}\n"
  for wavelength, reading in file.scan { text.add("{wavelength} {reading}\n") }
  expect parse(text + "end") == file
}
