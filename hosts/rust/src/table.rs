//! Writes a spectrum, or its ratios, as CSV.

use std::io::{self, Write};

use stet_pathlength::{Answer, CheckedPoint, CheckedValue, Nanometres, Pair, Point, Verdict};

/// A spectrum's segments, or each pair with its answer.
pub enum Table {
    Plain(Vec<Vec<Point>>),
    Checked(Vec<Vec<CheckedPoint>>),
    Ratios(Vec<(Pair, Answer)>),
}

impl Table {
    /// Returns the wavelengths whose rows have no value, in ascending order. Ratios have no such
    /// rows, since a pair that needs one is given a reason.
    pub fn missing_values(&self) -> Vec<Nanometres> {
        match self {
            Table::Plain(segments) => missing_values_in(segments),
            Table::Checked(segments) => missing_values_in(segments),
            Table::Ratios(_) => Vec::new(),
        }
    }

    pub fn lacks_a_ratio(&self) -> bool {
        let Table::Ratios(rows) = self else { return false };
        rows.iter().any(|(_, answer)| matches!(answer, Answer::NoRatio(_)))
    }

    pub fn write_csv(&self, mut out: impl Write) -> io::Result<()> {
        match self {
            Table::Plain(segments) => write_spectrum(segments, &mut out)?,
            Table::Checked(segments) => write_spectrum(segments, &mut out)?,
            Table::Ratios(rows) => write_ratios(rows, &mut out)?,
        }
        out.flush()
    }
}

fn missing_values_in<R: Row>(segments: &[Vec<R>]) -> Vec<Nanometres> {
    segments.iter().flatten().filter(|row| !row.has_value()).map(R::wavelength).collect()
}

fn write_spectrum<R: Row>(segments: &[Vec<R>], out: &mut impl Write) -> io::Result<()> {
    writeln!(out, "segment,wavelength_nm,{}", R::VALUE_COLUMNS)?;
    for (number, segment) in (1..).zip(segments) {
        for row in segment {
            write!(out, "{number},{},", row.wavelength())?;
            row.write_value(out)?;
        }
    }
    Ok(())
}

fn write_ratios(rows: &[(Pair, Answer)], out: &mut impl Write) -> io::Result<()> {
    writeln!(out, "first_nm,second_nm,ratio,reason")?;
    for (Pair { first, second }, answer) in rows {
        match answer {
            Answer::Ratio(ratio) => writeln!(out, "{first},{second},{ratio},")?,
            Answer::NoRatio(reason) => writeln!(out, "{first},{second},,{reason}")?,
        }
    }
    Ok(())
}

/// One wavelength of either kind of spectrum.
trait Row {
    const VALUE_COLUMNS: &str;

    fn wavelength(&self) -> Nanometres;

    fn has_value(&self) -> bool;

    /// Writes a cell for each of `VALUE_COLUMNS`, and ends the line.
    fn write_value(&self, out: &mut impl Write) -> io::Result<()>;
}

impl Row for Point {
    const VALUE_COLUMNS: &str = "pathlength_um,absorbance_10mm";

    fn wavelength(&self) -> Nanometres {
        self.wavelength
    }

    fn has_value(&self) -> bool {
        self.choice.is_some()
    }

    fn write_value(&self, out: &mut impl Write) -> io::Result<()> {
        let Some(choice) = &self.choice else { return writeln!(out, ",") };
        writeln!(out, "{},{}", choice.pathlength, choice.normalized)
    }
}

impl Row for CheckedPoint {
    const VALUE_COLUMNS: &str =
        "pathlength_um,absorbance_10mm,corrected_10mm,verdict,witness_um,witness_10mm";

    fn wavelength(&self) -> Nanometres {
        self.wavelength
    }

    fn has_value(&self) -> bool {
        self.value.is_some()
    }

    fn write_value(&self, out: &mut impl Write) -> io::Result<()> {
        let Some(CheckedValue { choice, corrected, verdict }) = &self.value else {
            return writeln!(out, ",,,,,");
        };
        write!(out, "{},{},{corrected},", choice.pathlength, choice.normalized)?;
        match verdict {
            Verdict::Confirmed { witness, corrected } => {
                writeln!(out, "confirmed,{witness},{corrected}")
            }
            Verdict::Contradicted { witness, corrected: Some(corrected) } => {
                writeln!(out, "contradicted,{witness},{corrected}")
            }
            Verdict::Contradicted { witness, corrected: None } => {
                writeln!(out, "contradicted,{witness},")
            }
            Verdict::Unchecked => writeln!(out, "unchecked,,"),
        }
    }
}
