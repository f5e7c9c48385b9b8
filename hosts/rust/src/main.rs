//! A small lab tool that prints a folder of scans as one 10 mm spectrum, in CSV.

use std::error::Error;
use std::io::{self, BufWriter, Write};
use std::process::ExitCode;

use stet_pathlength::{normalize_folder, stet, Absorbance, Mismatch, RejectedJoin, Spectrum};

/// The exit code when a spectrum was printed, but in more than one segment.
const JOIN_REJECTED: u8 = 2;

fn main() -> ExitCode {
    stet::block_on(run()).unwrap_or_else(|error| {
        // If this fails too, the exit code is all that's left to tell of it.
        let _ = writeln!(io::stderr(), "{error}");
        ExitCode::FAILURE
    })
}

async fn run() -> Result<ExitCode, Box<dyn Error>> {
    let args = std::env::args_os()
        .skip(1)
        .map(|arg| arg.into_string().map_err(|arg| format!("{arg:?} isn't UTF-8")))
        .collect::<Result<Vec<_>, _>>()?;
    let [folder, limit, tolerance] = args.as_slice() else {
        return Err("usage: normalize-scans FOLDER LIMIT TOLERANCE".into());
    };
    let limit = parse_absorbance("limit", limit)?;
    let tolerance = parse_absorbance("tolerance", tolerance)?;

    let spectrum = normalize_folder(folder, limit, tolerance).await?;

    // These come first, so that they're seen even if the output is cut short.
    for join in &spectrum.rejected_joins {
        writeln!(io::stderr(), "{}", describe(join))?;
    }
    write_csv(&spectrum, BufWriter::new(io::stdout().lock()))?;

    Ok(if spectrum.rejected_joins.is_empty() { ExitCode::SUCCESS } else { JOIN_REJECTED.into() })
}

fn parse_absorbance(name: &str, text: &str) -> Result<Absorbance, String> {
    text.parse()
        .map_err(|_| format!("the {name} has to be a number like 0.1, with at most 6 places"))
}

fn write_csv(spectrum: &Spectrum, mut out: impl Write) -> io::Result<()> {
    writeln!(out, "segment,wavelength_nm,pathlength_um,absorbance_10mm")?;
    for (number, segment) in (1..).zip(&spectrum.segments) {
        for point in segment {
            write!(out, "{number},{},", point.wavelength)?;
            match &point.choice {
                Some(choice) => writeln!(out, "{},{}", choice.pathlength, choice.normalized)?,
                None => writeln!(out, ",")?,
            }
        }
    }
    out.flush()
}

fn describe(join: &RejectedJoin) -> String {
    let reason = match &join.mismatch {
        Mismatch::NoOverlap => "they're never both under the limit".to_string(),
        Mismatch::Disagreement { wavelength, before, after } => {
            format!("they give {before} and {after} at {wavelength} nm")
        }
    };
    format!(
        "didn't join {} µm at {} nm to {} µm at {} nm: {reason}",
        join.before.pathlength,
        join.before.wavelength,
        join.after.pathlength,
        join.after.wavelength
    )
}
