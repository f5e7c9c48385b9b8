//! A small lab tool that prints a folder of scans as one 10 mm spectrum, or its ratios, in CSV.

use std::error::Error;
use std::io::{self, BufWriter, Write};
use std::process::ExitCode;
use std::str::FromStr;

use stet_pathlength::{
    check_folder, checked_folder_ratios, folder_ratios, normalize_folder, stet, Absorbance, Answer,
    BaselineRange, CheckedSpectrum, CheckedValue, Mismatch, Nanometres, Pair, Percent,
    RejectedJoin, Spectrum, Summary, Verdict,
};

const USAGE: &str = "usage: normalize-scans FOLDER LIMIT TOLERANCE \
                     [--check SHARE NOISE [--baseline FROM TO]] [--ratio FIRST SECOND]...";

const COLUMNS: &str = "segment,wavelength_nm,pathlength_um,absorbance_10mm";

/// The exit code when a CSV was printed, but a join was refused, a value contradicted, a printed
/// wavelength given no value or a pair given no ratio.
const NEEDS_ATTENTION: u8 = 2;

/// What a checked run takes, beyond what a plain one does.
struct Check {
    share: Percent,
    noise: Absorbance,
    range: Option<BaselineRange>,
}

fn main() -> ExitCode {
    stet::block_on(run()).unwrap_or_else(|error| {
        // If this fails too, the exit code is all that's left to tell of it.
        let _ = writeln!(io::stderr(), "{error}");
        ExitCode::FAILURE
    })
}

async fn run() -> Result<ExitCode, Box<dyn Error>> {
    let args = std::env::args_os()
        .skip(1)
        .map(|arg| arg.into_string().map_err(|arg| format!("{arg:?} isn't UTF-8")))
        .collect::<Result<Vec<_>, _>>()?;
    let args: Vec<&str> = args.iter().map(String::as_str).collect();
    let [folder, limit, tolerance, ref options @ ..] = args[..] else { return Err(USAGE.into()) };
    let first_ratio = options.iter().position(|&arg| arg == "--ratio").unwrap_or(options.len());
    let check = parse_check(&options[..first_ratio])?;
    let pairs = options[first_ratio..].chunks(3).map(parse_pair).collect::<Result<Vec<_>, _>>()?;
    let limit = parse_number("limit", limit, "0.1", 6)?;
    let tolerance = parse_number("tolerance", tolerance, "0.1", 6)?;

    let out = BufWriter::new(io::stdout().lock());
    if !pairs.is_empty() {
        let ratios = match check {
            None => folder_ratios(folder, limit, tolerance, &pairs).await?,
            Some(Check { share, noise, range }) => {
                let range = range.as_ref();
                checked_folder_ratios(folder, limit, tolerance, share, noise, range, &pairs).await?
            }
        };
        let code = report(&ratios.rejected_joins, &ratios.contradictions, &[])?;
        write_ratios_csv(&pairs, &ratios.answers, out)?;
        let has_all = ratios.answers.iter().all(|answer| matches!(answer, Answer::Ratio(_)));
        return Ok(if has_all { code } else { NEEDS_ATTENTION.into() });
    }

    match check {
        None => {
            let spectrum = normalize_folder(folder, limit, tolerance).await?;
            let points = spectrum.segments.iter().flatten();
            let missing: Vec<_> =
                points.filter(|it| it.choice.is_none()).map(|it| it.wavelength).collect();
            let code = report(&spectrum.rejected_joins, &[], &missing)?;
            write_csv(&spectrum, out)?;
            Ok(code)
        }
        Some(Check { share, noise, range }) => {
            let spectrum =
                check_folder(folder, limit, tolerance, share, noise, range.as_ref()).await?;
            let points = spectrum.segments.iter().flatten();
            let missing: Vec<_> =
                points.filter(|it| it.value.is_none()).map(|it| it.wavelength).collect();
            let code = report(&spectrum.rejected_joins, &spectrum.contradictions, &missing)?;
            write_checked_csv(&spectrum, out)?;
            Ok(code)
        }
    }
}

/// Reads what's between the three arguments and any ratios. Returns `None` for a plain run.
fn parse_check(options: &[&str]) -> Result<Option<Check>, String> {
    let (share, noise, ends) = match *options {
        [] => return Ok(None),
        ["--check", share, noise] => (share, noise, None),
        ["--check", share, noise, "--baseline", from, to] => (share, noise, Some((from, to))),
        _ => return Err(USAGE.into()),
    };
    let share = parse_number("share", share, "3", 2)?;
    let noise = parse_number("noise", noise, "0.008", 6)?;
    let range = match ends {
        Some((from, to)) => Some(BaselineRange {
            from: parse_number("baseline range's start", from, "330", 3)?,
            to: parse_number("baseline range's end", to, "350", 3)?,
        }),
        None => None,
    };
    Ok(Some(Check { share, noise, range }))
}

fn parse_pair(option: &[&str]) -> Result<Pair, String> {
    let ["--ratio", first, second] = *option else { return Err(USAGE.into()) };
    Ok(Pair {
        first: parse_number("ratio's first wavelength", first, "260", 3)?,
        second: parse_number("ratio's second wavelength", second, "280", 3)?,
    })
}

fn parse_number<T: FromStr>(name: &str, text: &str, like: &str, places: u8) -> Result<T, String> {
    text.parse().map_err(|_| {
        format!("the {name} has to be a number like {like}, with at most {places} places")
    })
}

/// Writes a line for each disagreement and one for any wavelengths with no value, which are in
/// ascending order, and returns the exit code. Call it before writing the CSV, so that they're seen
/// even if the output is cut short.
fn report(
    joins: &[RejectedJoin],
    contradictions: &[Summary],
    missing: &[Nanometres],
) -> io::Result<ExitCode> {
    for join in joins {
        writeln!(io::stderr(), "{}", describe(join))?;
    }
    for Summary { pathlength, witness, count, lowest, highest } in contradictions {
        writeln!(
            io::stderr(),
            "{witness} µm contradicts {pathlength} µm: {count} from {lowest} to {highest} nm"
        )?;
    }
    if let (Some(lowest), Some(highest)) = (missing.first(), missing.last()) {
        let count = missing.len();
        writeln!(
            io::stderr(),
            "no pathlength is under the limit: {count} from {lowest} to {highest} nm"
        )?;
    }
    let is_clean = joins.is_empty() && contradictions.is_empty() && missing.is_empty();
    Ok(if is_clean { ExitCode::SUCCESS } else { NEEDS_ATTENTION.into() })
}

fn write_csv(spectrum: &Spectrum, mut out: impl Write) -> io::Result<()> {
    writeln!(out, "{COLUMNS}")?;
    for (number, segment) in (1..).zip(&spectrum.segments) {
        for point in segment {
            write!(out, "{number},{},", point.wavelength)?;
            match &point.choice {
                Some(choice) => writeln!(out, "{},{}", choice.pathlength, choice.normalized)?,
                None => writeln!(out, ",")?,
            }
        }
    }
    out.flush()
}

fn write_checked_csv(spectrum: &CheckedSpectrum, mut out: impl Write) -> io::Result<()> {
    writeln!(out, "{COLUMNS},corrected_10mm,verdict,witness_um,witness_10mm")?;
    for (number, segment) in (1..).zip(&spectrum.segments) {
        for point in segment {
            write!(out, "{number},{},", point.wavelength)?;
            let Some(CheckedValue { choice, corrected, verdict }) = &point.value else {
                writeln!(out, ",,,,,")?;
                continue;
            };
            write!(out, "{},{},{corrected},", choice.pathlength, choice.normalized)?;
            match verdict {
                Verdict::Confirmed { witness, corrected } => {
                    writeln!(out, "confirmed,{witness},{corrected}")?
                }
                Verdict::Contradicted { witness, corrected: Some(corrected) } => {
                    writeln!(out, "contradicted,{witness},{corrected}")?
                }
                Verdict::Contradicted { witness, corrected: None } => {
                    writeln!(out, "contradicted,{witness},")?
                }
                Verdict::Unchecked => writeln!(out, "unchecked,,")?,
            }
        }
    }
    out.flush()
}

fn write_ratios_csv(pairs: &[Pair], answers: &[Answer], mut out: impl Write) -> io::Result<()> {
    writeln!(out, "first_nm,second_nm,ratio,reason")?;
    for (Pair { first, second }, answer) in pairs.iter().zip(answers) {
        match answer {
            Answer::Ratio(ratio) => writeln!(out, "{first},{second},{ratio},")?,
            Answer::NoRatio(reason) => writeln!(out, "{first},{second},,{reason}")?,
        }
    }
    out.flush()
}

fn describe(join: &RejectedJoin) -> String {
    let reason = match &join.mismatch {
        Mismatch::NoOverlap => "they're never both under the limit".to_string(),
        Mismatch::Disagreement { wavelength, before, after } => {
            format!("they give {before} and {after} at {wavelength} nm")
        }
    };
    format!(
        "didn't join {} µm at {} nm to {} µm at {} nm: {reason}",
        join.before.pathlength,
        join.before.wavelength,
        join.after.pathlength,
        join.after.wavelength
    )
}
