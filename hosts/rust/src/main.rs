//! A small lab tool that prints a folder of scans as one 10 mm spectrum, or its ratios, in CSV.

mod request;
mod table;

use std::error::Error;
use std::io::{self, BufWriter, Write};
use std::process::ExitCode;

use stet_pathlength::{
    check_folder, checked_folder_ratios, folder_ratios, normalize_folder, stet, CheckedSpectrum,
    Mismatch, Nanometres, Ratios, RejectedJoin, Spectrum, Summary,
};

use request::{Check, Request};
use table::Table;

/// The exit code when a CSV was printed, but something in the run is wrong.
const NEEDS_ATTENTION: u8 = 2;

/// What the library found, whichever of its four calls was made.
struct Outcome {
    table: Table,
    rejected_joins: Vec<RejectedJoin>,
    contradictions: Vec<Summary>,
    missing_values: Vec<Nanometres>,
}

fn main() -> ExitCode {
    stet::block_on(run()).unwrap_or_else(|error| {
        // If this fails too, the exit code is all that's left to tell of it.
        let _ = writeln!(io::stderr(), "{error}");
        ExitCode::FAILURE
    })
}

async fn run() -> Result<ExitCode, Box<dyn Error>> {
    let request = Request::parse(std::env::args_os().skip(1))?;
    let outcome = if request.pairs.is_empty() {
        ask_for_spectrum(request).await?
    } else {
        ask_for_ratios(request).await?
    };

    // The warnings come first, so that they're seen even if the output is cut short.
    outcome.write_warnings(io::stderr())?;
    outcome.table.write_csv(BufWriter::new(io::stdout().lock()))?;
    Ok(outcome.exit_code())
}

async fn ask_for_spectrum(request: Request) -> Result<Outcome, Box<dyn Error>> {
    let Request { folder, limit, tolerance, check, .. } = request;
    Ok(match check {
        None => {
            let Spectrum { segments, rejected_joins } =
                normalize_folder(&folder, limit, tolerance).await?;
            Outcome::new(Table::Plain(segments), rejected_joins, Vec::new())
        }
        Some(Check { share, noise, range }) => {
            let CheckedSpectrum { segments, rejected_joins, contradictions } =
                check_folder(&folder, limit, tolerance, share, noise, range.as_ref()).await?;
            Outcome::new(Table::Checked(segments), rejected_joins, contradictions)
        }
    })
}

async fn ask_for_ratios(request: Request) -> Result<Outcome, Box<dyn Error>> {
    let Request { folder, limit, tolerance, check, pairs } = request;
    let Ratios { answers, rejected_joins, contradictions } = match check {
        None => folder_ratios(&folder, limit, tolerance, &pairs).await?,
        Some(Check { share, noise, range }) => {
            let range = range.as_ref();
            checked_folder_ratios(&folder, limit, tolerance, share, noise, range, &pairs).await?
        }
    };
    let table = Table::Ratios(pairs.into_iter().zip(answers).collect());
    Ok(Outcome::new(table, rejected_joins, contradictions))
}

impl Outcome {
    fn new(table: Table, rejected_joins: Vec<RejectedJoin>, contradictions: Vec<Summary>) -> Self {
        Outcome { missing_values: table.missing_values(), table, rejected_joins, contradictions }
    }

    fn exit_code(&self) -> ExitCode {
        let is_sound = self.rejected_joins.is_empty()
            && self.contradictions.is_empty()
            && self.missing_values.is_empty()
            && !self.table.lacks_a_ratio();
        if is_sound {
            ExitCode::SUCCESS
        } else {
            NEEDS_ATTENTION.into()
        }
    }

    /// Writes a line for each disagreement, and then one for any wavelengths with no value.
    fn write_warnings(&self, mut out: impl Write) -> io::Result<()> {
        for join in &self.rejected_joins {
            writeln!(out, "{}", describe_rejected_join(join))?;
        }
        for Summary { pathlength, witness, count, lowest, highest } in &self.contradictions {
            writeln!(
                out,
                "{witness} µm contradicts {pathlength} µm: {count} from {lowest} to {highest} nm"
            )?;
        }
        let missing = &self.missing_values;
        if let (Some(lowest), Some(highest)) = (missing.first(), missing.last()) {
            let count = missing.len();
            writeln!(
                out,
                "no pathlength is under the limit: {count} from {lowest} to {highest} nm"
            )?;
        }
        Ok(())
    }
}

fn describe_rejected_join(join: &RejectedJoin) -> String {
    let reason = match &join.mismatch {
        Mismatch::NoOverlap => "they're never both under the limit".to_string(),
        Mismatch::Disagreement { wavelength, before, after } => {
            format!("they give {before} and {after} at {wavelength} nm")
        }
    };
    format!(
        "didn't join {} µm at {} nm to {} µm at {} nm: {reason}",
        join.before.pathlength,
        join.before.wavelength,
        join.after.pathlength,
        join.after.wavelength
    )
}
