//! Reads the tool's arguments.

use std::ffi::OsString;
use std::str::FromStr;

use stet_pathlength::{Absorbance, BaselineRange, Pair, Percent};

const USAGE: &str = "usage: normalize-scans FOLDER LIMIT TOLERANCE \
                     [--check SHARE NOISE [--baseline FROM TO]] [--ratio FIRST SECOND]...";

/// What the user asked for.
pub struct Request {
    pub folder: String,
    pub limit: Absorbance,
    pub tolerance: Absorbance,
    /// This is `None` for a plain run.
    pub check: Option<Check>,
    /// This is empty if the user wants the spectrum.
    pub pairs: Vec<Pair>,
}

/// What a checked run takes, beyond what a plain one does.
pub struct Check {
    pub share: Percent,
    pub noise: Absorbance,
    pub range: Option<BaselineRange>,
}

impl Request {
    /// Reports just one mistake, and looks at the options before the limit and the tolerance.
    pub fn parse(args: impl Iterator<Item = OsString>) -> Result<Request, String> {
        let args = args
            .map(|arg| arg.into_string().map_err(|arg| format!("{arg:?} isn't UTF-8")))
            .collect::<Result<Vec<_>, _>>()?;
        let args: Vec<&str> = args.iter().map(String::as_str).collect();
        let [folder, limit, tolerance, ref options @ ..] = args[..] else {
            return Err(USAGE.into());
        };
        let first_ratio = options.iter().position(|&arg| arg == "--ratio").unwrap_or(options.len());

        let check = parse_check(&options[..first_ratio])?;
        let pairs = options[first_ratio..].chunks(3).map(parse_pair).collect::<Result<_, _>>()?;
        let limit = parse_number("limit", limit, "0.1", 6)?;
        let tolerance = parse_number("tolerance", tolerance, "0.1", 6)?;
        Ok(Request { folder: folder.into(), limit, tolerance, check, pairs })
    }
}

/// Reads what's between the three arguments and any ratios. Returns `None` for a plain run.
fn parse_check(options: &[&str]) -> Result<Option<Check>, String> {
    let (share, noise, ends) = match *options {
        [] => return Ok(None),
        ["--check", share, noise] => (share, noise, None),
        ["--check", share, noise, "--baseline", from, to] => (share, noise, Some((from, to))),
        _ => return Err(USAGE.into()),
    };
    let share = parse_number("share", share, "3", 2)?;
    let noise = parse_number("noise", noise, "0.008", 6)?;
    let range = match ends {
        Some((from, to)) => Some(BaselineRange {
            from: parse_number("baseline range's start", from, "330", 3)?,
            to: parse_number("baseline range's end", to, "350", 3)?,
        }),
        None => None,
    };
    Ok(Some(Check { share, noise, range }))
}

fn parse_pair(option: &[&str]) -> Result<Pair, String> {
    let ["--ratio", first, second] = *option else { return Err(USAGE.into()) };
    Ok(Pair {
        first: parse_number("ratio's first wavelength", first, "260", 3)?,
        second: parse_number("ratio's second wavelength", second, "280", 3)?,
    })
}

fn parse_number<T: FromStr>(name: &str, text: &str, like: &str, places: u8) -> Result<T, String> {
    text.parse().map_err(|_| {
        format!("the {name} has to be a number like {like}, with at most {places} places")
    })
}
