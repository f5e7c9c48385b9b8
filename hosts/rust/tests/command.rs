//! Runs the built tool on the samples.

mod common;

use std::ffi::OsStr;
use std::fs;
use std::net::Shutdown;
use std::os::fd::OwnedFd;
use std::os::unix::ffi::OsStrExt;
use std::os::unix::fs::symlink;
use std::os::unix::net::UnixStream;
use std::path::{Path, PathBuf};
use std::process::Command;

use common::new_folder;

const USAGE: &str = "usage: normalize-scans FOLDER LIMIT TOLERANCE \
                     [--check SHARE NOISE [--baseline FROM TO]] [--ratio FIRST SECOND]...";

const CHECKED_COLUMNS: &str = "segment,wavelength_nm,pathlength_um,absorbance_10mm,\
                               corrected_10mm,verdict,witness_um,witness_10mm";

/// The exit code, the output and the error output.
type Printed = (i32, String, String);

/// `folder` is relative to samples/, and `args` is the other arguments with spaces between them.
fn tool(folder: impl AsRef<Path>, args: &str) -> Command {
    let mut command = Command::new(env!("CARGO_BIN_EXE_normalize-scans"));
    command.current_dir(concat!(env!("CARGO_MANIFEST_DIR"), "/../../samples"));
    command.arg(folder.as_ref()).args(args.split_whitespace());
    command
}

fn finish(command: &mut Command) -> Printed {
    let output = command.output().unwrap();
    let text = |bytes| String::from_utf8(bytes).unwrap();
    (output.status.code().unwrap(), text(output.stdout), text(output.stderr))
}

fn run(folder: impl AsRef<Path>, args: &str) -> Printed {
    finish(&mut tool(folder, args))
}

/// Returns a folder that has a scan of these rows at each pathlength, and nothing else.
fn write_folder(name: impl AsRef<Path>, scans: &[(u32, &str)]) -> PathBuf {
    let folder = new_folder(name);
    for (pathlength, rows) in scans {
        let text = format!("pathlength_um {pathlength}\n{rows}\nend");
        fs::write(folder.join(format!("{pathlength}.scan")), text).unwrap();
    }
    folder
}

/// Asks for the pair that begins each row, after `args`, and expects just those rows.
fn assert_ratios(folder: impl AsRef<Path>, args: &str, rows: &[&str], code: i32, errors: &str) {
    let mut command = tool(folder, args);
    for row in rows {
        command.arg("--ratio").args(row.split(',').take(2).map(|it| it.trim_end_matches(".000")));
    }
    let csv = format!("first_nm,second_nm,ratio,reason\n{}\n", rows.join("\n"));
    assert_eq!(finish(&mut command), (code, csv, errors.into()));
}

/// Expects a failure if either stream can't be written. With no output, `report` still has to be in
/// the error output `count` times. With no error output, there mustn't be a CSV.
fn assert_fails_if_unwritable(folder: &str, args: &str, report: &str, count: usize) {
    let (code, _, errors) = finish(tool(folder, args).stdout(unwritable()));
    assert_eq!((code, errors.matches(report).count()), (1, count));

    let (code, csv, _) = finish(tool(folder, args).stderr(unwritable()));
    assert_eq!((code, csv.as_str()), (1, ""));
}

fn unwritable() -> OwnedFd {
    let (closed, _reader) = UnixStream::pair().unwrap();
    closed.shutdown(Shutdown::Write).unwrap();
    closed.into()
}

#[test]
fn the_readmes_examples_print_what_it_shows() {
    let readme = include_str!("../../../README.md");
    let check = "1.5 0 --check 3 0.008 --baseline 330 350";
    for args in [&format!("{check} --ratio 260 280 --ratio 260 230"), check] {
        let (code, csv, errors) = run("purity", args);
        assert_eq!((code, errors.as_str()), (0, ""));
        assert!(readme.contains(&format!("samples/purity {args}\n```\n```\n{csv}```")), "{csv}");
    }
}

#[test]
fn scans_that_agree_are_printed_as_one_segment() {
    let csv = "segment,wavelength_nm,pathlength_um,absorbance_10mm
1,230.000,1000,13.200000
1,240.000,200,17.485000
1,250.000,200,26.820000
1,260.000,200,29.985000
1,270.000,200,24.420000
1,280.000,1000,14.500000
1,290.000,1000,6.400000
1,300.000,1000,1.200000
";
    assert_eq!(run("dna", "1.5 0.1"), (0, csv.into(), "".into()));
}

#[test]
fn rejected_joins_are_reported_and_change_the_exit_code() {
    let (code, csv, errors) = run("bubble", "1.5 0.1");
    let segments: String = csv.lines().skip(1).map(|row| &row[..1]).collect();
    assert_eq!((code, segments.as_str()), (2, "12222333"));
    assert_eq!(
        errors,
        "didn't join 1000 µm at 230.000 nm to 200 µm at 240.000 nm: \
         they give 14.500000 and 13.050000 at 280.000 nm\n\
         didn't join 200 µm at 270.000 nm to 1000 µm at 280.000 nm: \
         they give 13.050000 and 14.500000 at 280.000 nm\n"
    );
}

#[test]
fn a_wavelength_with_no_usable_reading_has_empty_cells() {
    let (code, csv, _) = run("dna", "0.55 0.1");
    assert_eq!((code, csv.lines().nth(4)), (2, Some("1,260.000,,")));
}

#[test]
fn a_single_join_with_no_overlap_is_reported() {
    let scans = [(1000, "250 -0.01\n260.5 3"), (30, "250 2\n260.5 0.2")];
    let folder = write_folder("no-overlap", &scans);
    let csv = "segment,wavelength_nm,pathlength_um,absorbance_10mm
1,250.000,1000,-0.100000
2,260.500,30,66.666667
";
    let report = "didn't join 1000 µm at 250.000 nm to 30 µm at 260.500 nm: \
                  they're never both under the limit\n";
    assert_eq!(run(folder, "1.5 0.1"), (2, csv.into(), report.into()));
}

#[test]
fn output_that_cannot_be_written_is_a_failure_and_hides_no_join() {
    assert_fails_if_unwritable("bubble", "1.5 0.1", "didn't join", 2);
}

#[test]
fn a_problem_that_cannot_be_reported_is_still_a_failure() {
    assert_fails_if_unwritable("nowhere", "1.5 0.1", "can't list the folder", 1);
}

#[test]
fn a_scan_that_cannot_be_used_is_a_failure_and_prints_no_spectrum() {
    let marker = "200.scan, line 2: an absorbance has to be over -1 and at most 900000000, \
                  as a number with at most 6 decimal places";
    for (rows, message) in [
        ("260 -9999", marker),
        ("# aborted", "200.scan has no readings"),
        ("260.5 0.2", "no wavelength is in all the scans"),
    ] {
        let folder = write_folder("unusable", &[(1000, "260 1"), (200, rows)]);
        assert_eq!(run(folder, "1.5 0.1"), (1, "".into(), format!("{message}\n")));
    }
}

#[test]
fn the_named_folder_is_read_and_not_its_neighbour() {
    let neighbour = write_folder(OsStr::from_bytes(b"u\xb5"), &[(200, "260 0.5")]);

    let csv = "segment,wavelength_nm,pathlength_um,absorbance_10mm\n1,260.000,1000,10.000000\n";
    for name in ["u\u{10FEB5}", "5 µl drop"] {
        let folder = write_folder(name, &[(1000, "260 1")]);
        assert_eq!(run(&folder, "1.5 0"), (0, csv.into(), "".into()));
    }

    let (code, csv, errors) = run(neighbour, "1.5 0");
    assert_eq!((code, csv.as_str()), (1, ""));
    assert!(errors.ends_with("isn't UTF-8\n"));
}

#[test]
fn a_failure_prints_no_spectrum() {
    for (folder, args, message) in [
        ("dna", "", USAGE),
        ("dna", "NaN 0.1", "the limit has to be a number like 0.1, with at most 6 places"),
        ("dna", "1.5 5%", "the tolerance has to be a number like 0.1, with at most 6 places"),
        ("nowhere", "1.5 0.1", "can't list the folder: no such file or folder"),
        (".", "1.5 0.1", "the folder has no .scan files"),
    ] {
        assert_eq!(run(folder, args), (1, "".into(), format!("{message}\n")));
    }
}

#[test]
fn a_checked_run_prints_corrected_values_and_verdicts() {
    let csv = format!(
        "{CHECKED_COLUMNS}
1,250.000,1000,12.500000,12.000000,confirmed,200,12.000000
1,260.000,200,29.500000,30.000000,unchecked,,
1,270.000,1000,10.500000,10.000000,confirmed,200,10.000000
1,330.000,1000,0.400000,-0.100000,confirmed,200,0.000000
1,340.000,1000,0.600000,0.100000,confirmed,200,0.000000
"
    );
    assert_eq!(run("drift", "1.5 0.1 --check 0 0 --baseline 330 340"), (0, csv, "".into()));
}

#[test]
fn summaries_follow_the_rejected_joins() {
    let (code, csv, errors) = run("drift", "1.5 0.1 --check 0 0");
    let segments: String = csv.lines().skip(1).map(|row| &row[..1]).collect();
    assert_eq!((code, segments.as_str()), (2, "12333"));
    assert_eq!(
        errors,
        "didn't join 1000 µm at 250.000 nm to 200 µm at 260.000 nm: \
         they give 0.600000 and -0.500000 at 340.000 nm\n\
         didn't join 200 µm at 260.000 nm to 1000 µm at 270.000 nm: \
         they give -0.500000 and 0.600000 at 340.000 nm\n\
         200 µm contradicts 1000 µm: 4 from 250.000 to 340.000 nm\n"
    );
}

#[test]
fn a_contradiction_is_reported_before_a_missing_value() {
    let folder = write_folder(
        "contradicted",
        &[
            (1000, "250 1.2\n260 1.4\n270 1.4\n280 1.6"),
            (200, "250 0.24\n260 0.6\n270 1.5\n280 1.6"),
            (50, "250 0.06\n260 0.07\n270 0.07\n280 1.5"),
        ],
    );
    let csv = format!(
        "{CHECKED_COLUMNS}
1,250.000,1000,12.000000,12.000000,confirmed,200,12.000000
1,260.000,1000,14.000000,14.000000,contradicted,200,30.000000
1,270.000,1000,14.000000,14.000000,contradicted,200,
1,280.000,,,,,,
"
    );
    let errors = "200 µm contradicts 1000 µm: 2 from 260.000 to 270.000 nm\n\
                  no pathlength is under the limit: 1 from 280.000 to 280.000 nm\n";
    assert_eq!(run(&folder, "1.5 0.1 --check 3 0.008"), (2, csv, errors.into()));
}

#[test]
fn a_rejected_join_alone_changes_a_checked_runs_exit_code() {
    // 200 µm confirms 1000 µm, but the switch is to 50 µm.
    let folder = write_folder(
        "cut",
        &[(1000, "250 1\n260 3"), (200, "250 0.2\n260 2"), (50, "250 0.06\n260 0.5")],
    );
    let (code, _, errors) = run(&folder, "1.5 0.1 --check 0 0");
    let report = "didn't join 1000 µm at 250.000 nm to 50 µm at 260.000 nm: \
                  they give 10.000000 and 12.000000 at 250.000 nm\n";
    assert_eq!((code, errors.as_str()), (2, report));
}

#[test]
fn the_share_and_the_noise_are_used_to_their_last_places() {
    let folder = write_folder("on-the-allowance", &[(1000, "260 0.9"), (200, "260 0.2")]);
    let summary = "200 µm contradicts 1000 µm: 1 from 260.000 to 260.000 nm\n";
    for (options, expected) in [
        ("--check 3 0.01", (0, "")),
        ("--check 100 1", (0, "")),
        ("--check 2.99 0.01", (2, summary)),
        ("--check 3 0.009999", (2, summary)),
    ] {
        let (code, _, errors) = run(&folder, &format!("1.5 0.1 {options}"));
        assert_eq!((code, errors.as_str()), expected);
    }
}

#[test]
fn a_checked_run_that_fails_prints_no_spectrum() {
    for (options, message) in [
        ("--check 0 0 --baseline 260 340", "1000 µm is at or over the limit at 260.000 nm"),
        ("--check 0 0 --baseline 331 339", "the baseline range has no wavelength"),
        ("--check 0 0 --baseline 340 330", "a baseline range can't be reversed"),
        ("--check 0 0 --baseline 0 330", "it isn't a Wavelength"),
        ("--check 0 0 --baseline 330 340.0001", "the baseline range's end has to be a number"),
        ("--check 100.01 0", "it isn't a Share"),
        ("--check -0.01 0", "it isn't a Share"),
        ("--check 2.999 0", "the share has to be a number like 3, with at most 2 places"),
        ("--check 0 -0.001", "it isn't a Noise"),
        ("--check 0 1.000001", "it isn't a Noise"),
        ("--baseline 330 340", USAGE),
        ("--baseline 330 340 --check 0 0", USAGE),
        ("--check 0", USAGE),
        ("--check 0 0 --baseline 330", USAGE),
        ("--check 0 0 --check 0 0", USAGE),
        ("--check 0 0 --baseline 330 340 350", USAGE),
    ] {
        let (code, csv, errors) = run("drift", &format!("1.5 0.1 {options}"));
        assert_eq!((code, csv.as_str(), errors.lines().count()), (1, "", 1), "{options}");
        assert!(errors.contains(message), "{options}: {errors}");
    }
}

#[test]
fn output_that_cannot_be_written_hides_no_contradiction() {
    assert_fails_if_unwritable("drift", "1.5 0.1 --check 0 0", "contradicts", 1);
}

const UNDER_THE_FLOOR: [(u32, &str); 3] =
    [(1000, "260 2.55\n280 1.4"), (200, "260 0.2\n280 0.28"), (50, "260 0.05\n280 0.07")];

#[test]
fn a_value_under_its_floor_is_contradicted_in_a_checked_run() {
    let folder = write_folder("under-the-floor", &UNDER_THE_FLOOR);
    let csv = format!(
        "{CHECKED_COLUMNS}
1,260.000,200,10.000000,10.000000,contradicted,1000,
1,280.000,1000,14.000000,14.000000,confirmed,200,14.000000
"
    );
    let summary = "1000 µm contradicts 200 µm: 1 from 260.000 to 260.000 nm\n";
    assert_eq!(run(&folder, "1.5 0 --check 3 0.008"), (2, csv, summary.into()));

    let csv = "segment,wavelength_nm,pathlength_um,absorbance_10mm
1,260.000,200,10.000000
1,280.000,1000,14.000000
";
    assert_eq!(run(&folder, "1.5 0"), (0, csv.into(), "".into()));
}

#[test]
fn a_floor_comes_from_the_limit_and_the_baseline_and_not_from_the_reading() {
    let folder = write_folder(
        "on-the-floor",
        &[
            (1000, "260 9999\n270 1.5\n280 1.5\n340 0.1"),
            (200, "260 0.262\n270 0.261999\n280 0.6\n340 0"),
        ],
    );
    let csv = format!(
        "{CHECKED_COLUMNS}
1,260.000,200,13.100000,13.100000,unchecked,,
1,270.000,200,13.099950,13.099950,contradicted,1000,
1,280.000,200,30.000000,30.000000,unchecked,,
1,340.000,1000,1.000000,0.000000,confirmed,200,0.000000
"
    );
    let summary = "1000 µm contradicts 200 µm: 1 from 270.000 to 270.000 nm\n";
    let args = "1.5 0 --check 3 0.008 --baseline 330 350";
    assert_eq!(run(&folder, args), (2, csv, summary.into()));
}

#[test]
fn a_witness_comes_before_a_floor_in_a_row_and_among_the_summaries() {
    let folder = write_folder(
        "contradicted-twice",
        &[
            (1000, "260 3\n270 3\n280 3"),
            (200, "260 0.2\n270 0.2\n280 0.4"),
            (50, "260 0.05\n270 0.15\n280 0.1"),
        ],
    );
    let csv = format!(
        "{CHECKED_COLUMNS}
1,260.000,200,10.000000,10.000000,contradicted,1000,
1,270.000,200,10.000000,10.000000,contradicted,50,30.000000
1,280.000,200,20.000000,20.000000,confirmed,50,20.000000
"
    );
    let summaries = "50 µm contradicts 200 µm: 1 from 270.000 to 270.000 nm\n\
                     1000 µm contradicts 200 µm: 1 from 260.000 to 260.000 nm\n";
    assert_eq!(run(&folder, "1.5 0 --check 3 0.008"), (2, csv, summaries.into()));
}

#[test]
fn a_drop_that_is_too_strong_is_reported_and_changes_the_exit_code() {
    let scans = [(1000, "260 3\n280 3\n340 0.01"), (200, "260 2\n280 1.2\n340 0.002")];
    let folder = write_folder("too-strong", &scans);
    let warning = "no pathlength is under the limit: 1 from 260.000 to 260.000 nm\n";
    let csv = "segment,wavelength_nm,pathlength_um,absorbance_10mm
1,260.000,,
1,280.000,200,60.000000
1,340.000,1000,0.100000
";
    assert_eq!(run(&folder, "1.5 0"), (2, csv.into(), warning.into()));

    let csv = format!(
        "{CHECKED_COLUMNS}
1,260.000,,,,,,
1,280.000,200,60.000000,60.000000,unchecked,,
1,340.000,1000,0.100000,0.100000,confirmed,200,0.100000
"
    );
    assert_eq!(run(&folder, "1.5 0 --check 3 0.008"), (2, csv, warning.into()));

    let dark = write_folder("all-too-strong", &[(1000, "260 3\n280 3")]);
    let warning = "no pathlength is under the limit: 2 from 260.000 to 280.000 nm\n";
    for args in ["1.5 0", "1.5 0 --check 3 0.008"] {
        let (code, _, errors) = run(&dark, args);
        assert_eq!((code, errors.as_str()), (2, warning));

        assert_ratios(&folder, args, &["280.000,280.000,1.000,"], 0, "");
        assert_ratios(&folder, args, &["260.000,280.000,,260.000 nm has no value"], 2, "");
    }
}

/// Tries every way in which three wavelengths can be sound, saturated, contradicted or missing.
#[test]
fn a_spectrum_passes_only_if_its_csv_shows_nothing_wrong() {
    // What 1000 µm and 200 µm read.
    const READINGS: [(&str, &str); 5] =
        [("1", "0.2"), ("3", "0.6"), ("1", "0.3"), ("3", "0.2"), ("3", "1.5")];

    for case in 0..READINGS.len().pow(3) {
        let (mut long, mut short) = (String::new(), String::new());
        for (place, wavelength) in (0..).zip(["280", "90.5", "1000"]) {
            let readings = READINGS[case / READINGS.len().pow(place) % READINGS.len()];
            long += &format!("{wavelength} {}\n", readings.0);
            short += &format!("{wavelength} {}\n", readings.1);
        }
        let folder = write_folder("every-fault", &[(1000, &long), (200, &short)]);

        for args in ["1.5 0", "1.5 0 --check 3 0.008"] {
            let (code, csv, errors) = run(&folder, args);
            let rows: Vec<Vec<_>> =
                csv.lines().skip(1).map(|row| row.split(',').collect()).collect();
            let is_sound = rows
                .iter()
                .all(|row| row[0] == "1" && !row[3].is_empty() && !row.contains(&"contradicted"));
            let expected = (3, if is_sound { 0 } else { 2 }, is_sound);
            assert_eq!((rows.len(), code, errors.is_empty()), expected, "{csv}");

            let missing: Vec<_> = rows.iter().filter(|row| row[3].is_empty()).collect();
            let warnings = errors.matches("no pathlength").count();
            assert_eq!(warnings, usize::from(!missing.is_empty()), "{csv}");
            if let (Some(first), Some(last)) = (missing.first(), missing.last()) {
                let span = format!("{} from {} to {} nm", missing.len(), first[1], last[1]);
                let warning = format!("no pathlength is under the limit: {span}");
                assert_eq!(errors.lines().last(), Some(warning.as_str()));
            }
        }
    }
}

const PURITY_1000: (u32, &str) = (1000, "230 1.25\n260 2.55\n280 1.4\n340 0.05");
const PURITY_200: (u32, &str) = (200, "230 0.25\n260 0.51\n280 0.28\n340 0.01");
const PURITY_CHECK: &str = "1.5 0.1 --check 3 0.008 --baseline 330 350";

#[test]
fn ratios_are_printed_in_place_of_the_spectrum() {
    let folder = write_folder("purity", &[PURITY_1000, PURITY_200]);
    assert_ratios(&folder, "1.5 0.1", &["260.000,280.000,1.821,", "260.000,230.000,2.040,"], 0, "");
    assert_ratios("dna", "1.5 0.1", &["260.000,280.000,2.068,", "260.000,230.000,2.272,"], 0, "");
}

#[test]
fn a_checked_runs_ratios_are_of_corrected_values() {
    for short in [PURITY_200, (200, "230 0.3\n260 0.56\n280 0.33\n340 0.06")] {
        let folder = write_folder("purity-checked", &[PURITY_1000, short]);
        let rows = ["260.000,280.000,1.852,", "260.000,230.000,2.083,"];
        assert_ratios(&folder, PURITY_CHECK, &rows, 0, "");
    }
}

#[test]
fn a_pair_with_no_ratio_changes_the_exit_code_and_no_other_row() {
    let folder = write_folder("purity-reasons", &[PURITY_1000, PURITY_200]);
    let rows = [
        "260.000,340.000,,the value at 340.000 nm isn't over 0",
        "340.000,260.000,0.000,",
        "260.500,280.000,,260.500 nm isn't in the spectrum",
        "260.000,260.000,1.000,",
        "260.000,260.000,1.000,",
    ];
    assert_ratios(&folder, PURITY_CHECK, &rows, 2, "");
}

#[test]
fn a_ratio_is_printed_with_three_places_and_never_as_minus_zero() {
    let scan = "250 1.5\n260 0.2001\n270 0.2003\n280 0.2\n300 -0.01\n310 -0.0001";
    let rows = [
        "260.000,280.000,1.000,",
        "270.000,280.000,1.002,",
        "300.000,280.000,-0.050,",
        "310.000,280.000,0.000,",
        "280.000,300.000,,the value at 300.000 nm isn't over 0",
        "250.000,255.000,,250.000 nm has no value",
        "255.000,250.000,,255.000 nm isn't in the spectrum",
    ];
    assert_ratios(write_folder("halves", &[(10000, scan)]), "1.5 0.1", &rows, 2, "");

    let scan = "260 1\n270 1.000001\n280 0.000001";
    let rows = ["260.000,280.000,1000000.000,", "270.000,280.000,,the ratio is too large"];
    assert_ratios(write_folder("million", &[(10000, scan)]), "1.5 0.1", &rows, 2, "");
}

#[test]
fn ratios_hide_no_rejected_join_or_contradiction() {
    let (_, _, joins) = run("bubble", "1.5 0.1");
    let rows = ["260.000,280.000,,200 µm can't be joined to 1000 µm"];
    assert_ratios("bubble", "1.5 0.1", &rows, 2, &joins);
    assert_ratios("bubble", "1.5 0.1", &["230.000,280.000,0.910,"], 2, &joins);

    let (_, _, both) = run("drift", "1.5 0.1 --check 0 0");
    let rows = ["250.000,270.000,,the value at 250.000 nm is contradicted"];
    assert_ratios("drift", "1.5 0.1 --check 0 0", &rows, 2, &both);
    assert_ratios("drift", "1.5 0.1 --check 0 0", &["260.000,260.000,1.000,"], 2, &both);

    let scans = [(1000, "260 0.9\n280 0.5"), (200, "260 0.2\n280 0.1")];
    let folder = write_folder("ratio-contradicted", &scans);
    let summary = "200 µm contradicts 1000 µm: 1 from 260.000 to 260.000 nm\n";
    let rows = ["260.000,280.000,,the value at 260.000 nm is contradicted"];
    assert_ratios(&folder, "1.5 0.1 --check 0 0", &rows, 2, summary);
    assert_ratios(&folder, "1.5 0.1 --check 0 0", &["280.000,280.000,1.000,"], 2, summary);
}

#[test]
fn a_contradicted_value_gives_no_ratio() {
    let scans = [(1000, "260 1.45\n280 1.1"), (200, "260 0.44\n280 0.22")];
    let folder = write_folder("levelled-off", &scans);
    let rows = [
        "260.000,280.000,,the value at 260.000 nm is contradicted",
        "280.000,260.000,,the value at 260.000 nm is contradicted",
        "280.000,280.000,1.000,",
    ];
    let summary = "200 µm contradicts 1000 µm: 1 from 260.000 to 260.000 nm\n";
    assert_ratios(&folder, "1.5 0 --check 3 0.008", &rows, 2, summary);

    let folder = write_folder("ratio-under-the-floor", &UNDER_THE_FLOOR);
    let summary = "1000 µm contradicts 200 µm: 1 from 260.000 to 260.000 nm\n";
    assert_ratios(&folder, "1.5 0 --check 3 0.008", &rows[..1], 2, summary);
}

#[test]
fn a_blank_gives_no_ratio_in_a_checked_run() {
    let scans = [(1000, "260 0.002\n280 0.001"), (200, "260 -0.001\n280 0.002")];
    let folder = write_folder("blank", &scans);
    let rows = ["260.000,280.000,,the value at 280.000 nm is within the noise"];
    assert_ratios(&folder, "1.5 0 --check 3 0.008", &rows, 2, "");
    assert_ratios(&folder, "1.5 0", &["260.000,280.000,2.000,"], 0, "");
}

#[test]
fn only_the_second_value_has_to_be_over_the_noise() {
    let scan = "260 0.066\n270 0.058001\n280 0.058\n340 0.05";
    let folder = write_folder("on-the-noise", &[(1000, scan)]);
    let rows = [
        "260.000,280.000,,the value at 280.000 nm is within the noise",
        "260.000,270.000,2.000,",
        "280.000,260.000,0.500,",
        "260.000,340.000,,the value at 340.000 nm isn't over 0",
    ];
    assert_ratios(&folder, "1.5 0 --check 3 0.008 --baseline 330 350", &rows, 2, "");
}

#[test]
fn output_that_cannot_be_written_is_a_failure_for_ratios_too() {
    assert_fails_if_unwritable("bubble", "1.5 0.1 --ratio 230 280", "didn't join", 2);
}

#[test]
fn a_run_that_fails_prints_no_ratios() {
    let folder = write_folder("purity-errors", &[PURITY_1000, PURITY_200]);
    for (options, message) in [
        ("--ratio", USAGE),
        ("--ratio 260", USAGE),
        ("--ratio 260 280 230", USAGE),
        ("--ratio 260 280 --check 3 0.008", USAGE),
        ("--check 3 0.008 --ratio 260 280 --baseline 330 350", USAGE),
        ("--check 3 --ratio 260 280", USAGE),
        ("--ratio 0 280", "it isn't a Wavelength"),
        ("--ratio 260 280 --ratio 260 -230", "it isn't a Wavelength"),
        ("--ratio 260.0001 280", "the ratio's first wavelength has to be a number like 260"),
        ("--ratio 260 x", "the ratio's second wavelength has to be a number like 280"),
        ("--check 100.01 0 --ratio 260 280", "it isn't a Share"),
        ("--check 0 0 --baseline 331 339 --ratio 260 280", "the baseline range has no wavelength"),
    ] {
        let (code, csv, errors) = run(&folder, &format!("1.5 0.1 {options}"));
        assert_eq!((code, csv.as_str(), errors.lines().count()), (1, "", 1), "{options}");
        assert!(errors.contains(message), "{options}: {errors}");
    }

    let folder = write_folder("purity-cut-short", &[PURITY_1000, PURITY_200]);
    fs::write(folder.join("50.scan"), "pathlength_um 50\n260 0.1").unwrap();
    let message = "50.scan, line 3: there's no `end` line, so the file may have been cut short\n";
    assert_eq!(run(&folder, "1.5 0.1 --ratio 260 280"), (1, "".into(), message.into()));
}

#[test]
fn every_kind_of_warning_is_given_in_order() {
    let scans = [(1000, "250 1\n260 3\n270 3"), (200, "250 0.3\n260 0.6\n270 2")];
    let folder = write_folder("every-warning", &scans);
    let csv = format!(
        "{CHECKED_COLUMNS}
1,250.000,1000,10.000000,10.000000,contradicted,200,15.000000
2,260.000,200,30.000000,30.000000,unchecked,,
2,270.000,,,,,,
"
    );
    let disagreements = "didn't join 1000 µm at 250.000 nm to 200 µm at 260.000 nm: \
                         they give 10.000000 and 15.000000 at 250.000 nm\n\
                         200 µm contradicts 1000 µm: 1 from 250.000 to 250.000 nm\n";
    let missing = "no pathlength is under the limit: 1 from 270.000 to 270.000 nm\n";
    let args = "1.5 0 --check 3 0.008";
    assert_eq!(run(&folder, args), (2, csv, format!("{disagreements}{missing}")));
    assert_ratios(&folder, args, &["260.000,260.000,1.000,"], 2, disagreements);
}

#[test]
fn a_much_shorter_witness_has_a_wide_allowance() {
    let folder = write_folder("weak-witness", &[(1000, "260 1.45"), (10, "260 0.022")]);
    let row = "1,260.000,1000,14.500000,14.500000,confirmed,10,22.000000";
    let csv = format!("{CHECKED_COLUMNS}\n{row}\n");
    assert_eq!(run(folder, "1.5 0 --check 3 0.008"), (0, csv, "".into()));
}

#[test]
fn pathlengths_that_disagree_are_divided_if_a_third_links_them() {
    let long = (1000, "260 3\n270 3\n280 1.4");
    let link = (200, "260 1.6\n270 0.8\n280 0.2818");
    let short = (50, "260 0.4\n270 0.2\n280 0.0709");
    let folder = write_folder("linked-by-a-third", &[long, link, short]);
    assert_ratios(folder, "1.5 0.1", &["260.000,280.000,5.714,"], 0, "");

    let folder = write_folder("linked-by-a-third", &[long, short]);
    let rows = ["260.000,280.000,,50 µm can't be joined to 1000 µm"];
    let report = "didn't join 50 µm at 270.000 nm to 1000 µm at 280.000 nm: \
                  they give 14.180000 and 14.000000 at 280.000 nm\n";
    assert_ratios(folder, "1.5 0.1", &rows, 2, report);
}

#[test]
fn baselines_are_taken_off_at_a_wavelength_that_a_third_scan_lacks() {
    let joins = "didn't join 1000 µm at 250.000 nm to 200 µm at 260.000 nm: \
                 they give 5.000000 and 7.000000 at 270.000 nm\n\
                 didn't join 200 µm at 260.000 nm to 1000 µm at 340.000 nm: \
                 they give 7.000000 and 5.000000 at 270.000 nm\n";
    for (at_270, [first, second, third], code, errors) in
        [("0.16", [1, 1, 1], 0, ""), ("0.2", [1, 2, 3], 2, joins)]
    {
        let scans = [
            (1000, "250 1.1\n260 3\n270 0.6\n340 0.1"),
            (200, &format!("250 0.26\n260 0.66\n270 {at_270}\n340 0.06")),
            (50, "250 0.05\n260 0.15\n340 0"),
        ];
        let folder = write_folder("third-lacks-a-row", &scans);
        let csv = format!(
            "{CHECKED_COLUMNS}
{first},250.000,1000,11.000000,10.000000,confirmed,200,10.000000
{second},260.000,200,33.000000,30.000000,confirmed,50,30.000000
{third},340.000,1000,1.000000,0.000000,confirmed,200,0.000000
"
        );
        let args = "1.5 0 --check 3 0.008 --baseline 330 350";
        assert_eq!(run(folder, args), (code, csv, errors.into()));
    }
}

#[test]
fn a_link_that_goes_by_way_of_the_outside_is_refused() {
    let folder = new_folder("d");
    fs::write(folder.join("raw"), "pathlength_um 200\n260 0.5\nend").unwrap();
    symlink("../d/raw", folder.join("a.scan")).unwrap();
    let message = "can't read a.scan: access is denied\n";
    assert_eq!(run(folder, "1.5 0"), (1, "".into(), message.into()));
}

#[test]
fn a_comment_runs_on_past_a_unicode_line_break_and_utf16_is_refused() {
    let folder = new_folder("unicode");
    let text = "pathlength_um 200\n260 0.5 # peak\u{2028}270 0.4\nend\n";
    fs::write(folder.join("a.scan"), text).unwrap();
    let csv = "segment,wavelength_nm,pathlength_um,absorbance_10mm\n1,260.000,200,25.000000\n";
    assert_eq!(run(&folder, "1.5 0"), (0, csv.into(), "".into()));

    let utf16: Vec<_> =
        format!("\u{FEFF}{text}").encode_utf16().flat_map(u16::to_le_bytes).collect();
    fs::write(folder.join("a.scan"), utf16).unwrap();
    let message =
        "a.scan, line 1: there's a zero byte, so the file is damaged or isn't UTF-8 text\n";
    assert_eq!(run(&folder, "1.5 0"), (1, "".into(), message.into()));
}

#[test]
fn of_several_mistakes_an_option_is_reported_first_and_the_folder_last() {
    for (args, message) in [
        ("x 0 --check y 0", "the share has to be a number like 3, with at most 2 places"),
        ("x 0", "the limit has to be a number like 0.1, with at most 6 places"),
    ] {
        assert_eq!(run("nowhere", args), (1, "".into(), format!("{message}\n")));
    }
}
