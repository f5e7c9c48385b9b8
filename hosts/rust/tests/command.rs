//! Runs the built tool on the samples.

use std::fs;
use std::net::Shutdown;
use std::os::fd::OwnedFd;
use std::os::unix::net::UnixStream;
use std::process::Command;

fn tool(args: &[&str]) -> Command {
    let mut command = Command::new(env!("CARGO_BIN_EXE_normalize-scans"));
    command.current_dir(concat!(env!("CARGO_MANIFEST_DIR"), "/../../samples")).args(args);
    command
}

/// Returns the exit code, the output and the error output.
fn run(args: &[&str]) -> (i32, String, String) {
    let output = tool(args).output().unwrap();
    let text = |bytes| String::from_utf8(bytes).unwrap();
    (output.status.code().unwrap(), text(output.stdout), text(output.stderr))
}

fn unwritable() -> OwnedFd {
    let (closed, _reader) = UnixStream::pair().unwrap();
    closed.shutdown(Shutdown::Write).unwrap();
    closed.into()
}

#[test]
fn scans_that_agree_are_printed_as_one_segment() {
    let csv = "segment,wavelength_nm,pathlength_um,absorbance_10mm
1,230.000,1000,13.200000
1,240.000,200,17.485000
1,250.000,200,26.820000
1,260.000,200,29.985000
1,270.000,200,24.420000
1,280.000,1000,14.500000
1,290.000,1000,6.400000
1,300.000,1000,1.200000
";
    assert_eq!(run(&["dna", "1.5", "0.1"]), (0, csv.into(), "".into()));
}

#[test]
fn rejected_joins_are_reported_and_change_the_exit_code() {
    let (code, csv, errors) = run(&["bubble", "1.5", "0.1"]);
    let segments: String = csv.lines().skip(1).map(|row| &row[..1]).collect();
    assert_eq!((code, segments.as_str()), (2, "12222333"));
    assert_eq!(
        errors,
        "didn't join 1000 µm at 230.000 nm to 200 µm at 240.000 nm: \
         they give 14.500000 and 13.050000 at 280.000 nm\n\
         didn't join 200 µm at 270.000 nm to 1000 µm at 280.000 nm: \
         they give 13.050000 and 14.500000 at 280.000 nm\n"
    );
}

#[test]
fn a_wavelength_with_no_usable_reading_has_empty_cells() {
    let (code, csv, _) = run(&["dna", "0.55", "0.1"]);
    assert_eq!((code, csv.lines().nth(4)), (0, Some("1,260.000,,")));
}

#[test]
fn a_single_join_with_no_overlap_is_reported() {
    let folder = concat!(env!("CARGO_TARGET_TMPDIR"), "/no-overlap");
    fs::create_dir_all(folder).unwrap();
    fs::write(format!("{folder}/a.scan"), "pathlength_um 1000\n250 -0.01\n260.5 3\nend").unwrap();
    fs::write(format!("{folder}/b.scan"), "pathlength_um 30\n250 2\n260.5 0.2\nend").unwrap();

    let csv = "segment,wavelength_nm,pathlength_um,absorbance_10mm
1,250.000,1000,-0.100000
2,260.500,30,66.666667
";
    let report = "didn't join 1000 µm at 250.000 nm to 30 µm at 260.500 nm: \
                  they're never both under the limit\n";
    assert_eq!(run(&[folder, "1.5", "0.1"]), (2, csv.into(), report.into()));
}

#[test]
fn output_that_cannot_be_written_is_a_failure_and_hides_no_join() {
    let output = tool(&["bubble", "1.5", "0.1"]).stdout(unwritable()).output().unwrap();
    let errors = String::from_utf8(output.stderr).unwrap();
    assert_eq!((output.status.code(), errors.matches("didn't join").count()), (Some(1), 2));
}

#[test]
fn a_report_that_cannot_be_written_is_a_failure_and_prints_no_spectrum() {
    for folder in ["bubble", "nowhere"] {
        let output = tool(&[folder, "1.5", "0.1"]).stderr(unwritable()).output().unwrap();
        assert_eq!((output.status.code(), output.stdout.len()), (Some(1), 0));
    }
}

#[test]
fn a_scan_that_cannot_be_used_is_a_failure_and_prints_no_spectrum() {
    let folder = concat!(env!("CARGO_TARGET_TMPDIR"), "/unusable");
    fs::create_dir_all(folder).unwrap();
    fs::write(format!("{folder}/a.scan"), "pathlength_um 1000\n260 1\nend").unwrap();

    let marker = "b.scan, line 2: an absorbance has to be over -1 and at most 900000000, \
                  as a number with at most 6 decimal places";
    for (rows, message) in [
        ("260 -9999", marker),
        ("# aborted", "b.scan has no readings"),
        ("260.5 0.2", "no wavelength is in all the scans"),
    ] {
        fs::write(format!("{folder}/b.scan"), format!("pathlength_um 200\n{rows}\nend")).unwrap();
        assert_eq!(run(&[folder, "1.5", "0.1"]), (1, "".into(), format!("{message}\n")));
    }
}

#[test]
fn a_failure_prints_no_spectrum() {
    for (args, message) in [
        (&["dna"][..], "usage: normalize-scans FOLDER LIMIT TOLERANCE"),
        (&["dna", "NaN", "0.1"], "the limit has to be a number like 0.1, with at most 6 places"),
        (&["dna", "1.5", "5%"], "the tolerance has to be a number like 0.1, with at most 6 places"),
        (&["nowhere", "1.5", "0.1"], "can't list the folder: no such file or folder"),
        (&[".", "1.5", "0.1"], "the folder has no .scan files"),
    ] {
        assert_eq!(run(args), (1, "".into(), format!("{message}\n")));
    }
}
