//! Calls the library on real folders, for what a fake disk can't show.

mod common;

use std::ffi::OsStr;
use std::fmt::Write;
use std::fs;
use std::os::unix::ffi::OsStrExt;
use std::os::unix::fs::symlink;
use std::path::Path;
use std::process::Command;
use std::thread;

use common::new_folder;
use stet_pathlength::{
    check_folder, checked_folder_ratios, folder_ratios, normalize_folder, stet, Absorbance, Answer,
    BaselineRange, Defect, Pair, Problem, Reason, Spectrum, SystemFsError,
};

const SCAN: &str = "pathlength_um 200\n260 0.5\nend\n";

fn absorbance(text: &str) -> Absorbance {
    text.parse().unwrap()
}

fn normalize(folder: &Path) -> Result<Spectrum, Problem> {
    let call = normalize_folder(folder.to_str().unwrap(), absorbance("1.5"), absorbance("0.1"));
    stet::block_on(call).map_err(|error| match error {
        stet::Error::Failed(problem) => problem,
        stet::Error::Call(error) => panic!("{error}"),
    })
}

fn first_value(spectrum: &Spectrum) -> Absorbance {
    spectrum.segments[0][0].choice.as_ref().unwrap().normalized
}

#[test]
fn a_link_cannot_lead_out_of_the_folder() {
    let outside = new_folder("outside").join("secret.scan");
    fs::write(&outside, SCAN).unwrap();

    for target in [outside.as_path(), Path::new("../outside/secret.scan")] {
        let folder = new_folder("escaping");
        symlink(target, folder.join("a.scan")).unwrap();
        let denied =
            Problem::UnreadableFile { name: "a.scan".into(), reason: SystemFsError::Denied };
        assert_eq!(normalize(&folder), Err(denied));
    }
}

#[test]
fn a_link_inside_the_folder_is_followed() {
    let folder = new_folder("linked");
    fs::write(folder.join("raw"), SCAN).unwrap();
    symlink("raw", folder.join("a.scan")).unwrap();
    assert_eq!(first_value(&normalize(&folder).unwrap()), absorbance("25"));
}

#[test]
fn a_link_goes_by_its_own_name() {
    let folder = new_folder("linked-to-hidden");
    fs::write(folder.join("._raw"), SCAN).unwrap();
    symlink("._raw", folder.join("a.scan")).unwrap();
    assert_eq!(first_value(&normalize(&folder).unwrap()), absorbance("25"));

    fs::remove_file(folder.join("._raw")).unwrap();
    let missing = Problem::UnreadableFile { name: "a.scan".into(), reason: SystemFsError::Missing };
    assert_eq!(normalize(&folder), Err(missing));
}

#[test]
fn a_link_cannot_lead_out_by_way_of_another() {
    let outside = new_folder("beyond");
    fs::write(outside.join("secret"), SCAN).unwrap();
    let folder = new_folder("two-links");
    symlink(outside, folder.join("door")).unwrap();
    symlink("door/secret", folder.join("a.scan")).unwrap();

    let denied = Problem::UnreadableFile { name: "a.scan".into(), reason: SystemFsError::Denied };
    assert_eq!(normalize(&folder), Err(denied));
}

#[test]
fn a_broken_link_or_a_pipe_is_not_skipped() {
    let folder = new_folder("not-files");
    fs::write(folder.join("a.scan"), SCAN).unwrap();
    let odd = folder.join("b.scan");
    let unreadable = |reason| Err(Problem::UnreadableFile { name: "b.scan".into(), reason });

    symlink("gone", &odd).unwrap();
    assert_eq!(normalize(&folder), unreadable(SystemFsError::Missing));

    fs::remove_file(&odd).unwrap();
    assert!(Command::new("mkfifo").arg(&odd).status().unwrap().success());
    assert_eq!(normalize(&folder), unreadable(SystemFsError::NotFile));
}

#[test]
fn a_scan_whose_name_is_not_utf8_is_read() {
    let folder = new_folder("latin1");
    fs::write(folder.join("50um.scan"), "pathlength_um 50\n260 0.1\nend\n").unwrap();
    fs::write(folder.join(OsStr::from_bytes(b"200\xb5m.scan")), SCAN).unwrap();
    assert_eq!(first_value(&normalize(&folder).unwrap()), absorbance("25"));
}

/// Each folder has its own number as a reading. Their names are every byte, and every character in
/// or near the block that Stet uses for bytes that aren't UTF-8.
#[test]
fn every_call_reads_the_folder_that_is_named_whatever_it_is_called() {
    let mut names: Vec<Vec<u8>> = (1..=255).map(|byte| vec![byte]).collect();
    names.extend(('\u{10FDFF}'..='\u{10FF00}').map(|it| it.to_string().into_bytes()));
    names.extend(["µ", "\u{10FEC2}\u{10FEB5}", "\u{FFFD}", "é", "e\u{301}"].map(Vec::from));
    // This is how Stet itself spells U+10FEB5.
    names.push("\u{10FEF4}\u{10FE8F}\u{10FEBA}\u{10FEB5}".into());

    let parent = new_folder("names");
    let mut folders = Vec::new();
    for (number, name) in (1..).zip(names) {
        let folder = parent.join(OsStr::from_bytes(&[b"u", &name[..], b"/drop"].concat()));
        fs::create_dir_all(&folder).unwrap();
        let scan = format!("pathlength_um 10000\n260 {number}\n280 1\nend\n");
        fs::write(folder.join("a.scan"), scan).unwrap();
        folders.push((number.to_string(), folder));
    }

    let (limit, zero, share) = (absorbance("1000"), absorbance("0"), "0".parse().unwrap());
    let pairs = [Pair { first: "260".parse().unwrap(), second: "280".parse().unwrap() }];
    for (number, folder) in folders {
        // A caller can only give a name that's UTF-8.
        let Some(folder) = folder.to_str() else { continue };

        let plain = stet::block_on(normalize_folder(folder, limit, zero)).unwrap();
        assert_eq!(first_value(&plain), absorbance(&number), "{folder:?}");
        let checked = stet::block_on(check_folder(folder, limit, zero, share, zero, None)).unwrap();
        assert_eq!(checked.segments[0][0].value.as_ref().unwrap().corrected, absorbance(&number));

        for ratios in [
            stet::block_on(folder_ratios(folder, limit, zero, &pairs)).unwrap(),
            stet::block_on(checked_folder_ratios(folder, limit, zero, share, zero, None, &pairs))
                .unwrap(),
        ] {
            assert_eq!(ratios.answers, [Answer::Ratio(number.parse().unwrap())]);
        }
    }
}

#[test]
fn a_name_is_not_cut_short_at_a_zero_byte() {
    let folder = new_folder("zero");
    fs::write(folder.join("a.scan"), SCAN).unwrap();
    let invalid = Problem::UnreadableFolder { reason: SystemFsError::Invalid };
    assert_eq!(normalize(&folder.with_file_name("zero\0byte")), Err(invalid));
}

/// Each of these would be an error if it were opened.
#[test]
fn a_name_that_begins_with_dot_underscore_is_never_read() {
    let folder = new_folder("._copied");
    fs::write(folder.join("a.scan"), SCAN).unwrap();
    fs::write(folder.join(OsStr::from_bytes(b"._200\xb5m.scan")), [0, 5, 22, 7]).unwrap();
    fs::create_dir(folder.join("._folder.scan")).unwrap();
    symlink("gone", folder.join("._broken.scan")).unwrap();
    symlink("..", folder.join("._outside.scan")).unwrap();
    assert!(Command::new("mkfifo").arg(folder.join("._pipe.scan")).status().unwrap().success());
    assert_eq!(first_value(&normalize(&folder).unwrap()), absorbance("25"));
}

/// Each scan is the longest under the limit at one wavelength, so none can go missing unnoticed.
#[test]
fn each_of_hundreds_of_scans_is_used() {
    const SCANS: u32 = 300;

    let folder = new_folder("many");
    for pathlength in 1..=SCANS {
        let mut text = format!("pathlength_um {pathlength}\n");
        for wavelength in 1..=SCANS {
            writeln!(text, "{wavelength} {}", if pathlength <= wavelength { 0 } else { 2 })
                .unwrap();
        }
        fs::write(folder.join(format!("{pathlength}.scan")), text + "end\n").unwrap();
    }

    let spectrum = normalize(&folder).unwrap();
    let [segment] = spectrum.segments.as_slice() else { panic!("the spectrum was cut") };
    let chosen = segment.iter().map(|point| point.choice.as_ref().unwrap().pathlength);
    assert_eq!(chosen.collect::<Vec<_>>(), (1..=SCANS).collect::<Vec<_>>());
}

#[test]
fn a_call_can_be_awaited_on_another_thread() {
    let folder = new_folder("moved");
    fs::write(folder.join("a.scan"), SCAN).unwrap();
    let call = normalize_folder(folder.to_str().unwrap(), absorbance("1.5"), absorbance("0.1"));
    let spectrum = thread::scope(|scope| scope.spawn(|| stet::block_on(call)).join().unwrap());
    assert_eq!(first_value(&spectrum.unwrap()), absorbance("25"));
}

#[test]
fn a_damaged_file_is_named_in_the_failure() {
    let folder = new_folder("damaged");
    fs::write(folder.join("a.scan"), "pathlength_um 200\n260 0.").unwrap();
    let problem = normalize(&folder).unwrap_err();
    assert_eq!(
        problem,
        Problem::InvalidFile { name: "a.scan".into(), line: 3, defect: Defect::NoEnd }
    );
    assert_eq!(
        problem.to_string(),
        "a.scan, line 3: there's no `end` line, so the file may have been cut short"
    );
}

#[test]
fn a_senseless_limit_or_tolerance_is_rejected() {
    for (limit, tolerance) in [("0", "0.1"), ("-1", "0.1"), ("1.5", "-0.000001")] {
        let call = normalize_folder(".", absorbance(limit), absorbance(tolerance));
        let Err(stet::Error::Call(error)) = stet::block_on(call) else {
            panic!("{limit} and {tolerance} weren't rejected");
        };
        assert_eq!(error.kind, stet::ErrorKind::InvalidArgument);
    }
}

#[test]
fn calls_at_the_same_time_each_read_their_own_folder() {
    thread::scope(|scope| {
        for caller in 1..=4 {
            scope.spawn(move || {
                let folder = new_folder(format!("caller-{caller}"));
                let scan = format!("pathlength_um 1000\n260 0.{caller}\nend\n");
                fs::write(folder.join("a.scan"), scan).unwrap();
                for _ in 0..50 {
                    let value = first_value(&normalize(&folder).unwrap());
                    assert_eq!(value, absorbance(&caller.to_string()));
                }
            });
        }
    });
}

/// This would take hours if each join, or each ratio across one, compared the two scans afresh.
#[test]
fn a_huge_scan_can_switch_at_every_wavelength() {
    const WAVELENGTHS: usize = 500_000;

    let folder = new_folder("huge");
    for (pathlength, readings) in [(1000, ["1.499", "1.501"]), (200, ["0.25", "0.25"])] {
        let mut text = format!("pathlength_um {pathlength}\n");
        for i in (0..WAVELENGTHS).rev() {
            writeln!(text, "{}.{:03} {}", 200 + i / 1000, i % 1000, readings[i % 2]).unwrap();
        }
        fs::write(folder.join(format!("{pathlength}.scan")), text + "end\n").unwrap();
    }

    let spectrum = normalize(&folder).unwrap();
    assert_eq!(spectrum.segments.len(), WAVELENGTHS);
    assert_eq!(spectrum.rejected_joins.len(), WAVELENGTHS - 1);

    let pair = Pair { first: "200".parse().unwrap(), second: "699.999".parse().unwrap() };
    let pairs = vec![pair; WAVELENGTHS];
    let call =
        folder_ratios(folder.to_str().unwrap(), absorbance("1.5"), absorbance("0.1"), &pairs);
    let refusal = Answer::NoRatio(Reason::NotJoined { first: 1000, second: 200 });
    assert!(stet::block_on(call).unwrap().answers == vec![refusal; WAVELENGTHS]);

    // With a limit of 1.5, each value from 200 µm is under its floor. With 1.6 nothing switches, and
    // every reading goes into a baseline.
    let whole = BaselineRange { from: "200".parse().unwrap(), to: "700".parse().unwrap() };
    for (limit, range, segments, summaries) in [
        ("1.5", None, WAVELENGTHS, vec![(200, WAVELENGTHS / 2), (1000, WAVELENGTHS / 2)]),
        ("1.6", Some(&whole), 1, vec![(200, WAVELENGTHS)]),
    ] {
        let (folder, zero) = (folder.to_str().unwrap(), absorbance("0"));
        let call = check_folder(folder, absorbance(limit), zero, "3".parse().unwrap(), zero, range);
        let checked = stet::block_on(call).unwrap();
        let counts = checked.contradictions.iter().map(|it| (it.witness, it.count)).collect();
        assert_eq!((checked.segments.len(), counts), (segments, summaries));
    }
}
