//! Runs the built command on real files.

mod scratch;

use std::ffi::OsStr;
use std::os::unix::ffi::OsStrExt;
use std::process::Command;

const CAMPUS: &str = concat!(env!("CARGO_MANIFEST_DIR"), "/../../examples/campus");
const LOWERCASE: &str = concat!(env!("CARGO_MANIFEST_DIR"), "/../../examples/lowercase");

/// Returns the command's exit code, its output and its errors.
fn run(args: &[impl AsRef<OsStr>]) -> (i32, String, String) {
    let output = Command::new(env!("CARGO_BIN_EXE_print-labels"))
        .args(args)
        .output()
        .unwrap();
    let text = |bytes| String::from_utf8(bytes).unwrap();
    (
        output.status.code().unwrap(),
        text(output.stdout),
        text(output.stderr),
    )
}

#[test]
fn a_site_with_no_problems_prints_only_labels() {
    let labels = "HQ.R1.SW.1>HQ.R2.SRV.1\nHQ.R2.SRV.1>HQ.R1.SW.1\n\
                  HQ.R1.SW.2>HQ.R2.SRV.2\nHQ.R2.SRV.2>HQ.R1.SW.2\n";
    assert_eq!(run(&[CAMPUS, "HQ", "32"]), (0, labels.into(), "".into()));
}

#[test]
fn problems_are_reported_and_the_other_labels_still_print() {
    let labels = "LAB.R1.A.1>LAB.R1.SW.1\nLAB.R1.SW.1>LAB.R1.A.1\n";
    let problems = "LAB.R1.A.2 has more than one patch cable: LAB/R1.rack:7, LAB/R1.rack:8\n\
                    a run loops back on itself: LAB.R1.A.5, LAB.R1.A.6\n\
                    LAB/R1.rack:11: there's no rack R9 at site LAB\n";
    assert_eq!(
        run(&[CAMPUS, "LAB", "32"]),
        (1, labels.into(), problems.into())
    );
}

#[test]
fn a_campus_alone_lists_its_sites() {
    assert_eq!(run(&[CAMPUS]), (0, "HQ\nLAB\n".into(), "".into()));
}

#[test]
fn a_failure_prints_no_labels() {
    assert_eq!(
        run(&[CAMPUS, "ANNEX", "32"]),
        (2, "".into(), "there's no site named ANNEX\n".into())
    );
    assert_eq!(
        run(&[CAMPUS, "HQ", "wide"]),
        (2, "".into(), "WIDTH has to be a whole number\n".into())
    );
}

/// Makes a campus with the rack HQ/R and one more file, and expects every kind of plan to fail.
fn assert_no_plan(name: &str, file: &str, text: &str, message: &str) {
    let campus = scratch::Campus::new(name);
    campus.write("HQ/R.rack", "panel A 24\npatch A.1 A.2\n");
    campus.write(file, text);
    for lettering in [&[][..], &["--capitals"]] {
        for stock in [&["40"][..], &["24", "2"], &["24", "2", "R"]] {
            let args = [lettering, &[campus.folder(), "HQ"], stock].concat();
            assert_eq!(run(&args), (2, "".into(), format!("{file}{message}\n")));
        }
    }
}

#[test]
fn a_stray_prints_no_labels() {
    let message = ": this isn't read, since rack Z's file belongs at HQ/Z.rack";
    for file in ["HQ/Z.rack.txt", "HQ/floor2/room4/Z.rack"] {
        assert_no_plan("stray", file, "panel B 24\ntrunk B.1 R.A.2\n", message);
    }
}

#[test]
fn an_empty_rack_file_prints_no_labels() {
    let message = " is empty: restore it, or give it a comment if the rack has nothing in it yet";
    for text in ["", "\u{feff} \r\n\r\n"] {
        assert_no_plan("empty", "HQ/Z.rack", text, message);
    }
}

#[test]
fn each_plug_label_of_a_rack_is_followed_by_an_empty_line() {
    let labels = "HQ.R2.A.1>SRV.1\n<<R1.SW.1\n\nHQ.R2.SRV.1>A.1\n>>R1.SW.1\n\n\
                  HQ.R2.A.2>SRV.2\n<<R1.SW.2\n\nHQ.R2.SRV.2>A.2\n>>R1.SW.2\n\n";
    assert_eq!(
        run(&[CAMPUS, "HQ", "16", "3", "R2"]),
        (0, labels.into(), "".into())
    );
}

#[test]
fn a_site_has_the_same_problems_for_plugs_as_for_runs() {
    let labels = "LAB.R1.A.1>SW.1\n\nLAB.R1.SW.1>A.1\n\n";
    let (_, _, problems) = run(&[CAMPUS, "LAB", "32"]);
    assert_eq!(
        run(&[CAMPUS, "LAB", "16", "3"]),
        (1, labels.into(), problems)
    );
}

#[test]
fn a_bad_rack_or_stock_prints_no_plug_labels() {
    assert_eq!(
        run(&[CAMPUS, "HQ", "16", "3", "R9"]),
        (2, "".into(), "there's no rack named R9 at site HQ\n".into())
    );
    assert_eq!(
        run(&[CAMPUS, "HQ", "16", "R2"]),
        (2, "".into(), "LINES has to be a whole number\n".into())
    );

    let (code, labels, message) = run(&[CAMPUS, "HQ", "16", "0"]);
    assert_eq!((code, labels.as_str()), (2, ""));
    assert!(message.contains("lines"), "{message}");
}

#[test]
fn run_labels_are_in_capitals_only_if_that_is_asked_for() {
    let capitals = "SCI.IDF-2A.SW1.48>SCI.MDF.CORE.1\nSCI.MDF.CORE.1>SCI.IDF-2A.SW1.48\n\
                    SCI.MDF.CORE.2>SCI.MDF.CORE.10\nSCI.MDF.CORE.10>SCI.MDF.CORE.2\n";
    assert_eq!(
        run(&["--capitals", LOWERCASE, "Sci", "40"]),
        (0, capitals.into(), "".into())
    );

    let (_, labels, _) = run(&[LOWERCASE, "Sci", "40"]);
    assert!(labels.starts_with("Sci.idf-2a.Sw1.48>Sci.mdf.core.1\n"));
}

#[test]
fn plug_labels_for_a_site_or_a_rack_can_be_in_capitals() {
    for rack in [&[][..], &["mdf"]] {
        let args = [&["--capitals", LOWERCASE, "Sci", "19", "2"], rack].concat();
        let (code, labels, problems) = run(&args[1..]);
        assert!(labels.ends_with("Sci.mdf.core.10\n>core.2\n\n"));
        assert_eq!(run(&args), (code, labels.to_ascii_uppercase(), problems));
    }
}

#[test]
fn capitals_make_no_difference_to_the_list_of_sites() {
    assert_eq!(
        run(&["--capitals", LOWERCASE]),
        (0, "Sci\n".into(), "".into())
    );
}

#[test]
fn an_argument_that_is_not_utf8_is_refused() {
    assert_eq!(
        run(&[OsStr::from_bytes(b"caf\xe9")]),
        (2, "".into(), "arguments have to be UTF-8\n".into())
    );
}

#[test]
fn the_exit_code_is_kept_when_nobody_reads_the_messages() {
    for (site, code) in [("HQ", 0), ("LAB", 1), ("ANNEX", 2)] {
        let (reader, closed) = std::io::pipe().unwrap();
        drop(reader);
        let output = Command::new(env!("CARGO_BIN_EXE_print-labels"))
            .args([CAMPUS, site, "32"])
            .stderr(closed)
            .output()
            .unwrap();
        assert_eq!(output.status.code(), Some(code), "{site}");
    }
}
