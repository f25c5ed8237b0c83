//! Checks the rules about links and folders, on a real disk.

mod scratch;

use std::fs;
use std::os::unix::fs::symlink;

use scratch::Campus;
use stet_patchlabels::{plan_site, stet, LoadError};

const RACK: &str = "panel A 2\npatch A.1 A.2\n";

/// Makes a campus with the rack HQ/R1, and a site that's outside it.
fn campus(name: &str) -> Campus {
    let campus = Campus::new(name);
    campus.write("HQ/R1.rack", RACK);
    campus.write("../outside/R1.rack", RACK);
    campus
}

/// Returns the first label of each run, or none if something couldn't be read.
fn labels(campus: &Campus, site: &str) -> Option<Vec<String>> {
    match stet::block_on(plan_site(campus.folder(), site, 40)) {
        Ok(plan) => Some(plan.runs.into_iter().map(|run| run.first.text).collect()),
        Err(stet::Error::Failed(LoadError::Unreadable { .. })) => None,
        Err(error) => panic!("{error}"),
    }
}

#[test]
fn an_empty_subfolder_named_like_a_rack_file_is_passed_over() {
    let campus = campus("subfolder");
    fs::create_dir(campus.place("HQ/old.rack")).unwrap();
    assert_eq!(labels(&campus, "HQ").unwrap(), ["HQ.R1.A.1>HQ.R1.A.2"]);
}

#[test]
fn backups_and_links_to_folders_are_passed_over() {
    let campus = campus("backups");
    campus.write("HQ/old/R1.rack", "nonsense");
    campus.write("../outside/R2.rack", RACK);
    for (target, link) in [("..", "up"), ("..", "R3.rack"), ("../../../outside", "out")] {
        symlink(target, campus.place(&format!("HQ/old/{link}"))).unwrap();
    }
    assert_eq!(labels(&campus, "HQ").unwrap(), ["HQ.R1.A.1>HQ.R1.A.2"]);
}

#[test]
fn a_link_that_cannot_be_followed_may_be_a_stray() {
    for target in ["../../outside/R1.rack", "../../outside", "gone"] {
        let campus = campus("stray-link");
        symlink(target, campus.place("HQ/R2.rack.txt")).unwrap();
        let outcome = stet::block_on(plan_site(campus.folder(), "HQ", 40));
        assert!(
            matches!(
                outcome,
                Err(stet::Error::Failed(LoadError::StrayFile { .. }))
            ),
            "{target}"
        );
    }
}

#[test]
fn a_site_may_be_a_link_within_the_campus_and_no_further() {
    let campus = campus("site-links");
    symlink("HQ", campus.place("NEAR")).unwrap();
    symlink("../outside", campus.place("FAR")).unwrap();
    assert_eq!(
        labels(&campus, "NEAR").unwrap(),
        ["NEAR.R1.A.1>NEAR.R1.A.2"]
    );
    assert_eq!(labels(&campus, "FAR"), None);
}

#[test]
fn a_rack_may_be_a_link_within_its_site() {
    let campus = campus("rack-link");
    symlink("R1.rack", campus.place("HQ/R2.rack")).unwrap();
    assert_eq!(
        labels(&campus, "HQ").unwrap(),
        ["HQ.R1.A.1>HQ.R1.A.2", "HQ.R2.A.1>HQ.R2.A.2"]
    );
}

#[test]
fn a_rack_that_links_further_or_to_nothing_stops_the_plan() {
    for target in [
        "../HQ/R1.rack",
        "../../outside/R1.rack",
        "../../outside",
        "gone",
    ] {
        let campus = campus("bad-rack-link");
        symlink(target, campus.place("LAB/R1.rack")).unwrap();
        assert_eq!(labels(&campus, "LAB"), None, "{target}");
    }
}
