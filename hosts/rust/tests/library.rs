//! Calls the library as the printer's program does, on the example campus.

use stet_patchlabels::stet::{self, block_on};
use stet_patchlabels::{plan_plugs, plan_site, sites, Kind, LoadError, Plan, Problem};

const CAMPUS: &str = concat!(env!("CARGO_MANIFEST_DIR"), "/../../examples/campus");

fn plan(site: &str, width: i64) -> Plan {
    block_on(plan_site(CAMPUS, site, width)).unwrap()
}

#[test]
fn the_sites_are_listed() {
    assert_eq!(block_on(sites(CAMPUS)).unwrap(), ["HQ", "LAB"]);
}

#[test]
fn a_run_has_two_labels_that_name_each_other() {
    let run = &plan("HQ", 32).runs[0];
    assert_eq!(run.first.text, "HQ.R1.SW.1>HQ.R2.SRV.1");
    assert_eq!(run.last.text, "HQ.R2.SRV.1>HQ.R1.SW.1");
    assert_eq!(run.first.far.id().unwrap(), run.last.id);
    assert_eq!(run.ports.len(), 4);
}

#[test]
fn problems_arrive_as_cases() {
    assert!(matches!(
        plan("LAB", 32).problems.as_slice(),
        [
            Problem::PatchedTwice {
                kind: Kind::Patch,
                ..
            },
            Problem::Looped { .. },
            Problem::MissingRack { .. },
        ]
    ));
}

#[test]
fn narrow_stock_is_told_what_width_is_needed() {
    let plan = plan("HQ", 21);
    assert!(plan.runs.is_empty());
    assert!(matches!(
        plan.problems[0],
        Problem::TooWide { needed: 22, .. }
    ));
}

#[test]
fn a_width_below_one_is_rejected() {
    assert!(matches!(
        block_on(plan_site(CAMPUS, "HQ", 0)),
        Err(stet::Error::Call(_))
    ));
}

#[test]
fn an_unknown_site_is_a_failure() {
    let outcome = block_on(plan_site(CAMPUS, "ANNEX", 32));
    assert!(matches!(
        outcome,
        Err(stet::Error::Failed(LoadError::UnknownSite { .. }))
    ));
}

#[test]
fn a_plug_label_gives_its_four_ports_in_full() {
    let plan = block_on(plan_plugs(CAMPUS, "HQ", 16, 3, None)).unwrap();
    let label = &plan.pairs[0].first;
    assert_eq!(label.id, "HQ.R1.A.1");
    assert_eq!(label.lines, ["HQ.R1.A.1>SW.1", "<<R2.SRV.1"]);

    let plug = &label.plug;
    assert_eq!(
        [&plug.own, &plug.other, &plug.end_beyond, &plug.end_behind].map(|port| port.id().unwrap()),
        ["HQ.R1.A.1", "HQ.R1.SW.1", "HQ.R1.SW.1", "HQ.R2.SRV.1"]
    );
}

#[test]
fn a_cable_that_does_not_fit_is_told_what_width_is_needed() {
    let plan = block_on(plan_plugs(CAMPUS, "HQ", 16, 1, Some("R2"))).unwrap();
    assert!(plan.pairs.is_empty());
    assert!(matches!(
        plan.problems[0],
        Problem::StockTooSmall { needed: 24, .. }
    ));
}

#[test]
fn stock_with_no_room_is_rejected() {
    for (width, lines) in [(16, 0), (0, 3), (16, -1)] {
        assert!(matches!(
            block_on(plan_plugs(CAMPUS, "HQ", width, lines, None)),
            Err(stet::Error::Call(_))
        ));
    }
}

#[test]
fn calls_on_several_threads_agree() {
    let threads =
        ["HQ", "LAB", "HQ", "LAB"].map(|site| (site, std::thread::spawn(move || plan(site, 32))));
    for (site, thread) in threads {
        assert_eq!(thread.join().unwrap(), plan(site, 32));
    }
}
