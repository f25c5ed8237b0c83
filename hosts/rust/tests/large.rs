//! Plans sites that are far larger than a real one, where a slow step or a deep recursion would show.

mod scratch;

use std::fmt::Write;

use stet_patchlabels::{plan_plugs, plan_site, stet, Plan, PlugPlan, Problem};

/// Writes a campus whose one site has these racks, named R0, R1 and so on, and plans that site's
/// runs and its plugs.
fn plan(name: &str, racks: impl Iterator<Item = String>) -> (Plan, PlugPlan) {
    let campus = scratch::Campus::new(name);
    for (i, text) in racks.enumerate() {
        campus.write(&format!("HQ/R{i}.rack"), &text);
    }

    let plan = stet::block_on(plan_site(campus.folder(), "HQ", 40)).unwrap();
    let plugs = stet::block_on(plan_plugs(campus.folder(), "HQ", 24, 2, None)).unwrap();
    (plan, plugs)
}

/// Returns a rack with panels A, B and C of `size` ports, and some lines for each port number.
fn rack(size: usize, lines: impl Fn(usize) -> String) -> String {
    let mut text = format!("panel A {size}\npanel B {size}\npanel C {size}\n");
    for n in 1..=size {
        writeln!(text, "{}", lines(n)).unwrap();
    }
    text
}

#[test]
fn a_thousand_full_racks() {
    let racks = (0..1000).map(|i| {
        let next = (i + 1) % 1000;
        rack(96, |n| {
            format!("patch A.{n} B.{n}\ntrunk B.{n} R{next}.C.{n}\npatch C.{n} D.{n}")
        }) + "panel D 96"
    });

    let (plan, plugs) = plan("racks", racks);
    assert_eq!((plan.runs.len(), plan.problems.len()), (96_000, 0));
    assert_eq!(plan.runs[0].first.text, "HQ.R0.A.1>HQ.R1.D.1");
    assert_eq!((plugs.pairs.len(), plugs.problems.len()), (192_000, 0));
    assert_eq!(plugs.pairs[0].first.lines, ["HQ.R0.A.1>B.1>>R1.D.1"]);
}

#[test]
fn one_very_long_run() {
    let text = rack(100_000, |n| {
        format!("patch A.{n} B.{n}\ntrunk B.{n} A.{}", n + 1)
    });
    let (plan, plugs) = plan(
        "long",
        [text.replacen("A 100000", "A 100001", 1)].into_iter(),
    );
    assert_eq!(plan.runs[0].first.text, "HQ.R0.A.1>HQ.R0.A.100001");
    assert_eq!(plugs.pairs.len(), 100_000);
    assert_eq!(
        plugs.pairs[49_999].last.lines,
        ["HQ.R0.B.50000>A.50000", ">>A.1<<A.100001"]
    );
}

#[test]
fn one_port_that_everything_is_patched_to() {
    let (plan, plugs) = plan(
        "hub",
        [rack(100_000, |n| format!("patch A.1 B.{n}"))].into_iter(),
    );
    assert!(plan.runs.is_empty());
    assert!(
        matches!(&plan.problems[..], [Problem::PatchedTwice { lines, .. }] if lines.len() == 100_000)
    );
    assert!(plugs.pairs.is_empty());
    assert!(plugs.problems == plan.problems && plugs.unlabeled == plan.unlabeled);
}
