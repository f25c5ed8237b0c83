//! Checks that the time to plan a site doesn't grow much faster than its files.

mod scratch;

use std::time::{Duration, Instant};

use stet_patchlabels::{
    plan_plugs, plan_plugs_in_capitals, plan_site, plan_site_in_capitals, stet, Plan, PlugPlan,
};

/// The text of each rack's file, by its `SITE/RACK`. The site that's planned is S1.
type Racks = Vec<(String, String)>;

fn runs(folder: &str) -> Plan {
    stet::block_on(plan_site(folder, "S1", 40)).unwrap()
}

/// The stock is narrow, so that some cables fit and others are told what width they need.
fn plugs(folder: &str) -> PlugPlan {
    stet::block_on(plan_plugs(folder, "S1", 16, 1, None)).unwrap()
}

/// Returns the plan, and the best of three times for making it.
fn timed_plan<P>(name: &str, racks: Racks, make: fn(&str) -> P) -> (P, Duration) {
    let campus = scratch::Campus::new(name);
    for (rack, text) in racks {
        campus.write(&format!("{rack}.rack"), &text);
    }

    let tries = (0..3).map(|_| {
        let start = Instant::now();
        let plan = make(campus.folder());
        (plan, start.elapsed())
    });

    tries.min_by_key(|(_, time)| *time).unwrap()
}

/// One run, which passes through each site in turn.
fn chain_of_sites(size: usize) -> Racks {
    let site = |n: usize| {
        let mut text = "panel A 2\npatch A.1 A.2\n".to_string();
        if n > 1 {
            text += &format!("trunk A.1 S{}.R.A.2\n", n - 1);
        }
        if n < size {
            text += &format!("trunk A.2 S{}.R.A.1\n", n + 1);
        }
        (format!("S{n}/R"), text)
    };

    (1..=size).map(site).collect()
}

#[test]
fn a_run_through_two_thousand_sites() {
    let (plan, time) = timed_plan("chain", chain_of_sites(2000), runs);
    assert_eq!(plan.runs[0].first.text, "S1.R.A.1>S2000.R.A.2");
    assert!(time < Duration::from_secs(10), "it took {time:?}");
}

/// Returns a rack with panels A and B of `size` ports, and some lines for each port number.
fn rack(name: &str, size: usize, lines: impl Fn(usize) -> String) -> (String, String) {
    let cables: String = (1..=size).map(|n| lines(n) + "\n").collect();
    (
        name.into(),
        format!("panel A {size}\npanel B {size}\n{cables}"),
    )
}

/// Returns `size` of whatever the shape is made of.
fn campus(shape: &str, size: usize) -> Racks {
    let next = |n: usize| n % size + 1;
    let one_rack = |lines: &dyn Fn(usize) -> String| vec![rack("S1/R", size, lines)];
    match shape {
        "runs" => one_rack(&|n| format!("patch A.{n} B.{n}")),
        "loop" => one_rack(&|n| format!("patch A.{n} B.{n}\ntrunk B.{n} A.{}", next(n))),
        "forks" => one_rack(&|n| format!("patch A.{n} A.{}", next(n))),
        "hub" => one_rack(&|n| format!("patch A.1 B.{n}")),
        "repeats" => one_rack(&|_| "patch A.1 B.1".into()),
        "missing sites" => one_rack(&|n| format!("patch A.{n} X{n}.R.A.1")),
        "racks" => (1..=size)
            .map(|n| rack(&format!("S1/R{n}"), 1, |_| "patch A.1 B.1".into()))
            .collect(),
        "crossings" => vec![
            rack("S1/R", size, |n| format!("patch A.{n} S2.R.A.{n}")),
            rack("S2/R", size, |n| format!("trunk A.{n} S1.R.A.{}", next(n))),
        ],
        "star of sites" => (1..=size)
            .map(|n| rack(&format!("T{n}/R"), 1, |_| format!("patch A.1 S1.R.A.{n}")))
            .chain(one_rack(&|n| format!("patch A.{n} T{n}.R.A.1")))
            .collect(),
        "chain of sites" => chain_of_sites(size),
        _ => unreachable!(),
    }
}

/// With 32 times the input, a step that's quadratic takes 1,024 times as long. The limit is well
/// under that, and leaves room for a busy machine.
fn check_every_shape<P>(make: fn(&str) -> P) {
    for (shape, size) in [
        ("runs", 1000),
        ("loop", 1000),
        ("forks", 1000),
        ("hub", 1000),
        ("repeats", 1000),
        ("missing sites", 1000),
        ("racks", 100),
        ("crossings", 1000),
        ("star of sites", 100),
        ("chain of sites", 50),
    ] {
        let (_, small) = timed_plan(shape, campus(shape, size), make);
        let (_, large) = timed_plan(shape, campus(shape, size * 32), make);
        assert!(
            large < small * 250,
            "{}, {shape}: {small:?}, and then {large:?}",
            std::any::type_name::<P>()
        );
    }
}

#[test]
fn time_keeps_in_step_with_size_in_every_shape() {
    check_every_shape(runs);
    check_every_shape(plugs);
}

/// One rack whose panels all have the same name in capitals, and a cable on each.
fn spellings(size: usize) -> Racks {
    let panel = |n: usize| {
        let letter = |bit: usize| if n >> bit & 1 == 1 { 'a' } else { 'A' };
        let name: String = (0..15).map(letter).collect();
        format!("panel {name} 2\npatch {name}.1 {name}.2\n")
    };

    vec![("S1/R".into(), (0..size).map(panel).collect())]
}

#[test]
fn a_panel_of_four_billion_ports_takes_no_time_in_capitals() {
    let campus = [
        (
            "X/R",
            "panel A 9\npanel S 9\npatch S.1 A.1\ntrunk A.1 Z.B.1",
        ),
        ("X/Z", "panel B 9"),
        ("X/z", "panel b 4000000000"),
    ];

    let (plan, time) = timed_plan(
        "huge panel",
        campus.map(|(rack, text)| (rack.into(), text.into())).into(),
        |folder| stet::block_on(plan_plugs_in_capitals(folder, "X", 24, 2, None)).unwrap(),
    );
    assert_eq!((plan.pairs.len(), plan.problems.len()), (0, 1));
    assert!(time < Duration::from_secs(1), "it took {time:?}");
}

#[test]
fn time_keeps_in_step_with_the_ports_that_clash_in_capitals() {
    let count_problems = |folder: &str| {
        let runs = stet::block_on(plan_site_in_capitals(folder, "S1", 60)).unwrap();
        let plugs = stet::block_on(plan_plugs_in_capitals(folder, "S1", 60, 1, None)).unwrap();
        (runs.problems.len(), plugs.problems.len())
    };

    let (_, small) = timed_plan("spellings", spellings(1000), count_problems);
    let (counts, large) = timed_plan("spellings", spellings(32_000), count_problems);
    assert_eq!(counts, (32_000, 32_000));
    assert!(large < small * 250, "{small:?}, and then {large:?}");
}
