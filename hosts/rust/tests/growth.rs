//! Checks that the time to plan a site doesn't grow much faster than its files.

use std::fs;
use std::path::Path;
use std::time::{Duration, Instant};

use stet_patchlabels::{plan_site, stet, Plan};

/// The text of each rack's file, by its `SITE/RACK`. The site that's planned is S1.
type Campus = Vec<(String, String)>;

/// Returns the plan, and the best of three times for making it.
fn timed_plan(name: &str, campus: Campus) -> (Plan, Duration) {
    let folder = Path::new(env!("CARGO_TARGET_TMPDIR")).join(name);
    let _ = fs::remove_dir_all(&folder);
    for (rack, text) in campus {
        let file = folder.join(format!("{rack}.rack"));
        fs::create_dir_all(file.parent().unwrap()).unwrap();
        fs::write(file, text).unwrap();
    }

    let tries = (0..3).map(|_| {
        let start = Instant::now();
        let plan = stet::block_on(plan_site(folder.to_str().unwrap(), "S1", 40)).unwrap();
        (plan, start.elapsed())
    });

    let best = tries.min_by_key(|(_, time)| *time).unwrap();
    fs::remove_dir_all(folder).unwrap();
    best
}

/// One run, which passes through each site in turn.
fn chain_of_sites(size: usize) -> Campus {
    let site = |n: usize| {
        let mut text = "panel A 2\npatch A.1 A.2\n".to_string();
        if n > 1 {
            text += &format!("trunk A.1 S{}.R.A.2\n", n - 1);
        }
        if n < size {
            text += &format!("trunk A.2 S{}.R.A.1\n", n + 1);
        }
        (format!("S{n}/R"), text)
    };

    (1..=size).map(site).collect()
}

#[test]
fn a_run_through_two_thousand_sites() {
    let (plan, time) = timed_plan("chain", chain_of_sites(2000));
    assert_eq!(plan.runs[0].first.text, "S1.R.A.1>S2000.R.A.2");
    assert!(time < Duration::from_secs(10), "it took {time:?}");
}
