// Compares run labels with a slow, plain model on random campuses. The model calls nothing of the
// library's, and never sees the files' text.

import system { FakeDisk }
import ../patchlabels
import ./helpers/files { write_file }
import ./helpers/model { Outcome, connected, far_ends, ids, loaded_sites, ports_at }
import ./helpers/random_campus {
  Address, Wire, kinds, random_wires, site_names, write_random_campus,
}

with Fs, Disk, FileInfo, FileControl = FakeDisk.new()

// Lists a run's ports, from one of its ends to the other.
fn walk(wires: [Wire], start: Address) -> List<Address> {
  var path: List<Address> = [start]
  loop {
    neighbors = kinds.flat_map(kind => far_ends(wires, path[path.size - 1], kind).keys())
    next = neighbors.first_where(port => not path.has(port)) else return path
    path.push(next)
  }
}

fn run_model(all: [Wire], site: Str, width: Int) -> Outcome {
  sites = loaded_sites(all, site)
  loaded = all.filter(wire => sites.has(wire.site))
  var outcome = Outcome {}, seen = Set<Address>()
  for start in ports_at(loaded, site).keys().sorted() {
    if seen.has(start) { continue }
    ports = connected(loaded, Set.of([start])).keys().sorted()
    seen.extend(ports)
    wires = loaded.filter(wire => ports.has(wire.a))
    ends = ports.filter(port => kinds.any(kind => far_ends(wires, port, kind).is_empty()))
    var problems = model.faults(wires, ports, ends)
    if problems.is_empty() and wires.any(wire => wire.kind == "patch") {
      (a, b) = (ends[0], ends[1])
      needed = "{a}>{b}".size
      if needed <= width {
        outcome.pairs.push("{a} {a}>{b} {a} {b}, {b} {b}>{a} {b} {a}, {ids(walk(wires, a))}")
      } else {
        problems.push("wide {a} {b} {needed}")
      }
    }

    if problems.is_empty() { continue }
    outcome.problems.push(problems.sorted())
    outcome.unlabeled.extend(ids(ports))
  }

  outcome
}

fn expect_plan(site: Str, width: Int, expected: Outcome) {
  plan = patchlabels.plan_site("campus", site, width)
  runs = plan.runs.map(run => {
    labels = [run.first, run.last].map(it => "{it.id} {it.text} {it.own.id()} {it.far.id()}")
    "{labels.join(", ")}, {run.ports.map(port => port.id())}"
  })

  expect runs == expected.pairs
  model.expect_reports(plan.problems, plan.unlabeled, expected)
}

type Width = Int where 17 <= it <= 23

test "each site's plan agrees with the model" (seed: Int, width: Width) {
  wires = write_random_campus(seed)
  for site in site_names { expect_plan(site, width, run_model(wires, site, width)) }
}

test "a bad file stops the plans whose runs lead to its site, and no others" (seed: Int) {
  wires = write_random_campus(seed)
  write_file("S/R5.rack", "junk")
  for site in site_names {
    if loaded_sites(wires, site).has("S") {
      expect patchlabels.plan_site("campus", site, 40) fails :bad_line(_)
    } else {
      expect_plan(site, 40, run_model(wires, site, 40))
    }
  }
}

test "no identifier is on two different labels, whichever sites are picked" (seed: Int) {
  _ = write_random_campus(seed)
  var printed = Map<Text, Text>()
  for site in site_names {
    for run in patchlabels.plan_site("campus", site, 40).runs {
      for label in [run.first, run.last] {
        expect printed.get_or_insert(label.id, label.text) == label.text
      }
    }
  }
}

test "the random campuses have labels, and every kind of problem" {
  outcomes = List.filled_by(120, n => run_model(random_wires(n), site_names[n % 3], 17 + n % 7))
  expect outcomes.count(outcome => not outcome.pairs.is_empty()) >= 30
  expect outcomes.count(outcome => outcome.pairs.size > 1) >= 5
  expect outcomes.count(outcome => outcome.problems.size > 1) >= 30

  problems = outcomes.flat_map(outcome => outcome.problems.flat_map(group => group))
  for word in ["twice", "loop", "no_rack", "no_port", "unconfirmed", "wide"] {
    expect problems.count(problem => problem.starts_with(word)) >= 5
  }
}
