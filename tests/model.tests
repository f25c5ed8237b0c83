// Compares the library with a slow, plain model on random campuses. The model calls nothing of the
// library's, and never sees the files' text.

import random
import system { FakeDisk }
import ../patchlabels
import ../src/port { Port }
import ../src/problem { Problem }
import ./campuses { Address, Wire, kinds, random_wires, rack_names, site_names }

with Fs, Disk, FileInfo, FileControl = FakeDisk.new()

pub fn far_ends(wires: [Wire], port: Address, kind: Str) -> Set<Address> {
  var found = Set<Address>()
  for wire in wires {
    if wire.kind == kind and wire.a == port { found.add(wire.b) }
    if wire.kind == kind and wire.b == port { found.add(wire.a) }
  }

  found
}

pub fn connected(wires: [Wire], ports: Set<Address>) -> Set<Address> {
  var more = copy ports
  for wire in wires {
    if ports.has(wire.a) or ports.has(wire.b) { more.extend([wire.a, wire.b]) }
  }

  if more.size == ports.size { more } else { connected(wires, more) }
}

pub fn ports_at(wires: [Wire], site: Str) -> Set<Address> {
  Set.of(wires.flat_map(wire => [wire.a, wire.b]).filter(port => port.site == site))
}

// Returns `site`, and each site that its cables lead to.
pub fn loaded_sites(all: [Wire], site: Str) -> Set<Text> {
  var loaded = Set.of([copy site])
  for _ in site_names {
    wires = all.filter(wire => loaded.has(wire.site))
    loaded.extend(connected(wires, ports_at(wires, site)).map(port => port.site))
  }

  loaded
}

fn is_listed_by(wires: [Wire], wire: Wire, site: Str) -> Bool {
  far_ends(wires.filter(other => other.site == site), wire.a, wire.kind).has(wire.b)
}

// Lists a run's ports, from one of its ends to the other.
pub fn walk(wires: [Wire], start: Address) -> List<Address> {
  var path: List<Address> = [start]
  loop {
    neighbors = kinds.flat_map(kind => far_ends(wires, path[path.size - 1], kind).keys())
    next = neighbors.first_where(port => not path.has(port)) else return path
    path.push(next)
  }
}

pub fn ids(ports: [Address]) -> List<Text> { ports.map(port => "{port}") }

pub data Outcome {
  // The pairs of labels.
  pairs: List<Text> = [],
  // The problems of each set of connected ports. They're sorted, since they may be in any order.
  problems: List<List<Text>> = [],
  unlabeled: List<Text> = [],
}

pub fn faults(wires: [Wire], ports: [Address], ends: [Address]) -> List<Text> {
  var found = List<Text>()
  for port in ports {
    for kind in kinds {
      if far_ends(wires, port, kind).size <= 1 { continue }
      listed = wires.filter(wire => wire.kind == kind and (wire.a == port or wire.b == port))
      found.push("twice {port} {kind} {listed.map(wire => wire.line()).sorted()}")
    }
  }

  if found.is_empty() and ends.size != 2 { found.push("loop {ids(ports)}") }
  for wire in wires {
    var missing_racks = Set<(Text, Text)>()
    for port in Set.of([wire.a, wire.b]) {
      if not rack_names(port.site).has(port.rack) {
        if missing_racks.has((port.site, port.rack)) { continue }
        missing_racks.add((port.site, port.rack))
        found.push("no_rack {port} {wire.line()}")
      } else if port.number > campuses.panel_size(port.site, port.rack, port.panel) {
        found.push("no_port {port} {wire.line()}")
      } else if not is_listed_by(wires, wire, port.site) {
        found.push("unconfirmed {port} {wire.line()}")
      }
    }
  }

  found
}

fn model(all: [Wire], site: Str, width: Int) -> Outcome {
  sites = loaded_sites(all, site)
  loaded = all.filter(wire => sites.has(wire.site))
  var outcome = Outcome {}, seen = Set<Address>()
  for start in ports_at(loaded, site).keys().sorted() {
    if seen.has(start) { continue }
    ports = connected(loaded, Set.of([start])).keys().sorted()
    seen.extend(ports)
    wires = loaded.filter(wire => ports.has(wire.a))
    ends = ports.filter(port => kinds.any(kind => far_ends(wires, port, kind).is_empty()))
    var problems = faults(wires, ports, ends)
    if problems.is_empty() and wires.any(wire => wire.kind == "patch") {
      (a, b) = (ends[0], ends[1])
      needed = "{a}>{b}".size
      if needed <= width {
        outcome.pairs.push("{a} {a}>{b} {a} {b}, {b} {b}>{a} {b} {a}, {ids(walk(wires, a))}")
      } else {
        problems.push("wide {a} {b} {needed}")
      }
    }

    if problems.is_empty() { continue }
    outcome.problems.push(problems.sorted())
    outcome.unlabeled.extend(ids(ports))
  }

  outcome
}

fn expect_plan(site: Str, width: Int, expected: Outcome) {
  plan = patchlabels.plan_site("campus", site, width)
  runs = plan.runs.map(run => {
    labels = [run.first, run.last].map(it => "{it.id} {it.text} {it.own.id()} {it.far.id()}")
    "{labels.join(", ")}, {run.ports.map(port => port.id())}"
  })

  expect runs == expected.pairs
  expect_reports(plan.problems, plan.unlabeled, expected)
}

pub fn expect_reports(reported: [Problem], unlabeled: [Port], expected: Outcome) {
  expect unlabeled.map(port => port.id()) == expected.unlabeled

  // Whatever the model says, nobody should have to read the same message twice.
  expect Set.of(reported.map(problem => "{problem}")).size == reported.size

  var problems = reported.map(problem => match problem {
    :patched_twice(port, kind, lines) =>
      "twice {port.id()} {kind} {lines.map(line => "{line}").sorted()}"
    :looped(ports) => "loop {ports.map(port => port.id())}"
    :missing_rack(port, line) => "no_rack {port.id()} {line}"
    :missing_port(port, line) => "no_port {port.id()} {line}"
    :unconfirmed(far, line) => "unconfirmed {far.id()} {line}"
    :too_wide(first, last, needed) => "wide {first.id()} {last.id()} {needed}"
    :stock_too_small(first, last, needed) => "small {first.id()} {last.id()} {needed}"
    :same_in_capitals(first, last, _) => "same {first.id()} {last.id()}"
  })

  for group in expected.problems {
    expect problems.first_items(group.size).sorted() == group
    problems.remove_range(0, group.size)
  }

  expect problems == []
}

pub fn write_campus(wires: [Wire], seed: Int) {
  var rng = random.new(seed)
  for site in site_names {
    for rack in rack_names(site) {
      Fs.write_file("campus/{site}/{rack}.rack", campuses.rack_text(wires, site, rack, edit rng))
    }
  }
}

type Width = Int where 17 <= it <= 23

test "each site's plan agrees with the model" (seed: Int, width: Width) {
  wires = random_wires(seed)
  write_campus(wires, seed)
  for site in site_names { expect_plan(site, width, model(wires, site, width)) }
}

test "a bad file stops the plans whose runs lead to its site, and no others" (seed: Int) {
  wires = random_wires(seed)
  write_campus(wires, seed)
  Fs.write_file("campus/S/R5.rack", "junk")
  for site in site_names {
    if loaded_sites(wires, site).has("S") {
      expect patchlabels.plan_site("campus", site, 40) fails :bad_line(_)
    } else {
      expect_plan(site, 40, model(wires, site, 40))
    }
  }
}

test "no identifier is on two different labels, whichever sites are picked" (seed: Int) {
  write_campus(random_wires(seed), seed)
  var printed = Map<Text, Text>()
  for site in site_names {
    for run in patchlabels.plan_site("campus", site, 40).runs {
      for label in [run.first, run.last] {
        expect printed.get_or_insert(label.id, label.text) == label.text
      }
    }
  }
}

test "the random campuses have labels, and every kind of problem" {
  outcomes = List.filled_by(120, n => model(random_wires(n), site_names[n % 3], 17 + n % 7))
  expect outcomes.count(outcome => not outcome.pairs.is_empty()) >= 30
  expect outcomes.count(outcome => outcome.pairs.size > 1) >= 5
  expect outcomes.count(outcome => outcome.problems.size > 1) >= 30

  problems = outcomes.flat_map(outcome => outcome.problems.flat_map(group => group))
  for word in ["twice", "loop", "no_rack", "no_port", "unconfirmed", "wide"] {
    expect problems.count(problem => problem.starts_with(word)) >= 5
  }
}
