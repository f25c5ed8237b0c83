// Compares the library with a slow, plain model on random campuses. The model works on addresses as
// text, and calls nothing of the library's.

import random
import system { FakeDisk }
import ../patchlabels

with Fs, Disk, FileInfo, FileControl = FakeDisk.new()

// A line in a file of the site `listed_by`.
data Wire { kind: Text, a: Text, b: Text, listed_by: Text }

const site_names: List<Text> = ["N", "S", "WW"]
const kinds: List<Text> = ["patch", "trunk"]

// Each site has racks R1 and R2, and each of those has a panel A with 10 ports.
fn is_real(port: Str) -> Bool { not port.contains(".R9.") and not port.ends_with(".11") }

fn site_of(port: Str) -> Str { port.cut('.').0 }

fn far_ends(wires: [Wire], port: Str, kind: Str) -> Set<Text> {
  var found = Set<Text>()
  for wire in wires {
    if wire.kind == kind and wire.a == port { found.add(wire.b) }
    if wire.kind == kind and wire.b == port { found.add(wire.a) }
  }

  found
}

fn connected(wires: [Wire], ports: Set<Text>) -> Set<Text> {
  var more = copy ports
  for wire in wires {
    if ports.has(wire.a) or ports.has(wire.b) { more.extend([wire.a, wire.b]) }
  }

  if more.size == ports.size { more } else { connected(wires, more) }
}

fn ports_at(wires: [Wire], site: Str) -> Set<Text> {
  Set.of(wires.flat_map(wire => [wire.a, wire.b]).filter(port => site_of(port) == site))
}

// Returns the lines of `site`, and of each site that its cables lead to.
fn loaded_wires(all: [Wire], site: Str) -> List<Wire> {
  var wires = all.filter(wire => wire.listed_by == site)
  for _ in site_names {
    reached = connected(wires, ports_at(wires, site))
    wires = all.filter(wire => reached.any(port => site_of(port) == wire.listed_by))
  }

  wires
}

fn is_listed_by(wires: [Wire], wire: Wire, site: Str) -> Bool {
  far_ends(wires.filter(other => other.listed_by == site), wire.a, wire.kind).has(wire.b)
}

data Outcome {
  labels: Set<Text> = Set(),
  problems: Set<Text> = Set(),
  unlabeled: Set<Text> = Set(),
}

fn faults(wires: [Wire], ports: Set<Text>, ends: [Text]) -> List<Text> {
  var found = List<Text>()
  for port in ports {
    if kinds.any(kind => far_ends(wires, port, kind).size > 1) { found.push("twice {port}") }
  }

  if found.is_empty() and ends.size != 2 { found.push("loop {ports.keys().sorted()}") }
  for port in ports {
    if not is_real(port) { found.push("missing {port}") }
  }

  for wire in wires {
    for port in [wire.a, wire.b] {
      if is_real(port) and not is_listed_by(wires, wire, site_of(port)) {
        found.push("unconfirmed {port}")
      }
    }
  }

  found
}

fn model(all: [Wire], site: Str, width: Int) -> Outcome {
  loaded = loaded_wires(all, site)
  var outcome = Outcome {}
  for start in ports_at(loaded, site) {
    ports = connected(loaded, Set.of([start]))
    wires = loaded.filter(wire => ports.has(wire.a))
    ends = ports.keys().filter(port => kinds.any(kind => far_ends(wires, port, kind).is_empty()))
    var problems = faults(wires, ports, ends)
    if problems.is_empty() and wires.any(wire => wire.kind == "patch") {
      labels = ["{ends[0]}>{ends[1]}", "{ends[1]}>{ends[0]}"]
      if labels[0].size <= width {
        outcome.labels.extend(labels)
      } else {
        problems.push("wide {ends.sorted()}")
      }
    }

    outcome.problems.extend(problems)
    if not problems.is_empty() { outcome.unlabeled.add_all(ports) }
  }

  outcome
}

fn actual(site: Str, width: Int) -> Outcome {
  plan = patchlabels.plan_site("campus", site, width)
  labels = plan.runs.flat_map(run => [run.first, run.last])
  expect Set.of(labels.map(label => label.id)).size == labels.size

  problems = plan.problems.map(problem => match problem {
    :patched_twice(port, _, _) => "twice {port.id()}"
    :looped(ports) => "loop {ports.map(port => port.id()).sorted()}"
    :missing_rack(port, _) | :missing_port(port, _) => "missing {port.id()}"
    :unconfirmed(far, _) => "unconfirmed {far.id()}"
    :too_wide(first, last, _) => "wide {[first, last].map(port => port.id()).sorted()}"
  })

  Outcome {
    labels: Set.of(labels.map(label => label.text)),
    problems: Set.of(problems),
    unlabeled: Set.of(plan.unlabeled.map(port => port.id())),
  }
}

fn random_port(edit rng: random.Rng, near: Str) -> Text {
  site = if rng.below(4) == 0 { site_names[rng.below(3)] } else { copy near }
  rack = if rng.below(40) == 0 { 9 } else { 1 + rng.below(2) }
  number = if rng.below(40) == 0 { 11 } else { 1 + rng.below(10) }
  "{site}.R{rack}.A.{number}"
}

// Lays runs of up to four cables. There are few ports, so some runs meet, and a few are closed.
fn random_wires(seed: Int) -> List<Wire> {
  var rng = random.new(seed), wires = List<Wire>()
  for _ in 0..rng.below(9) {
    start = random_port(edit rng, site_names[rng.below(3)])
    var a = start
    first_side = rng.below(2)
    for side in first_side..=first_side + rng.below(4) {
      b = if rng.below(12) == 0 { copy start } else { random_port(edit rng, site_of(a)) }
      kind = kinds[side % 2]
      wires.push(Wire { kind, a, b, listed_by: site_of(a) })
      if rng.below(8) > 0 { wires.push(Wire { kind, a: b, b: a, listed_by: site_of(b) }) }
      a = b
    }
  }

  rng.shuffle(edit wires)
  wires
}

fn write_campus(wires: [Wire]) {
  for site in site_names {
    var files: List<Text> = ["panel A 10\n", "panel A 10\n"]
    for i, wire in wires {
      if wire.listed_by == site { files[i % 2].add("{wire.kind} {wire.a} {wire.b}\n") }
    }

    for i, text in files { Fs.write_file("campus/{site}/R{i + 1}.rack", text) }
  }
}

type Width = Int where 17 <= it <= 23

test "each site's plan agrees with the model" (seed: Int, width: Width) {
  wires = random_wires(seed)
  write_campus(wires)
  for site in site_names { expect actual(site, width) == model(wires, site, width) }
}

test "no identifier is on two different labels, whichever sites are picked" (seed: Int) {
  write_campus(random_wires(seed))
  var printed = Map<Text, Text>()
  for site in site_names {
    for run in patchlabels.plan_site("campus", site, 40).runs {
      for label in [run.first, run.last] {
        expect printed.get_or_insert(label.id, label.text) == label.text
      }
    }
  }
}

test "the random campuses have labels, and every kind of problem" {
  outcomes = List.filled_by(120, n => model(random_wires(n), site_names[n % 3], 17 + n % 7))
  expect outcomes.count(outcome => not outcome.labels.is_empty()) >= 30
  for word in ["twice", "loop", "missing", "unconfirmed", "wide"] {
    expect outcomes.any(outcome => outcome.problems.any(problem => problem.starts_with(word)))
  }
}
