// Compares plug labels with a slow, plain model on random campuses. The model calls nothing of the
// library's, and never sees the files' text.

import system { FakeDisk }
import ../patchlabels
import ./helpers/files { write_file }
import ./helpers/model { Outcome, connected, far_ends, ids, loaded_sites, ports_at }
import ./helpers/random_campus {
  Address, Wire, kinds, rack_names, random_wires, site_names, write_random_campus,
}

with Fs, Disk, FileInfo, FileControl = FakeDisk.new()

data Request { site: Text, rack: Text?, width: Int, lines: Int }

fn Request.covers(self, port: Address) -> Bool {
  port.site == @site and (@rack else port.rack) == port.rack
}

// Returns a request for each site, and for each rack of each.
fn requests(width: Int, lines: Int) -> List<Request> {
  site_names.flat_map(site => {
    whole: List<Request> = [Request { site, rack: none, width, lines }]
    whole + rack_names(site).map(rack => Request { site, rack, width, lines })
  })
}

// Follows a run away from the patch cable that's plugged into this port, to where it ends.
fn end_from(wires: [Wire], port: Address, kind: Str = "trunk") -> Address {
  next = far_ends(wires, port, kind).keys().first() else return port
  end_from(wires, next, if kind == "trunk" { "patch" } else { "trunk" })
}

fn short(port: Address, own: Address) -> Text {
  "{port}".strip_prefix("{own.site}.{own.rack}.")
    else "{port}".strip_prefix("{own.site}.")
    else "{port}"
}

// Describes a label, or returns none if it doesn't fit.
fn label(wires: [Wire], own: Address, other: Address, width: Int, most_lines: Int) -> Text? {
  (beyond, behind) = (end_from(wires, other), end_from(wires, own))
  var lines: List<Text> = ["{own}"]
  for (mark, port, is_needed) in [
    (">", other, true),
    (">>", beyond, beyond != other),
    ("<<", behind, behind != own),
  ] {
    if not is_needed { continue }
    part = "{mark}{short(port, own)}"
    if "{lines[lines.size - 1]}{part}".size > width { lines.push("") }
    lines[lines.size - 1].add(part)
  }

  if lines.size > most_lines or lines.any(line => line.size > width) { return none }
  "{own} {lines} {ids([own, other, beyond, behind])}"
}

fn pair(wires: [Wire], a: Address, b: Address, width: Int, lines: Int) -> Text? {
  "{try label(wires, a, b, width, lines)}, {try label(wires, b, a, width, lines)}"
}

fn plug_model(all: [Wire], request: Request) -> Outcome {
  sites = loaded_sites(all, request.site)
  loaded = all.filter(wire => sites.has(wire.site))
  starts = ports_at(loaded, request.site).keys().sorted()
  var outcome = Outcome {}, seen = Set<Address>()
  for start in starts {
    if seen.has(start) { continue }
    ports = connected(loaded, Set.of([start])).keys().sorted()
    seen.extend(ports)
    wires = loaded.filter(wire => ports.has(wire.a))
    ends = ports.filter(port => kinds.any(kind => far_ends(wires, port, kind).is_empty()))
    problems = model.faults(wires, ports, ends)
    if problems.is_empty() or not ports.any(port => request.covers(port)) { continue }
    outcome.problems.push(problems.sorted())
    outcome.unlabeled.extend(ids(ports))
  }

  var done = Set.of(outcome.unlabeled)
  for start in starts {
    for far in far_ends(loaded, start, "patch") {
      if done.has("{start}") or not (request.covers(start) or request.covers(far)) { continue }
      (a, b) = if start < far { (start, far) } else { (far, start) }
      done.extend(ids([a, b]))
      if pair(loaded, a, b, request.width, request.lines) is some(labels) {
        outcome.pairs.push(labels)
        continue
      }

      var needed = 1
      while pair(loaded, a, b, needed, request.lines) is none { needed += 1 }
      outcome.problems.push(["small {a} {b} {needed}"])
      outcome.unlabeled.extend(ids([a, b]))
    }
  }

  outcome
}

fn expect_plan(request: Request, expected: Outcome) {
  plan = patchlabels.plan_plugs("campus", request.site, request.width, request.lines, request.rack)
  pairs = plan.pairs.map(pair => {
    labels = [pair.first, pair.last].map(it => {
      ports = [it.plug.own, it.plug.other, it.plug.end_beyond, it.plug.end_behind]
      "{it.id} {it.lines} {ports.map(port => port.id())}"
    })

    labels.join(", ")
  })

  expect pairs == expected.pairs
  model.expect_reports(plan.problems, plan.unlabeled, expected)
}

// From too narrow for any label, to wide enough for all four parts on one line.
type Width = Int where 7 <= it <= 52
type LineCount = Int where 1 <= it <= 4

test "each site's and rack's plugs agree with the model" (
  seed: Int,
  width: Width,
  lines: LineCount,
) {
  wires = write_random_campus(seed)
  for request in requests(width, lines) { expect_plan(request, plug_model(wires, request)) }
}

test "a bad file stops the plugs of just the sites whose runs it stops" (seed: Int) {
  wires = write_random_campus(seed)
  write_file("S/R5.rack", "junk")
  for request in requests(20, 2) {
    if loaded_sites(wires, request.site).has("S") {
      expect patchlabels.plan_plugs("campus", request.site, 20, 2, request.rack) fails :bad_line(_)
    } else {
      expect_plan(request, plug_model(wires, request))
    }
  }
}

test "no identifier is on two different plug labels, whatever is picked" (seed: Int) {
  _ = write_random_campus(seed)
  var printed = Map<Text, List<Text>>()
  for request in requests(20, 4) {
    for pair in patchlabels.plan_plugs("campus", request.site, 20, 4, request.rack).pairs {
      for label in [pair.first, pair.last] {
        expect printed.get_or_insert(label.id, label.lines) == label.lines
      }
    }
  }
}

test "the random campuses have labels with every part, and cables that don't fit" {
  outcomes = List.filled_by(300, n => {
    plug_model(random_wires(n), requests(11 + n % 20, 1 + n % 4)[n % 9])
  })

  first_labels = outcomes.flat_map(outcome => outcome.pairs.map(pair => "{pair.cut(']').0}"))
  expect first_labels.count(text => text.contains(">>") and text.contains("<<")) >= 5
  expect outcomes.count(outcome => outcome.pairs.size > 1) >= 5

  has_both = outcomes.count(outcome => {
    are_small = outcome.problems.map(group => group[0].starts_with("small"))
    are_small.has(true) and are_small.has(false)
  })

  expect has_both >= 5
}
