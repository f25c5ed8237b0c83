// The terms that the claims are written in. None of them calls the code that it judges.

import ./label { Label }
import ./plan { Plan, Run }
import ./port { Port }
import ./problem { Problem }
import ./rack { Cable, Kind, Line, Rack }

// The rules that tie a site's plan to the racks that it was made from.
pub spec fn is_plan_for(plan: Plan, racks: [Rack], site: Str, width: Int) -> Bool {
  opaque
  cables = cables_in(racks)
  (every run in plan.runs {
    is_labeled_end_to_end(cables, run) and has_confirmed_cables(racks, run.ports)
  })
    and labels_every_good_run(racks, site, width, plan.runs)
    and passes_nothing_over(cables, site, plan)
    and reports_every_fork(cables, site, plan.problems)
    and reports_every_loop(cables, site, plan.problems)
    and reports_every_missing_rack(racks, site, plan.problems)
    and lists_ports_without_racks(racks, site, plan.unlabeled)
    and every problem in plan.problems { is_true(problem, racks, width) }
}

pub spec fn address(port: Port) -> [u8] {
  port.site.bytes + "." + port.rack + "." + port.panel + "." + signed_decimal(port.number)
}

// The label has its own port's identifier, and its text names its own end and then the other's.
spec fn points_to(label: Label, other: Label) -> Bool {
  label.id == address(label.own)
    and label.far == other.own
    and label.text == label.id + ">" + other.id
}

pub spec fn ends_agree(run: Run) -> Bool {
  points_to(run.first, run.last) and points_to(run.last, run.first)
}

pub spec fn fits(run: Run, width: Int) -> Bool {
  run.first.text.size <= width and run.last.text.size <= width
}

pub spec fn cables_in(racks: [Rack]) -> [Cable] { racks.flat_map(rack => rack.cables) }

pub spec fn is_rack_of(rack: Rack, port: Port) -> Bool {
  rack.site == port.site and rack.name == port.rack
}

spec fn has_room_for(rack: Rack, port: Port) -> Bool {
  rack.panels.get(port.panel) is some(size) and port.number <= size
}

pub spec fn has_rack(racks: [Rack], port: Port) -> Bool {
  any rack in racks { is_rack_of(rack, port) }
}

pub spec fn has_port(racks: [Rack], port: Port) -> Bool {
  any rack in racks { is_rack_of(rack, port) and has_room_for(rack, port) }
}

// The port's rack is there, but its panel or its number isn't.
pub spec fn lacks_port(racks: [Rack], port: Port) -> Bool {
  any rack in racks { is_rack_of(rack, port) and not has_room_for(rack, port) }
}

pub spec fn touches(cable: Cable, port: Port) -> Bool { cable.from == port or cable.to == port }

pub spec fn joins(cable: Cable, kind: Kind, a: Port, b: Port) -> Bool {
  cable.kind == kind
    and ((cable.from == a and cable.to == b) or (cable.from == b and cable.to == a))
}

// A file of this site lists the cable too, or is the one that lists it.
pub spec fn is_listed_at(cables: [Cable], site: Str, cable: Cable) -> Bool {
  any other in cables {
    other.line.site == site and joins(other, cable.kind, cable.from, cable.to)
  }
}

// Some line lists a cable of this kind between the two ports.
pub spec fn connects(cables: [Cable], kind: Kind, a: Port, b: Port) -> Bool {
  any cable in cables { joins(cable, kind, a, b) }
}

// No cable leads from one of these ports to a port that isn't among them.
pub spec fn is_closed(cables: [Cable], ports: [Port]) -> Bool {
  every cable in cables { ports.has(cable.from) == ports.has(cable.to) }
}

// Cables lead from one port to the other. That is, no line can be drawn between them without
// cutting a cable, which is easier to reason about than a path.
pub spec fn are_connected(cables: [Cable], a: Port, b: Port) -> Bool {
  every side: List<Port> {
    if is_closed(cables, side) { side.has(a) == side.has(b) }
  }
}

// The port is at the site, or cables lead to it from there.
pub spec fn is_reached(cables: [Cable], site: Str, port: Port) -> Bool {
  any start: Port { start.site == site and are_connected(cables, start, port) }
}

pub spec fn has_cable(cables: [Cable], port: Port) -> Bool {
  any cable in cables { touches(cable, port) }
}

// Two cables of this kind lead from the port to different places, so it's in two runs.
pub spec fn is_patched_twice(cables: [Cable], kind: Kind, port: Port) -> Bool {
  any a: Port {
    any b: Port {
      a != b and connects(cables, kind, port, a) and connects(cables, kind, port, b)
    }
  }
}

// One side of the port has no cable, so nothing passes through it.
pub spec fn is_end(cables: [Cable], port: Port) -> Bool {
  any kind: Kind {
    every far: Port { not connects(cables, kind, port, far) }
  }
}

// These are the only ports among `ports` that are ends.
pub spec fn ends_only_at(cables: [Cable], ports: [Port], first: Port, last: Port) -> Bool {
  every port in ports { port == first or port == last or not is_end(cables, port) }
}

// Cables lead from each of these ports to all the others, and to no other port.
pub spec fn is_circuit(cables: [Cable], ports: [Port]) -> Bool {
  ports.size > 0
    and (any cable in cables { ports.has(cable.from) })
    and is_closed(cables, ports)
    and every port in ports { are_connected(cables, ports[0], port) }
}

pub spec fn has_no_fork(cables: [Cable], ports: [Port]) -> Bool {
  every port in ports {
    every kind: Kind { not is_patched_twice(cables, kind, port) }
  }
}

// The cabling of these ports has no fork, and yet it doesn't have two ends.
pub spec fn is_loop(cables: [Cable], ports: [Port]) -> Bool {
  is_circuit(cables, ports) and has_no_fork(cables, ports) and every a in ports {
    every b in ports { a == b or not is_end(cables, a) or not is_end(cables, b) }
  }
}

// Cables join these ports one after another, from one end to a different one, and lead to no other
// port. None of the ports is patched twice.
pub spec fn is_whole_run(cables: [Cable], ports: [Port]) -> Bool {
  ports.size >= 2
    and ports[0] != ports[ports.size - 1]
    and is_end(cables, ports[0])
    and is_end(cables, ports[ports.size - 1])
    and ends_only_at(cables, ports, ports[0], ports[ports.size - 1])
    and is_closed(cables, ports)
    and (every i in 1..ports.size {
      any kind: Kind { connects(cables, kind, ports[i - 1], ports[i]) }
    })
    and has_no_fork(cables, ports)
}

pub spec fn has_no_repeats(ports: [Port]) -> Bool {
  every j in 0..ports.size {
    every i in 0..j { ports[i] != ports[j] }
  }
}

// The run's labels are for the two ends of a whole run of these cables.
pub spec fn is_labeled_end_to_end(cables: [Cable], run: Run) -> Bool {
  is_whole_run(cables, run.ports)
    and run.first.own == run.ports[0]
    and run.last.own == run.ports[run.ports.size - 1]
}

spec fn has_id(run: Run, id: [u8]) -> Bool { run.first.id == id or run.last.id == id }

pub spec fn has_unique_ids(runs: [Run]) -> Bool {
  every j, run in runs {
    run.first.id != run.last.id and every i in 0..j {
      not has_id(runs[i], run.first.id) and not has_id(runs[i], run.last.id)
    }
  }
}

pub spec fn reports_twice(problems: [Problem], port: Port, kind: Kind) -> Bool {
  any problem in problems {
    problem is :patched_twice(reported, side, _) and reported == port and side == kind
  }
}

// Every port that's patched twice is reported, if it's at the site or cables lead to it from there.
pub spec fn reports_every_fork(cables: [Cable], site: Str, problems: [Problem]) -> Bool {
  every port: Port {
    every kind: Kind {
      if is_reached(cables, site, port) and is_patched_twice(cables, kind, port) {
        reports_twice(problems, port, kind)
      }
    }
  }
}

pub spec fn reports_loop(problems: [Problem], port: Port) -> Bool {
  any problem in problems { problem is :looped(ports) and ports.has(port) }
}

pub spec fn reports_every_loop(cables: [Cable], site: Str, problems: [Problem]) -> Bool {
  every ports: List<Port> {
    if is_loop(cables, ports) and is_reached(cables, site, ports[0]) {
      reports_loop(problems, ports[0])
    }
  }
}

spec fn reports_no_rack(problems: [Problem], port: Port, line: Line) -> Bool {
  any problem in problems {
    problem is :missing_rack(named, at)
      and named.site == port.site
      and named.rack == port.rack
      and at == line
  }
}

// If the cable's line names a rack that isn't there, the line is reported.
pub spec fn reports_missing_racks(racks: [Rack], cable: Cable, problems: [Problem]) -> Bool {
  (has_rack(racks, cable.from) or reports_no_rack(problems, cable.from, cable.line))
    and (has_rack(racks, cable.to) or reports_no_rack(problems, cable.to, cable.line))
}

pub spec fn reports_every_missing_rack(racks: [Rack], site: Str, problems: [Problem]) -> Bool {
  every cable in cables_in(racks) {
    if is_reached(cables_in(racks), site, cable.from) {
      reports_missing_racks(racks, cable, problems)
    }
  }
}

// Both of the cable's ports are there, and the site of each one lists it.
pub spec fn is_confirmed(racks: [Rack], cable: Cable) -> Bool {
  has_port(racks, cable.from)
    and has_port(racks, cable.to)
    and is_listed_at(cables_in(racks), cable.from.site, cable)
    and is_listed_at(cables_in(racks), cable.to.site, cable)
}

pub spec fn has_confirmed_cables(racks: [Rack], ports: [Port]) -> Bool {
  every cable in cables_in(racks) {
    if ports.has(cable.from) { is_confirmed(racks, cable) }
  }
}

spec fn label_size(a: Port, b: Port) -> Int { address(a).size + 1 + address(b).size }

spec fn names(cables: [Cable], line: Line, port: Port) -> Bool {
  any cable in cables { cable.line == line and touches(cable, port) }
}

// What the problem says is so.
pub spec fn is_true(problem: Problem, racks: [Rack], width: Int) -> Bool {
  cables = cables_in(racks)
  match problem {
    :patched_twice(port, kind, _) => is_patched_twice(cables, kind, port)
    :looped(ports) => is_loop(cables, ports)
    :missing_rack(port, line) => names(cables, line, port) and not has_rack(racks, port)
    :missing_port(port, line) => names(cables, line, port) and lacks_port(racks, port)
    :unconfirmed(far, line) => any cable in cables {
      cable.line == line and touches(cable, far) and not is_listed_at(cables, far.site, cable)
    }
    :too_wide(first, last, needed) => first != last
      and is_end(cables, first)
      and is_end(cables, last)
      and are_connected(cables, first, last)
      and needed == label_size(first, last)
      and needed > width
    // An ordinary run plan never has these.
    :stock_too_small(_, _, _) | :same_in_capitals(_, _, _) => false
  }
}

// The problem names one of these ports.
pub spec fn is_among(problem: Problem, ports: [Port]) -> Bool {
  any port in ports { is_about(problem, port) }
}

pub spec fn is_about(problem: Problem, port: Port) -> Bool {
  match problem {
    :looped(ports) => ports.has(port)
    :patched_twice(named, _, _)
      | :missing_rack(named, _)
      | :missing_port(named, _)
      | :unconfirmed(named, _)
      | :too_wide(named, _, _) => named == port
    :stock_too_small(first, last, _) | :same_in_capitals(first, last, _) =>
      first == port or last == port
  }
}

pub spec fn is_on_a_run(runs: [Run], port: Port) -> Bool {
  any run in runs { run.ports.has(port) }
}

// A problem names this port, or one that it's connected to.
pub spec fn is_explained(cables: [Cable], problems: [Problem], port: Port) -> Bool {
  any problem in problems {
    any named: Port {
      is_about(problem, named) and are_connected(cables, port, named)
    }
  }
}

// Each patched port that the site's cables lead to is on a labeled run, or is listed as unlabeled.
// One that's listed is on no labeled run, and a problem says why.
pub spec fn passes_nothing_over(cables: [Cable], site: Str, plan: Plan) -> Bool {
  (every cable in cables {
    every port: Port {
      if cable.kind is :patch and touches(cable, port) and is_reached(cables, site, port) {
        is_on_a_run(plan.runs, port) or plan.unlabeled.has(port)
      }
    }
  })
    and every port in plan.unlabeled {
      not is_on_a_run(plan.runs, port) and is_explained(cables, plan.problems, port)
    }
}

// These ports are a whole run that has a patch cable, and nothing is wrong with it. A port that's
// there can only be lacking too if two racks have one name, which no folder allows.
pub spec fn is_good_run(racks: [Rack], width: Int, ports: [Port]) -> Bool {
  is_whole_run(cables_in(racks), ports)
    and (any cable in cables_in(racks) { cable.kind is :patch and ports.has(cable.from) })
    and has_confirmed_cables(racks, ports)
    and (every port in ports { not lacks_port(racks, port) })
    and label_size(ports[0], ports[ports.size - 1]) <= width
}

pub spec fn has_labels_for(runs: [Run], a: Port, b: Port) -> Bool {
  any run in runs {
    (run.first.own == a and run.last.own == b) or (run.first.own == b and run.last.own == a)
  }
}

pub spec fn labels_every_good_run(racks: [Rack], site: Str, width: Int, runs: [Run]) -> Bool {
  every ports: List<Port> {
    if is_good_run(racks, width, ports) and any port in ports { port.site == site } {
      has_labels_for(runs, ports[0], ports[ports.size - 1])
    }
  }
}

// A port that the site's cables lead to is listed as unlabeled if its rack isn't there. This covers
// one on a spare trunk too, which `passes_nothing_over` doesn't.
pub spec fn lists_ports_without_racks(racks: [Rack], site: Str, unlabeled: [Port]) -> Bool {
  every port: Port {
    if has_cable(cables_in(racks), port) and is_reached(cables_in(racks), site, port) {
      has_rack(racks, port) or unlabeled.has(port)
    }
  }
}
