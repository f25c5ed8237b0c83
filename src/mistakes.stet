// Finds the mistakes in a circuit, which cost it its labels whatever the label stock.

part mistakes/proofs

import ./circuit { Circuit }
import ./inventory { Inventory, Missing }
import ./port { Port }
import ./problem { Problem }
import ./rack { Cable, Kind, Line, Rack }
import ./rules

pub fn find(circuit: Circuit, inventory: Inventory) -> List<Problem> {
  proved require circuit.is_true_of(rules.cables_in(inventory.racks))
  claim are_true(result, circuit, inventory.racks)
  claim are_all_reported(result, circuit, inventory.racks)
  claim if result.is_empty() {
    circuit.shape is :straight(_) and rules.has_confirmed_cables(inventory.racks, circuit.ports)
  }

  prove are_true(shape_problems(circuit), circuit, inventory.racks)
  shape_problems(circuit) + bad_references(circuit, inventory) + unconfirmed(circuit, inventory)
}

// The circuit's forks, its loop and its missing racks are among the problems.
pub spec fn are_all_reported(problems: [Problem], circuit: Circuit, racks: [Rack]) -> Bool {
  (every port: Port {
    every kind: Kind {
      if circuit.shape.has_fork(port, kind) { rules.reports_twice(problems, port, kind) }
    }
  })
    and (circuit.shape is not :looped or problems.has(:looped(circuit.ports)))
    and every cable in circuit.cables { rules.reports_missing_racks(racks, cable, problems) }
}

// Each is a real problem of the circuit's, whatever the label stock.
spec fn are_true(problems: [Problem], circuit: Circuit, racks: [Rack]) -> Bool {
  every problem in problems {
    rules.is_among(problem, circuit.ports)
      and every width: Int { rules.is_true(problem, racks, width) }
  }
}

fn shape_problems(circuit: Circuit) -> List<Problem> {
  match circuit.shape {
    :straight(_) => []
    :looped => [:looped(circuit.ports)]
    :forked(forks) => forks.map(fork => Problem.patched_twice(fork.port, fork.kind, fork.lines))
  }
}

fn bad_references(circuit: Circuit, inventory: Inventory) -> List<Problem> {
  proved require circuit.is_true_of(rules.cables_in(inventory.racks))
  claim are_true(result, circuit, inventory.racks)
  claim every cable in circuit.cables {
    rules.reports_missing_racks(inventory.racks, cable, result)
  }

  claim if result.is_empty() {
    every cable in circuit.cables { has_both_ports(inventory, cable) }
  }

  var problems = List<Problem>()
  for done, cable in circuit.cables {
    invariant are_true(problems, circuit, inventory.racks)
    invariant every each in circuit.cables[..done] {
      rules.reports_missing_racks(inventory.racks, each, problems)
    }

    at_from = inventory.missing(cable.from)
    if at_from is some(missing) { problems.push(report(missing, cable.from, cable.line)) }

    // Both ends of a line can name the same missing thing, which is then reported once.
    if inventory.missing(cable.to) is some(missing) and missing != at_from {
      problems.push(report(missing, cable.to, cable.line))
    }
  }

  problems
}

fn report(missing: Missing, port: Port, line: Line) -> Problem {
  match missing {
    :rack(_, _) => :missing_rack(port, line)
    :port(_) => :missing_port(port, line)
  }
}

// Both sites have to list a cable between them. Otherwise one of them would plan without it, and
// the two could print different labels for one port.
fn unconfirmed(circuit: Circuit, inventory: Inventory) -> List<Problem> {
  proved require circuit.is_true_of(rules.cables_in(inventory.racks))
  claim are_true(result, circuit, inventory.racks)
  claim if result.is_empty()
      and every cable in circuit.cables { has_both_ports(inventory, cable) } {
    every cable in circuit.cables { is_listed_at_both(rules.cables_in(inventory.racks), cable) }
  }

  var problems = List<Problem>()
  suspects = one_sided(circuit.cables)
  for done, cable in suspects {
    invariant are_true(problems, circuit, inventory.racks)
    invariant if problems.is_empty() and done > 0 { not inventory.has(suspects[0].to) }

    // A port that isn't there has been reported as a bad reference.
    if inventory.missing(cable.to) is not none { continue }
    proof is_listed_in_its_circuit(circuit, rules.cables_in(inventory.racks), cable.to.site, cable)
    problems.push(:unconfirmed(cable.to, cable.line))
  }

  problems
}

// Returns the cables that lead to a site which doesn't list them, turned outward.
fn one_sided(cables: [Cable]) -> List<Cable> {
  claim every cable in result {
    (cables.has(cable) or cables.has(Cable { ..cable, from: cable.to, to: cable.from }))
      and not rules.is_listed_at(cables, cable.to.site, cable)
  }

  claim if result.is_empty() {
    every cable in cables { is_listed_at_both(cables, cable) }
  }

  crossings = cables.filter(cable => cable.from.site != cable.to.site).map(outward)
  prove every cable in cables {
    cable.from.site == cable.to.site or crossings.has(outward(cable))
  }

  prove every cable in crossings {
    cable.from.site == cable.line.site
      and cable.from.site != cable.to.site
      and (cables.has(cable) or cables.has(Cable { ..cable, from: cable.to, to: cable.from }))
  }

  listed = Set.of(crossings.map(cable => (cable.kind, cable.from, cable.to)))
  prove every cable in crossings { listed.has((cable.kind, cable.from, cable.to)) }
  prove every cable in crossings {
    if listed.has((cable.kind, cable.to, cable.from)) {
      rules.is_listed_at(cables, cable.to.site, cable)
    }
  }

  crossings.filter(cable => not listed.has((cable.kind, cable.to, cable.from)))
}

// Turns a cable so that it starts at the site that lists it.
fn outward(cable: Cable) -> Cable {
  if cable.from.site == cable.line.site { return cable }
  Cable { ..cable, from: cable.to, to: cable.from }
}
