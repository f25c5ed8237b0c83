// Decides which of a site's runs get labels.

import ./circuit { Circuit }
import ./label { Label, Width }
import ./port { Port }
import ./problem { Inventory, Problem }
import ./rack { Kind, Rack }
import ./rules

// A run of cables, with a label for each of its two ends.
pub data Run {
  first: Label,
  last: Label,
  // Every port on the run, from the first label's to the last's.
  ports: List<Port>,
}

// The labels to print for a site, and what has to be mended before the rest can be printed.
pub data Plan {
  runs: List<Run> = [],
  problems: List<Problem> = [],
  // The ports that are connected to one of the problems.
  unlabeled: List<Port> = [],
}

pub fn Plan.new(racks: [Rack], site: Str, width: Width) -> Plan {
  claim every run in result.runs { rules.ends_agree(run) and rules.fits(run, width) }
  claim rules.has_unique_ids(result.runs)

  // **End to end.** No port on a labeled run is patched twice, and its labels are for its real
  // ends.
  spec listed = rules.cables_in(racks)
  claim every run in result.runs { rules.is_labeled_end_to_end(listed, run) }

  // **Reported.**
  claim rules.reports_every_fork(listed, site, result.problems)

  // **No false reports.**
  claim every problem in result.problems { rules.is_true(problem, racks, width) }

  inventory = Inventory(racks)
  var plan = Plan {}
  circuits = circuit.trace(racks.flat_map(rack => rack.cables), site)
  for done, each in circuits {
    invariant every problem in plan.problems { rules.is_true(problem, racks, width) }

    // Each run is a different circuit's, and circuits share no port.
    invariant every run in plan.runs {
      any i in 0..done { circuits[i].shape == :straight(run.ports) }
    }

    invariant every j, run in plan.runs {
      every i in 0..j {
        every port in plan.runs[i].ports { not run.ports.has(port) }
      }
    }

    invariant every i in 0..done {
      every port: Port {
        every kind: Kind {
          if circuits[i].shape.has_fork(port, kind) {
            rules.reports_twice(plan.problems, port, kind)
          }
        }
      }
    }

    prove every run in plan.runs {
      every port in run.ports { not each.ports.has(port) }
    }

    plan.add(each, inventory, width)
  }

  prove every j, run in plan.runs {
    every i in 0..j {
      every port in plan.runs[i].ports { not run.ports.has(port) }
    }
  }

  proof ids_differ(plan.runs)
  prove every port: Port {
    every kind: Kind {
      if rules.is_patched_twice(listed, kind, port) { rules.has_cable(listed, port) }
    }
  }

  plan
}

spec fn is_labeled(run: Run) -> Bool {
  rules.ends_agree(run)
    and run.ports.size > 0
    and run.first.own == run.ports[0]
    and run.last.own == run.ports[run.ports.size - 1]
}

proof fn ids_differ(runs: [Run]) {
  require every run in runs { is_labeled(run) and run.first.own != run.last.own }
  require every j, run in runs {
    every i in 0..j {
      every port in runs[i].ports { not run.ports.has(port) }
    }
  }

  claim rules.has_unique_ids(runs)
  prove every a: Port {
    every b: Port {
      if rules.address(a) == rules.address(b) { a == b }
    }
  }
}

fn Plan.add(edit self, circuit: Circuit, inventory: Inventory, width: Width) {
  proved require circuit.is_true_of(rules.cables_in(inventory.racks))
  claim every problem in @problems {
    (old @problems).has(problem) or rules.is_true(problem, inventory.racks, width)
  }

  claim @runs == old @runs
    or (@runs.last() is some(run)
      and @runs == old @runs + [run]
      and is_labeled(run)
      and rules.fits(run, width)
      and circuit.shape == :straight(run.ports))
  claim every port: Port {
    every kind: Kind {
      if circuit.shape.has_fork(port, kind) or rules.reports_twice(old @problems, port, kind) {
        rules.reports_twice(@problems, port, kind)
      }
    }
  }

  problems = problem.find(circuit, inventory)
  if not problems.is_empty() { return @refuse(circuit, problems) }

  // Fixed cabling that nothing is patched into is spare, and has no cable to put a label on.
  if not circuit.cables.any(cable => cable.kind is :patch) { return }

  :straight(ports) = circuit.shape else panic("any other shape is a problem")
  (first, last) = (ports[0], ports[ports.size - 1])
  run = Run { first: Label(first, last), last: Label(last, first), ports }
  needed = max(run.first.text.size, run.last.text.size)
  if needed > width { return @refuse(circuit, [:too_wide(first, last, needed)]) }
  @runs.push(run)
}

fn Plan.refuse(edit self, circuit: Circuit, problems: [Problem]) {
  @problems.extend(problems)
  @unlabeled.extend(circuit.ports)
}
