// Decides which of a site's runs get labels.

import ./circuit { Circuit }
import ./label { Label, Width }
import ./port { Port }
import ./problem { Inventory, Problem }
import ./rack { Rack }
import ./rules

// A run of cables, with a label for each of its two ends.
pub data Run {
  first: Label,
  last: Label,
  // Every port on the run, from the first label's to the last's.
  ports: List<Port>,
}

// The labels to print for a site, and what has to be mended before the rest can be printed.
pub data Plan {
  runs: List<Run> = [],
  problems: List<Problem> = [],
  // The ports that are connected to one of the problems.
  unlabeled: List<Port> = [],
}

pub fn Plan.new(racks: [Rack], site: Str, width: Width) -> Plan {
  claim every run in result.runs { rules.ends_agree(run) and rules.fits(run, width) }

  inventory = Inventory(racks)
  var plan = Plan {}
  for each in circuit.trace(racks.flat_map(rack => rack.cables), site) {
    plan.add(each, inventory, width)
  }

  plan
}

fn Plan.add(edit self, circuit: Circuit, inventory: Inventory, width: Width) {
  problems = problem.find(circuit, inventory)
  if not problems.is_empty() { return @refuse(circuit, problems) }

  // Fixed cabling that nothing is patched into is spare, and has no cable to put a label on.
  if not circuit.cables.any(cable => cable.kind is :patch) { return }

  :straight(ports) = circuit.shape else panic("any other shape is a problem")
  (first, last) = (ports[0], ports[ports.size - 1])
  run = Run { first: Label(first, last), last: Label(last, first), ports }
  needed = max(run.first.text.size, run.last.text.size)
  if needed > width { return @refuse(circuit, [:too_wide(first, last, needed)]) }
  @runs.push(run)
}

fn Plan.refuse(edit self, circuit: Circuit, problems: [Problem]) {
  @problems.extend(problems)
  @unlabeled.extend(circuit.ports)
}
