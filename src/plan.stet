// Decides which of a site's runs get labels.

part plan/proofs, plan/good_runs

import ./circuit { Circuit }
import ./inventory { Inventory }
import ./label { Label, Width }
import ./mistakes
import ./port { Port }
import ./problem { Problem }
import ./rack { Cable, Kind, Rack }
import ./rules

// A run of cables, with a label for each of its two ends.
pub data Run {
  first: Label,
  last: Label,
  // Every port on the run, from the first label's to the last's.
  ports: List<Port>,
}

// The labels to print for a site, and what has to be mended before the rest can be printed.
pub data Plan {
  runs: List<Run> = [],
  problems: List<Problem> = [],
  // The ports that are connected to one of the problems.
  unlabeled: List<Port> = [],
}

pub fn Plan.new(racks: [Rack], site: Str, width: Width) -> Plan {
  claim terminates
  claim every run in result.runs { rules.ends_agree(run) and rules.fits(run, width) }
  claim rules.has_unique_ids(result.runs)
  claim rules.is_plan_for(result, racks, site, width)

  inventory = Inventory(racks)
  var plan = Plan {}
  circuits = circuit.trace(racks.flat_map(rack => rack.cables), site)
  for done, each in circuits {
    invariant plan.is_sound(racks, width)

    // The plan says all that it has to of the circuits so far, and nothing of the rest.
    invariant every i in 0..done { plan.accounts_for(circuits[i], racks) }
    invariant every i in done..circuits.size {
      every port in circuits[i].ports { not plan.lists(port) }
    }

    plan.add(each, inventory, width)
  }

  proof ids_differ(plan, racks, width)
  proof nothing_is_left_out(plan, circuits, racks, site, width)
  proof good_runs_are_labeled(plan, racks, site, width)
  plan
}

fn Plan.add(edit self, circuit: Circuit, inventory: Inventory, width: Width) {
  proved require circuit.is_true_of(rules.cables_in(inventory.racks))
  proved require @is_sound(inventory.racks, width)
    and every port in circuit.ports { not @lists(port) }
  claim @is_sound(inventory.racks, width)
  claim @accounts_for(circuit, inventory.racks)
  claim @extends(old self, circuit.ports)

  problems = mistakes.find(circuit, inventory)
  if not problems.is_empty() {
    @refuse(circuit, problems)
    proof refusal_is_sound(old self, self, circuit, problems, inventory.racks, width)
    return
  }

  // Fixed cabling that nothing is patched into is spare, and has no cable to put a label on.
  if not circuit.cables.any(cable => cable.kind is :patch) { return }

  :straight(ports) = circuit.shape else panic("any other shape is a problem")
  (first, last) = (ports[0], ports[ports.size - 1])
  run = Run { first: Label(first, last), last: Label(last, first), ports }
  needed = max(run.first.text.size, run.last.text.size)
  prove circuit.ports.has(first) and circuit.ports.has(last)
  if needed > width {
    too_wide: List<Problem> = [:too_wide(first, last, needed)]
    @refuse(circuit, too_wide)
    proof refusal_is_sound(old self, self, circuit, too_wide, inventory.racks, width)
    return
  }

  @runs.push(run)
  proof run_is_sound(old self, self, circuit, @runs[@runs.size - 1], inventory.racks, width)
}

fn Plan.refuse(edit self, circuit: Circuit, problems: [Problem]) {
  claim @runs == old @runs
  claim @problems == old @problems + problems and @unlabeled == old @unlabeled + circuit.ports

  @problems.extend(problems)
  @unlabeled.extend(circuit.ports)
}
