// The terms and lemmas that only the proofs of planning use.

part of plan

proof fn ids_differ(plan: Plan, racks: [Rack], width: Int) {
  require plan.is_sound(racks, width)
  claim rules.has_unique_ids(plan.runs)

  // No two labels are for one port, and no two ports have one identifier.
  port.ids_are_unique()
}

// Each thing that's in the plan belongs there.
spec fn Plan.is_sound(self, racks: [Rack], width: Int) -> Bool {
  cables = rules.cables_in(racks)
  (every run in @runs {
    rules.ends_agree(run)
      and rules.fits(run, width)
      and rules.is_labeled_end_to_end(cables, run)
      and rules.has_confirmed_cables(racks, run.ports)
  })
    and (every problem in @problems { rules.is_true(problem, racks, width) })
    and (every port in @unlabeled {
      not rules.is_on_a_run(@runs, port) and rules.is_explained(cables, @problems, port)
    })
    and every j, run in @runs {
      every i in 0..j {
        every port in @runs[i].ports { not run.ports.has(port) }
      }
    }
}

spec fn Plan.lists(self, port: Port) -> Bool {
  rules.is_on_a_run(@runs, port) or @unlabeled.has(port)
}

// The plan has all that it has to say of the circuit.
spec fn Plan.accounts_for(self, circuit: Circuit, racks: [Rack]) -> Bool {
  mistakes.are_all_reported(@problems, circuit, racks) and every cable in circuit.cables {
    if cable.kind is :patch or not rules.is_confirmed(racks, cable) {
      every port in circuit.ports { @lists(port) }
    }
  }
}

// Nothing has been lost, and only these ports have been added.
spec fn Plan.extends(self, before: Plan, ports: [Port]) -> Bool {
  (every problem in before.problems { @problems.has(problem) }) and every port: Port {
    if before.lists(port) { @lists(port) } else { ports.has(port) or not @lists(port) }
  }
}

proof fn nothing_is_left_out(
  plan: Plan,
  circuits: [Circuit],
  racks: [Rack],
  site: Str,
  width: Int,
) {
  spec cables = rules.cables_in(racks)

  require plan.is_sound(racks, width), circuit.cover(circuits, cables, site)
  require every each in circuits { each.is_true_of(cables) and plan.accounts_for(each, racks) }

  claim rules.reports_every_fork(cables, site, plan.problems)
  claim rules.reports_every_loop(cables, site, plan.problems)
  claim rules.reports_every_missing_rack(racks, site, plan.problems)
  claim rules.passes_nothing_over(cables, site, plan)
  claim rules.lists_ports_without_racks(racks, site, plan.unlabeled)

  prove every cable in cables {
    every port: Port {
      if rules.touches(cable, port)
          and rules.is_reached(cables, site, port)
          and not rules.has_rack(racks, port) {
        plan.unlabeled.has(port)
      }
    }
  } by {
    prove rules.has_cable(cables, port) and not rules.is_confirmed(racks, cable)
    prove any each in circuits { each.ports.has(port) and each.cables.has(cable) }
  }

  prove every each in circuits {
    every port in each.ports {
      every kind: Kind {
        if rules.is_patched_twice(cables, kind, port) { each.shape.has_fork(port, kind) }
      }
    }
  }

  prove every ports: List<Port> {
    if rules.is_loop(cables, ports) and rules.is_reached(cables, site, ports[0]) {
      rules.reports_loop(plan.problems, ports[0])
    }
  } by {
    circuit_port_has_cable(cables, ports, ports[0])
    if circuits.first_where(each => each.ports.has(ports[0])) is some(each) {
      prove each.is_true_of(cables) and plan.accounts_for(each, racks)
      prove rules.are_connected(cables, each.ports[0], ports[0])
      is_traced_as_loop(cables, ports, each)
      prove plan.problems.has(:looped(each.ports))
    }
  }

  prove every cable in cables {
    if rules.is_reached(cables, site, cable.from) {
      rules.reports_missing_racks(racks, cable, plan.problems)
    }
  } by {
    prove any each in circuits { each.cables.has(cable) }
  }

  prove every cable in cables {
    every port: Port {
      if cable.kind is :patch
          and rules.touches(cable, port)
          and rules.is_reached(cables, site, port) {
        plan.lists(port)
      }
    }
  } by {
    prove any each in circuits { each.ports.has(port) and each.cables.has(cable) }
  }
}

proof fn refusal_is_sound(
  before: Plan,
  after: Plan,
  circuit: Circuit,
  problems: [Problem],
  racks: [Rack],
  width: Int,
) {
  require before.is_sound(racks, width), rules.is_circuit(rules.cables_in(racks), circuit.ports)
  require every port in circuit.ports { not before.lists(port) }
  require problems.size > 0, rules.is_among(problems[0], circuit.ports)
  require every problem in problems { rules.is_true(problem, racks, width) }
  require after.runs == before.runs, after.problems == before.problems + problems
  require after.unlabeled == before.unlabeled + circuit.ports
  claim after.is_sound(racks, width) and after.extends(before, circuit.ports)
  claim every port in circuit.ports { after.lists(port) }
  claim every problem in problems { after.problems.has(problem) }
}

proof fn run_is_sound(
  before: Plan,
  after: Plan,
  circuit: Circuit,
  run: Run,
  racks: [Rack],
  width: Int,
) {
  require before.is_sound(racks, width), circuit.is_true_of(rules.cables_in(racks))
  require every port in circuit.ports { not before.lists(port) }
  require circuit.shape == :straight(run.ports), rules.ends_agree(run), rules.fits(run, width)
  require rules.is_labeled_end_to_end(rules.cables_in(racks), run)
  require rules.has_confirmed_cables(racks, circuit.ports), after.runs == before.runs + [run]
  require after.problems == before.problems, after.unlabeled == before.unlabeled
  claim after.is_sound(racks, width) and after.extends(before, circuit.ports)
  claim every port in circuit.ports { after.lists(port) }

  prove every port: Port {
    rules.is_on_a_run(after.runs, port)
      == (rules.is_on_a_run(before.runs, port) or circuit.ports.has(port))
  }
}

proof fn circuit_port_has_cable(cables: [Cable], ports: [Port], port: Port) {
  require rules.is_circuit(cables, ports), ports.has(port)
  claim rules.has_cable(cables, port)

  spec alone: List<Port> = [port]
  prove rules.has_cable(cables, port) or rules.is_closed(cables, alone)
}

proof fn is_traced_as_loop(cables: [Cable], ports: [Port], circuit: Circuit) {
  require rules.is_loop(cables, ports), circuit.is_true_of(cables)
  require every port in circuit.ports { ports.has(port) }
  claim circuit.shape is :looped

  if circuit.shape is :forked(forks) { prove circuit.shape.has_fork(forks[0].port, forks[0].kind) }
  if circuit.shape is :straight(path) { prove path.has(path[0]) and path.has(path[path.size - 1]) }
}
