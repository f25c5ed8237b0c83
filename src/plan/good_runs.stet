// Proves that a good run gets its labels. Its patched port is either labeled or has a problem,
// every problem is real, and a good run has none.

part of plan

proof fn good_runs_are_labeled(plan: Plan, racks: [Rack], site: Str, width: Int) {
  spec cables = rules.cables_in(racks)

  require plan.is_sound(racks, width), rules.passes_nothing_over(cables, site, plan)

  claim rules.labels_every_good_run(racks, site, width, plan.runs)

  prove every ports: List<Port> {
    if rules.is_good_run(racks, width, ports) and any port in ports { port.site == site } {
      rules.has_labels_for(plan.runs, ports[0], ports[ports.size - 1])
    }
  } by {
    run_is_connected(cables, ports)
    good_run_is_labeled(plan, racks, site, width, ports)
  }
}

// The ports that are connected to any one of these are just these.
spec fn is_one_piece(cables: [Cable], ports: [Port]) -> Bool {
  every a in ports {
    every b: Port { rules.are_connected(cables, a, b) == ports.has(b) }
  }
}

proof fn good_run_is_labeled(plan: Plan, racks: [Rack], site: Str, width: Int, ports: [Port]) {
  spec cables = rules.cables_in(racks)

  require plan.is_sound(racks, width), rules.passes_nothing_over(cables, site, plan)
  require rules.is_good_run(racks, width, ports), is_one_piece(cables, ports)
  require any port in ports { port.site == site }

  claim rules.has_labels_for(plan.runs, ports[0], ports[ports.size - 1])

  prove every problem in plan.problems { not rules.is_among(problem, ports) } by {
    good_run_has_no_problem(racks, width, ports, problem)
  }

  prove every port in ports { not rules.is_explained(cables, plan.problems, port) }
  prove every port in ports {
    rules.is_reached(cables, site, port) and not plan.unlabeled.has(port)
  }

  prove any port in ports { rules.is_on_a_run(plan.runs, port) }
  prove every run in plan.runs {
    every port in ports {
      if run.ports.has(port) {
        rules.has_labels_for(plan.runs, ports[0], ports[ports.size - 1])
      }
    }
  } by {
    runs_have_same_ends(cables, ports, run.ports, port)
  }
}

proof fn runs_have_same_ends(cables: [Cable], ports: [Port], other: [Port], shared: Port) {
  require rules.is_whole_run(cables, ports), is_one_piece(cables, ports)
  require rules.is_whole_run(cables, other), ports.has(shared), other.has(shared)

  spec ends = (other[0], other[other.size - 1])
  claim ends == (ports[0], ports[ports.size - 1]) or ends == (ports[ports.size - 1], ports[0])

  run_is_connected(cables, other)
  prove ports.has(ends.0) and ports.has(ends.1)
}

proof fn good_run_has_no_problem(racks: [Rack], width: Int, ports: [Port], problem: Problem) {
  spec cables = rules.cables_in(racks)

  require rules.is_good_run(racks, width, ports), is_one_piece(cables, ports)
  require rules.is_true(problem, racks, width)

  claim not rules.is_among(problem, ports)

  prove ports.has(ports[0]) and ports.has(ports[ports.size - 1])
  prove every cable in cables {
    if ports.has(cable.from) or ports.has(cable.to) { rules.is_confirmed(racks, cable) }
  }

  if problem is :looped(around) {
    prove every port in ports {
      if around.has(port) { around.has(ports[0]) and around.has(ports[ports.size - 1]) }
    }
  }
}

proof fn run_is_connected(cables: [Cable], ports: [Port]) {
  require rules.is_whole_run(cables, ports)
  claim every a in ports {
    every b in ports { rules.are_connected(cables, a, b) }
  }

  prove every i in 0..ports.size { rules.are_connected(cables, ports[0], ports[i]) } by {
    start_is_connected(cables, ports, i)
  }
}

proof fn start_is_connected(cables: [Cable], ports: [Port], i: Int) {
  require rules.is_whole_run(cables, ports), 0 <= i < ports.size
  claim rules.are_connected(cables, ports[0], ports[i])

  if i > 0 { start_is_connected(cables, ports, i - 1) }
}
