// The terms and lemmas that only the proofs of planning plugs use.

part of plug_plan

// One of the cable's two plugs is in this port.
spec fn takes(plug: Plug, port: Port) -> Bool { plug.own == port or plug.other == port }

spec fn share_no_port(a: Plug, b: Plug) -> Bool { not takes(a, b.own) and not takes(a, b.other) }

// No port has a plug of two of these cables, or both plugs of one.
spec fn are_apart(plugs: [Plug]) -> Bool {
  every j, plug in plugs {
    plug.own != plug.other and every i in 0..j { share_no_port(plugs[i], plug) }
  }
}

// The plug's cable is the one that leads to the run's port number `i`.
spec fn is_step(plug: Plug, ports: [Port], i: Int) -> Bool {
  0 < i < ports.size
    and ((plug.own == ports[i - 1] and plug.other == ports[i])
      or (plug.own == ports[i] and plug.other == ports[i - 1]))
}

// A run comes to a port by one kind of cable, and leaves by the other.
proof fn kinds_take_turns(cables: [Cable], ports: [Port], i: Int) {
  require rules.is_whole_run(cables, ports), rules.has_no_repeats(ports), 0 < i < ports.size - 1
  claim rules.connects(cables, :patch, ports[i - 1], ports[i])
    != rules.connects(cables, :patch, ports[i], ports[i + 1])

  prove ports[i - 1] != ports[i + 1]
  prove not rules.is_patched_twice(cables, :patch, ports[i])
    and not rules.is_patched_twice(cables, :trunk, ports[i])
}

proof fn first_step_is_the_only_cable(cables: [Cable], ports: [Port]) {
  require rules.is_whole_run(cables, ports), rules.has_no_repeats(ports)
  claim every cable in cables {
    if cable.kind is :patch and rules.touches(cable, ports[0]) {
      rules.connects(cables, :patch, ports[0], ports[1])
    }
  }
}

// Each patch cable of a run is between two ports that are next to each other in its list.
proof fn cables_are_steps(cables: [Cable], ports: [Port]) {
  require rules.is_whole_run(cables, ports), rules.has_no_repeats(ports)
  claim every cable in cables {
    if cable.kind is :patch and ports.has(cable.from) {
      any i in 1..ports.size { rules.joins(cable, :patch, ports[i - 1], ports[i]) }
    }
  }

  prove every i in 0..ports.size {
    every far: Port {
      if rules.connects(cables, :patch, ports[i], far) {
        (i > 0 and far == ports[i - 1]) or (i < ports.size - 1 and far == ports[i + 1])
      }
    }
  } by {
    patch_leads_to_neighbor(cables, ports, i, far)
  }
}

proof fn patch_leads_to_neighbor(cables: [Cable], ports: [Port], i: Int, far: Port) {
  require rules.is_whole_run(cables, ports), rules.has_no_repeats(ports), 0 <= i < ports.size
  require rules.connects(cables, :patch, ports[i], far)
  claim (i > 0 and far == ports[i - 1]) or (i < ports.size - 1 and far == ports[i + 1])

  prove not rules.is_patched_twice(cables, :patch, ports[i])

  if 0 < i < ports.size - 1 { kinds_take_turns(cables, ports, i) }
}

spec fn is_wanted(plug: Plug, racks: [Rack], scope: Scope) -> Bool {
  plug_rules.is_real(racks, plug) and plug_rules.is_asked_for(scope, plug.own, plug.other)
}

// Each thing that's in the survey belongs there.
spec fn Survey.is_sound(self, racks: [Rack], scope: Scope) -> Bool {
  are_apart(@plugs)
    and (every plug in @plugs {
      is_wanted(plug, racks, scope)
        and not @unlabeled.has(plug.own)
        and not @unlabeled.has(plug.other)
    })
    and (every problem in @problems {
      problem is not :stock_too_small(_, _, _) and plug_rules.is_mistake(problem, racks)
    })
    and every port in @unlabeled {
      plug_rules.is_explained(rules.cables_in(racks), @problems, port)
    }
}

spec fn Survey.is_complete(self, racks: [Rack], scope: Scope) -> Bool {
  plug_rules.reports_every_fork(rules.cables_in(racks), scope, @problems)
    and every cable in rules.cables_in(racks) { @deals_with(cable, scope) }
}

spec fn Survey.lists(self, port: Port) -> Bool {
  @unlabeled.has(port) or any plug in @plugs { takes(plug, port) }
}

spec fn Survey.deals_with(self, cable: Cable, scope: Scope) -> Bool {
  cable.kind is not :patch
    or not plug_rules.is_asked_for(scope, cable.from, cable.to)
    or (@unlabeled.has(cable.from) and @unlabeled.has(cable.to))
    or any plug in @plugs { plug_rules.is_plug_of(plug, cable) }
}

// The survey has all that it has to say of the circuit.
spec fn Survey.accounts_for(self, circuit: Circuit, scope: Scope) -> Bool {
  (every cable in circuit.cables { @deals_with(cable, scope) }) and every port: Port {
    every kind: Kind {
      if circuit.shape.has_fork(port, kind)
          and any start in circuit.ports { plug_rules.is_picked(scope, start) } {
        rules.reports_twice(@problems, port, kind)
      }
    }
  }
}

// Nothing has been lost, and only these ports have been added.
spec fn Survey.extends(self, before: Survey, ports: [Port]) -> Bool {
  (every plug in before.plugs { @plugs.has(plug) })
    and (every problem in before.problems { @problems.has(problem) })
    and (every port in before.unlabeled { @unlabeled.has(port) })
    and every port: Port {
      if @lists(port) { before.lists(port) or ports.has(port) }
    }
}

proof fn nothing_is_left_out(survey: Survey, circuits: [Circuit], racks: [Rack], scope: Scope) {
  spec cables = rules.cables_in(racks)

  require circuit.cover(circuits, cables, scope.site)
  require every each in circuits { each.is_true_of(cables) and survey.accounts_for(each, scope) }

  claim survey.is_complete(racks, scope)

  prove every cable in cables {
    if plug_rules.is_asked_for(scope, cable.from, cable.to) { survey.deals_with(cable, scope) }
  } by {
    prove any each in circuits { each.cables.has(cable) }
  }
}

// Each thing that's in the plan belongs there.
spec fn PlugPlan.is_sound(self, racks: [Rack], scope: Scope, stock: Stock) -> Bool {
  (every pair in @pairs {
    plug_rules.plugs_agree(pair, stock.width)
      and plug_rules.both_fit(pair, stock)
      and is_wanted(pair.first.plug, racks, scope)
  })
    and pairs_are_apart(@pairs)
    and (every problem in @problems { plug_rules.is_true(problem, racks, stock) })
    and every port in @unlabeled {
      not plug_rules.has_label(@pairs, port)
        and plug_rules.is_explained(rules.cables_in(racks), @problems, port)
    }
}

spec fn pairs_are_apart(pairs: [PlugPair]) -> Bool {
  every j, pair in pairs {
    pair.first.plug.own != pair.first.plug.other
      and every i in 0..j { share_no_port(pairs[i].first.plug, pair.first.plug) }
  }
}

spec fn PlugPlan.lists(self, port: Port) -> Bool {
  plug_rules.has_label(@pairs, port) or @unlabeled.has(port)
}

spec fn PlugPlan.deals_with(self, a: Port, b: Port) -> Bool {
  plug_rules.has_pair_for(@pairs, a, b) or (@unlabeled.has(a) and @unlabeled.has(b))
}

// Nothing has been lost, and only the two ports of the plug's cable have been added.
spec fn PlugPlan.extends(self, before: PlugPlan, plug: Plug) -> Bool {
  (every pair in before.pairs { @pairs.has(pair) })
    and (every problem in before.problems { @problems.has(problem) })
    and (every port in before.unlabeled { @unlabeled.has(port) })
    and every port: Port {
      if @lists(port) { before.lists(port) or takes(plug, port) }
    }
}

proof fn ids_differ(pairs: [PlugPair], stock: Stock) {
  require pairs_are_apart(pairs), every pair in pairs { plug_rules.plugs_agree(pair, stock.width) }
  claim plug_rules.has_unique_ids(pairs)

  // No two labels are for one port, and no two ports have one identifier.
  port.ids_are_unique()
}
