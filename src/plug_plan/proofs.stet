// The terms and lemmas that only the proofs of planning plugs use.

part of plug_plan

// One of the cable's two plugs is in this port.
spec fn takes(plug: Plug, port: Port) -> Bool { plug.own == port or plug.other == port }

spec fn share_no_port(a: Plug, b: Plug) -> Bool { not takes(a, b.own) and not takes(a, b.other) }

// No port has a plug of two of these cables, or both plugs of one.
spec fn are_apart(plugs: [Plug]) -> Bool {
  every j, plug in plugs {
    plug.own != plug.other and every i in 0..j { share_no_port(plugs[i], plug) }
  }
}

// The plug's cable is the one that leads to the run's port number `i`.
spec fn is_step(plug: Plug, ports: [Port], i: Int) -> Bool {
  0 < i < ports.size
    and ((plug.own == ports[i - 1] and plug.other == ports[i])
      or (plug.own == ports[i] and plug.other == ports[i - 1]))
}

// A run comes to a port by one kind of cable, and leaves by the other.
proof fn kinds_take_turns(cables: [Cable], ports: [Port], i: Int) {
  require rules.is_whole_run(cables, ports), rules.has_no_repeats(ports), 0 < i < ports.size - 1
  claim rules.connects(cables, :patch, ports[i - 1], ports[i])
    != rules.connects(cables, :patch, ports[i], ports[i + 1])

  prove ports[i - 1] != ports[i + 1]
  prove not rules.is_patched_twice(cables, :patch, ports[i])
    and not rules.is_patched_twice(cables, :trunk, ports[i])
}

proof fn first_step_is_the_only_cable(cables: [Cable], ports: [Port]) {
  require rules.is_whole_run(cables, ports), rules.has_no_repeats(ports)
  claim every cable in cables {
    if cable.kind is :patch and rules.touches(cable, ports[0]) {
      rules.connects(cables, :patch, ports[0], ports[1])
    }
  }
}

// Each patch cable of a run is between two ports that are next to each other in its list.
proof fn cables_are_steps(cables: [Cable], ports: [Port]) {
  require rules.is_whole_run(cables, ports), rules.has_no_repeats(ports)
  claim every cable in cables {
    if cable.kind is :patch and ports.has(cable.from) {
      any i in 1..ports.size { rules.joins(cable, :patch, ports[i - 1], ports[i]) }
    }
  }

  prove every i in 0..ports.size {
    every far: Port {
      if rules.connects(cables, :patch, ports[i], far) {
        (i > 0 and far == ports[i - 1]) or (i < ports.size - 1 and far == ports[i + 1])
      }
    }
  } by {
    patch_leads_to_neighbor(cables, ports, i, far)
  }
}

proof fn patch_leads_to_neighbor(cables: [Cable], ports: [Port], i: Int, far: Port) {
  require rules.is_whole_run(cables, ports), rules.has_no_repeats(ports), 0 <= i < ports.size
  require rules.connects(cables, :patch, ports[i], far)
  claim (i > 0 and far == ports[i - 1]) or (i < ports.size - 1 and far == ports[i + 1])

  prove not rules.is_patched_twice(cables, :patch, ports[i])

  if 0 < i < ports.size - 1 { kinds_take_turns(cables, ports, i) }
}
