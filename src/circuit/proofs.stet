// The terms and lemmas that only the proofs of tracing use.

part of circuit

// The ports are just those that have these ids.
spec fn Wiring.are_ports_of(self, ports: [Port], ids: [Id<Port>]) -> Bool {
  every port: Port {
    ports.has(port) == (@ports.find(port) is some(id) and ids.has(id))
  }
}

spec fn is_mutual(links: Links) -> Bool {
  every a: Id<Port> {
    every b: Id<Port> { links.has(a, b) == links.has(b, a) }
  }
}

spec fn is_named_by_value(ports: NamedIdMap<Port, Port>) -> Bool {
  (every id: Id<Port> {
    if ports.has(id) { ports.find(ports.at(id)) == id }
  })
    and every port: Port {
      if ports.find(port) is some(id) { ports.has(id) and ports.at(id) == port }
    }
}

spec fn Wiring.has_link(self, kind: Kind, a: Id<Port>, b: Id<Port>) -> Bool {
  if kind is :patch { @patches.has(a, b) } else { @trunks.has(a, b) }
}

spec fn Wiring.connects(self, kind: Kind, a: Port, b: Port) -> Bool {
  @ports.find(a) is some(from) and @ports.find(b) is some(to) and @has_link(kind, from, to)
}

// The wiring has these cables, and no others.
spec fn Wiring.mirrors(self, cables: [Cable]) -> Bool {
  every kind: Kind {
    every a: Port {
      every b: Port { @connects(kind, a, b) == rules.connects(cables, kind, a, b) }
    }
  }
}

// Each port that's in a group has all of its neighbors in the same one.
spec fn Wiring.is_grouped_by(self, grouping: Grouping) -> Bool {
  grouping.members.joins(grouping.groups, @ports.by_id) and every a: Id<Port> {
    every b: Id<Port> {
      if @are_linked(a, b) { grouping.members.owner_of(a) == grouping.members.owner_of(b) }
    }
  }
}

// Cables lead from each port that's in a group to all the others in it.
spec fn Wiring.has_connected_groups(self, members: Groups<Group, Port>) -> Bool {
  every a: Id<Port> {
    every b: Id<Port> {
      if members.owner_of(a) is not none and members.owner_of(a) == members.owner_of(b) {
        @are_connected(a, b)
      }
    }
  }
}

// Each group that has a cable has a list of just its own.
spec fn Wiring.are_sorted_into(
  self,
  cables: [Cable],
  grouping: Grouping,
  sorted: Map<Id<Group>, List<Cable>>,
) -> Bool {
  (every _, own in sorted { own.size > 0 }) and every group: Id<Group> {
    every cable: Cable {
      (sorted.get(group) is some(own) and own.has(cable))
        == (cables.has(cable)
          and @ports.find(cable.from) is some(id)
          and grouping.members.owner_of(id) == group)
    }
  }
}

// The list has every port that's in no group yet.
spec fn Wiring.has_every_loose_port(self, ids: [Id<Port>], grouping: Grouping) -> Bool {
  every id: Id<Port> {
    if @ports.has(id) and grouping.members.owner_of(id) is none { ids.has(id) }
  }
}

spec fn Wiring.are_connected(self, a: Id<Port>, b: Id<Port>) -> Bool {
  opaque
  @ports.has(a) and @ports.has(b) and rules.are_connected(@cables, @ports.at(a), @ports.at(b))
}

spec fn Wiring.is_circuit(self, ids: [Id<Port>]) -> Bool {
  ids.size > 0 and @is_closed(ids) and every a in ids {
    every b in ids { @are_connected(a, b) }
  }
}

spec fn Wiring.are_linked(self, a: Id<Port>, b: Id<Port>) -> Bool {
  @patches.has(a, b) or @trunks.has(a, b)
}

spec fn Wiring.is_fork(self, id: Id<Port>, kind: Kind) -> Bool {
  any a: Id<Port> {
    any b: Id<Port> { a != b and @has_link(kind, id, a) and @has_link(kind, id, b) }
  }
}

spec fn Wiring.is_end(self, id: Id<Port>) -> Bool {
  any kind: Kind {
    every far: Id<Port> { not @has_link(kind, id, far) }
  }
}

spec fn Wiring.is_path(self, path: [Id<Port>]) -> Bool {
  every i in 1..path.size { @are_linked(path[i - 1], path[i]) }
}

// The walk came to its port number `i` by one kind of cable, and left by the other.
spec fn Wiring.passes_through(self, path: [Id<Port>], i: Int) -> Bool {
  0 < i < path.size - 1
    and ((@patches.has(path[i], path[i - 1]) and @trunks.has(path[i], path[i + 1]))
      or (@trunks.has(path[i], path[i - 1]) and @patches.has(path[i], path[i + 1])))
}

// The walk goes from an end, through both sides of each port on the way, to an end.
spec fn Wiring.is_walk(self, path: [Id<Port>]) -> Bool {
  path.size >= 1
    and @is_path(path)
    and @is_end(path[0])
    and @is_end(path[path.size - 1])
    and (every i in 1..path.size - 1 { @passes_through(path, i) })
    and (path.size > 1 or every far: Id<Port> { not @are_linked(path[0], far) })
}

spec fn Wiring.has_no_fork(self, ids: [Id<Port>]) -> Bool {
  every id in ids {
    every kind: Kind { not @is_fork(id, kind) }
  }
}

spec fn Wiring.is_closed(self, ids: [Id<Port>]) -> Bool {
  every id in ids {
    @ports.has(id) and every far: Id<Port> {
      if @are_linked(id, far) { ids.has(far) }
    }
  }
}

proof fn end_is_real(wiring: Wiring, id: Id<Port>) {
  require wiring.ports.has(id)
  claim rules.is_end(wiring.cables, wiring.ports.at(id)) == wiring.is_end(id)
}

proof fn link_is_real(wiring: Wiring, a: Id<Port>, b: Id<Port>) {
  require wiring.are_linked(a, b)
  claim wiring.ports.has(a) and wiring.ports.has(b)
  claim any kind: Kind {
    rules.connects(wiring.cables, kind, wiring.ports.at(a), wiring.ports.at(b))
  }
}

proof fn path_stays_inside(wiring: Wiring, ids: [Id<Port>], path: [Id<Port>]) {
  require wiring.is_closed(ids), wiring.is_path(path), path.size > 0, ids.has(path[0])
  claim every id in path { ids.has(id) }

  if path.size > 1 { path_stays_inside(wiring, ids, path[..path.size - 1]) }
}

// Where there's no fork, the only cables at a walk's ports are those that it took.
proof fn walk_is_closed(wiring: Wiring, steps: [Id<Port>]) {
  require wiring.is_walk(steps),
    wiring.has_no_fork(steps),
    every id in steps { wiring.ports.has(id) }
  claim wiring.is_closed(steps)

  prove every i in 0..steps.size {
    every far: Id<Port> {
      if wiring.are_linked(steps[i], far) {
        (i > 0 and far == steps[i - 1]) or (i < steps.size - 1 and far == steps[i + 1])
      }
    }
  } by {
    prove not wiring.is_fork(steps[i], :patch) and not wiring.is_fork(steps[i], :trunk)
    if 0 < i and i == steps.size - 1 { prove wiring.are_linked(steps[i], steps[i - 1]) }
  }
}

// What holds of a walk's ids holds of the cables that were listed.
proof fn walk_is_real(wiring: Wiring, steps: [Id<Port>], path: [Port]) {
  require wiring.is_walk(steps), wiring.has_no_fork(steps), path.size == steps.size
  require every i, id in steps { wiring.ports.has(id) and path[i] == wiring.ports.at(id) }
  claim wiring.are_ports_of(path, steps) and rules.is_closed(wiring.cables, path)
  claim rules.ends_only_at(wiring.cables, path, path[0], path[path.size - 1])
  claim path[0] == path[path.size - 1] or rules.is_whole_run(wiring.cables, path)

  prove wiring.are_ports_of(path, steps)

  walk_is_closed(wiring, steps)
  closure_is_real(wiring, steps, path)
  prove every i in 0..path.size {
    rules.is_end(wiring.cables, path[i]) == (i == 0 or i == path.size - 1)
  } by {
    end_is_real(wiring, steps[i])
  }

  prove every i in 1..path.size {
    any kind: Kind { rules.connects(wiring.cables, kind, path[i - 1], path[i]) }
  }

  prove every i in 0..path.size {
    every kind: Kind { not rules.is_patched_twice(wiring.cables, kind, path[i]) }
  } by {
    fork_is_real(wiring, steps[i], kind)
  }
}

proof fn walk_has_no_repeats(wiring: Wiring, steps: [Id<Port>], path: [Port]) {
  require wiring.is_walk(steps), wiring.has_no_fork(steps), path.size == steps.size
  require every i, id in steps { wiring.ports.has(id) and path[i] == wiring.ports.at(id) }
  require path[0] != path[path.size - 1]
  claim rules.has_no_repeats(path)

  prove every j in 0..steps.size {
    every i in 0..j { steps[i] != steps[j] }
  } by {
    steps_differ(wiring, steps, i, j)
  }
}

// If a walk came to a port twice, it would have come to the one before it twice too, and so on back
// to its start. But it can't pass through an end.
proof fn steps_differ(wiring: Wiring, steps: [Id<Port>], i: Int, j: Int) {
  require wiring.is_walk(steps), wiring.has_no_fork(steps), steps[0] != steps[steps.size - 1]
  require 0 <= i < j < steps.size
  claim steps[i] != steps[j]

  if i > 0 and j < steps.size - 1 {
    steps_differ(wiring, steps, i - 1, j - 1)
    steps_differ(wiring, steps, i - 1, j + 1)
    prove wiring.passes_through(steps, i) and wiring.passes_through(steps, j)
    prove not wiring.is_fork(steps[j], :patch) and not wiring.is_fork(steps[j], :trunk)
  }
}

proof fn fork_is_real(wiring: Wiring, id: Id<Port>, kind: Kind) {
  require wiring.ports.has(id)
  claim rules.is_patched_twice(wiring.cables, kind, wiring.ports.at(id)) == wiring.is_fork(id, kind)

  prove every far: Id<Port> {
    if wiring.has_link(kind, id, far) {
      wiring.ports.has(far)
        and rules.connects(wiring.cables, kind, wiring.ports.at(id), wiring.ports.at(far))
    }
  }
}

proof fn run_reverses(cables: [Cable], ports: [Port]) {
  require rules.is_whole_run(cables, ports), rules.has_no_repeats(ports)
  claim rules.is_whole_run(cables, ports.reversed()) and rules.has_no_repeats(ports.reversed())
  claim every port: Port { ports.reversed().has(port) == ports.has(port) }
}

proof fn cabled_port_has_id(wiring: Wiring, port: Port) {
  require rules.has_cable(wiring.cables, port)
  claim wiring.ports.find(port) is not none
}

proof fn closure_is_real(wiring: Wiring, ids: [Id<Port>], ports: [Port]) {
  require wiring.is_closed(ids), wiring.are_ports_of(ports, ids)
  claim rules.is_closed(wiring.cables, ports)
}

proof fn circuit_is_real(wiring: Wiring, ids: [Id<Port>], ports: [Port]) {
  require wiring.is_circuit(ids), wiring.are_ports_of(ports, ids)
  require any cable in wiring.cables { ports.has(cable.from) }
  claim rules.is_circuit(wiring.cables, ports)

  closure_is_real(wiring, ids, ports)
  prove ports.has(wiring.ports.at(ids[0]))
  prove ports.has(ports[0])
}

proof fn link_connects(wiring: Wiring, start: Id<Port>, a: Id<Port>, b: Id<Port>) {
  require wiring.are_connected(start, a), wiring.are_linked(a, b)
  claim wiring.are_connected(start, b)

  link_is_real(wiring, a, b)
}

proof fn both_connect(wiring: Wiring, start: Id<Port>, a: Id<Port>, b: Id<Port>) {
  require wiring.are_connected(start, a), wiring.are_connected(start, b)
  claim wiring.are_connected(a, b)
}

proof fn cover_what_is_reached(circuits: [Circuit], cables: [Cable], site: Str) {
  require every circuit in circuits { rules.is_closed(cables, circuit.ports) }
  require every port: Port {
    if port.site == site and rules.has_cable(cables, port) {
      any circuit in circuits { circuit.ports.has(port) }
    }
  }

  claim cover(circuits, cables, site)
  prove every start: Port {
    every port: Port {
      if rules.has_cable(cables, port) and rules.are_connected(cables, start, port) {
        rules.has_cable(cables, start)
      }
    }
  } by {
    spec alone: List<Port> = [start]
    prove rules.has_cable(cables, start) or rules.is_closed(cables, alone)
  }
}

// The front or the back of a port.
type Side = (Id<Port>, Kind)

spec fn sides_of(ids: [Id<Port>]) -> List<Side> {
  claim every id in ids {
    every kind: Kind { result.has((id, kind)) }
  }

  ids.map(id => (id, Kind.patch)) + ids.map(id => (id, Kind.trunk))
}

// A walk began at this side, or else came to the port's other side from one that it has used.
spec fn Wiring.was_led_to(self, unused: [Side], first: Side, side: Side) -> Bool {
  side == first or any from: Id<Port> {
    @has_link(opposite(side.1), side.0, from) and not unused.has((from, opposite(side.1)))
  }
}

// Only one cable leads to each side, so a walk could only come back to one by repeating an earlier
// step, and no cable leads to the first.
proof fn next_side_is_unused(
  wiring: Wiring,
  ids: [Id<Port>],
  before: [Side],
  after: [Side],
  first: Side,
  at: Id<Port>,
  kind: Kind,
  next: Id<Port>,
) {
  require wiring.is_closed(ids),
    wiring.has_no_fork(ids),
    ids.has(at),
    wiring.has_link(kind, at, next)
  require every far: Id<Port> { not wiring.has_link(opposite(first.1), first.0, far) }
  require before.has((at, kind)), wiring.was_led_to(before, first, (at, kind))
  require every id in ids {
    every side: Kind {
      before.has((id, side)) or wiring.was_led_to(before, first, (id, side))
    }
  }

  require every side: Side { after.has(side) == (before.has(side) and side != (at, kind)) }
  claim ids.has(next) and after.has((next, opposite(kind)))
  claim wiring.was_led_to(after, first, (next, opposite(kind)))
  claim every id in ids {
    every side: Kind {
      after.has((id, side)) or wiring.was_led_to(after, first, (id, side))
    }
  }

  prove ids.has(next) and wiring.has_link(kind, next, at) and not wiring.is_fork(next, kind)
}
