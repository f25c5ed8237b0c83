// Sorts cables into circuits, and follows each circuit from end to end.

import idmap { Groups, Id, IdMap, ManyToMany, NamedIdMap }
import ./port { Port }
import ./rack { Cable, Kind, Line }
import ./rules

// All the ports and cables that are connected to one another. If nothing is wrong, that's one run.
pub data Circuit { ports: List<Port>, cables: List<Cable>, shape: Shape }

pub type Shape =
  // It has two ends. This lists its ports from the lesser end to the other.
  | straight(List<Port>)
  | looped
  | forked(List<Fork>)

// A port where cables of one kind go to different places. `lines` are the lines that list them.
pub data Fork { port: Port, kind: Kind, lines: List<Line> }

// Returns the circuits that have a port at `site`, in the order of each one's least port there.
// Lines that list the same kind of cable between the same two ports count as one cable.
pub fn trace(cables: [Cable], site: Str) -> List<Circuit> {
  claim every circuit in result {
    if circuit.shape is :straight(path) { rules.is_whole_run(cables, path) }
  }

  claim every j in 0..result.size {
    every i in 0..j { are_apart(result[i], result[j]) }
  }

  claim every port: Port {
    every kind: Kind {
      if port.site == site and rules.is_patched_twice(cables, kind, port) {
        any circuit in result { circuit.shape.has_fork(port, kind) }
      }
    }
  }

  wiring = Wiring.of(cables)
  grouping = wiring.group_from(wiring.ports_at(site))
  cables_of = cables.group_by(cable => grouping.members.owner_of(wiring.id_of(cable.from)))
  groups = grouping.groups.ids()
  var circuits = List<Circuit>()
  for done, group in groups {
    invariant circuits.size == done
    invariant every i in 0..done {
      wiring.describes(circuits[i].shape, grouping.members.members_of(groups[i]))
    }

    ids = grouping.members.members_of(group)
    circuits.push(Circuit {
      ports: ids.map(id => wiring.ports.at(id)).sorted(),
      cables: cables_of.get(some(group)) else panic("each port came from a cable"),
      shape: wiring.shape(ids),
    })
  }

  prove every port: Port {
    every kind: Kind {
      if port.site == site and rules.is_patched_twice(cables, kind, port) {
        any circuit in circuits { circuit.shape.has_fork(port, kind) }
      }
    }
  } by {
    prove wiring.ports.find(port) is some(id)
      and grouping.members.owner_of(id) is some(group)
      and groups.has(group)
      and grouping.members.members_of(group).has(id)
      and wiring.ports.at(id) == port
  }

  circuits
}

// The shape is true of the circuit that has these ports.
spec fn Wiring.describes(self, shape: Shape, ids: [Id<Port>]) -> Bool {
  (if shape is :straight(path) {
    rules.is_whole_run(@cables, path)
      and every port in path { @ports.find(port) is some(id) and ids.has(id) }
  } else {
    true
  })
    and every id in ids {
      every kind: Kind {
        if @ports.has(id) and rules.is_patched_twice(@cables, kind, @ports.at(id)) {
          shape.has_fork(@ports.at(id), kind)
        }
      }
    }
}

spec fn are_apart(a: Circuit, b: Circuit) -> Bool {
  if a.shape is :straight(one) and b.shape is :straight(other) {
    every port in one { not other.has(port) }
  } else {
    true
  }
}

pub spec fn Shape.has_fork(self, port: Port, kind: Kind) -> Bool {
  self is :forked(forks) and any fork in forks { fork.port == port and fork.kind == kind }
}

// Each cable is a link in both directions, which holds the lines that list it.
type Links = ManyToMany<Port, Port, List<Line>>

// Only ports that have a cable are kept, so a panel's size costs nothing.
type Wiring {
  ports: NamedIdMap<Port, Port>,
  patches: Links,
  trunks: Links,
  cables: ProofOnly<List<Cable>> = proof_only([]),
}
  claim @mirrors(@cables)
  claim @patches.joins(@ports.by_id, @ports.by_id) and @trunks.joins(@ports.by_id, @ports.by_id)
  claim is_mutual(@patches) and is_mutual(@trunks)
  claim is_named_by_value(@ports)

spec fn is_mutual(links: Links) -> Bool {
  every a: Id<Port> {
    every b: Id<Port> { links.has(a, b) == links.has(b, a) }
  }
}

spec fn is_named_by_value(ports: NamedIdMap<Port, Port>) -> Bool {
  (every id: Id<Port> {
    if ports.has(id) { ports.find(ports.at(id)) == id }
  })
    and every port: Port {
      if ports.find(port) is some(id) { ports.has(id) and ports.at(id) == port }
    }
}

spec fn Wiring.has_link(self, kind: Kind, a: Id<Port>, b: Id<Port>) -> Bool {
  if kind is :patch { @patches.has(a, b) } else { @trunks.has(a, b) }
}

spec fn Wiring.connects(self, kind: Kind, a: Port, b: Port) -> Bool {
  @ports.find(a) is some(from) and @ports.find(b) is some(to) and @has_link(kind, from, to)
}

// The wiring has these cables, and no others.
spec fn Wiring.mirrors(self, cables: [Cable]) -> Bool {
  every kind: Kind {
    every a: Port {
      every b: Port { @connects(kind, a, b) == rules.connects(cables, kind, a, b) }
    }
  }
}

fn Wiring.of(cables: [Cable]) -> Wiring {
  claim result.cables == cables

  var wiring = Wiring { ports: NamedIdMap.new(), patches: Links.new(), trunks: Links.new() }
  for cable in cables { wiring.add(cable) }
  wiring
}

fn Wiring.add(edit self, cable: Cable) {
  claim @cables == old @cables + [cable]

  @cables = proof_only(@cables + [cable])
  from = @ports.find_or_add_by(cable.from, _ => cable.from)
  to = @ports.find_or_add_by(cable.to, _ => cable.to)
  match cable.kind {
    :patch => link(edit @patches, from, to, cable.line)
    :trunk => link(edit @trunks, from, to, cable.line)
  }
}

fn link(edit links: Links, from: Id<Port>, to: Id<Port>, line: Line) {
  claim every a: Id<Port> {
    every b: Id<Port> {
      links.has(a, b)
        == ((old links).has(a, b) or (a == from and b == to) or (a == to and b == from))
    }
  }

  _ = links.add(from, to, [])
  _ = links.add(to, from, [])
  links.at(from, to).push(line)
  if to != from { links.at(to, from).push(line) }
}

fn Wiring.links(self, kind: Kind) -> read Links {
  match kind {
    :patch => @patches
    :trunk => @trunks
  }
}

fn Wiring.far_ends(self, id: Id<Port>, kind: Kind) -> List<Id<Port>> {
  claim every far in result { @has_link(kind, id, far) }
  claim every far: Id<Port> {
    if @has_link(kind, id, far) { result.has(far) }
  }

  claim if result.size > 1 { result[0] != result[1] }

  @links(kind).rights_of(id)
}

fn Wiring.id_of(self, port: Port) -> Id<Port> {
  @ports.find(port) else panic("each end of a cable is in the wiring")
}

fn Wiring.ports_at(self, site: Str) -> List<Id<Port>> {
  claim every id in result { @ports.has(id) }
  claim every id: Id<Port> {
    if @ports.has(id) and @ports.at(id).site == site { result.has(id) }
  }

  var ids = @ports.by_id.ids().filter(id => @ports.at(id).site == site)
  ids.sort_with((a, b) => @ports.at(a) < @ports.at(b))
  ids
}

// The ports of one circuit.
type Group {}

type Grouping { groups: IdMap<Group>, members: Groups<Group, Port> }

// Each port that's in a group has all of its neighbors in the same one.
spec fn Wiring.is_grouped_by(self, grouping: Grouping) -> Bool {
  grouping.members.joins(grouping.groups, @ports.by_id) and every a: Id<Port> {
    every b: Id<Port> {
      if @are_linked(a, b) { grouping.members.owner_of(a) == grouping.members.owner_of(b) }
    }
  }
}

spec fn Wiring.are_linked(self, a: Id<Port>, b: Id<Port>) -> Bool {
  @patches.has(a, b) or @trunks.has(a, b)
}

fn Wiring.group_from(self, starts: [Id<Port>]) -> Grouping {
  proved require every id in starts { @ports.has(id) }
  claim @is_grouped_by(result)
  claim every id in starts { result.members.owner_of(id) is not none }

  var grouping = Grouping { groups: IdMap.new(), members: Groups.new() }
  for i, start in starts {
    invariant @is_grouped_by(grouping)
    invariant every id in starts[..i] { grouping.members.owner_of(id) is not none }

    if grouping.members.owner_of(start) is none { @gather(start, edit grouping) }
  }

  grouping
}

// Puts `start`, and every port that's connected to it, in a new group.
fn Wiring.gather(self, start: Id<Port>, edit grouping: Grouping) {
  proved require @ports.has(start)
    and @is_grouped_by(grouping)
    and grouping.members.owner_of(start) is none
  claim @is_grouped_by(grouping) and grouping.members.owner_of(start) is not none
  claim every id: Id<Port> {
    if (old grouping).members.owner_of(id) is not none { grouping.members.owner_of(id) is not none }
  }

  spec before = grouping.members
  group = grouping.groups.add(Group {})
  grouping.members.put(group, start)
  var waiting: List<Id<Port>> = [start]
  while waiting.pop() is some(id) {
    invariant grouping.members.joins(grouping.groups, @ports.by_id)
    invariant grouping.members.owner_of(start) == group
    invariant every a: Id<Port> {
      grouping.members.owner_of(a) == before.owner_of(a)
        or (before.owner_of(a) is none and grouping.members.owner_of(a) == group)
    }

    invariant every a in waiting { grouping.members.owner_of(a) == group }
    invariant every a: Id<Port> {
      every b: Id<Port> {
        if @are_linked(a, b) and grouping.members.owner_of(a) == group {
          waiting.has(a) or grouping.members.owner_of(b) == group
        }
      }
    }

    neighbors = @far_ends(id, :patch) + @far_ends(id, :trunk)
    for i, far in neighbors {
      invariant grouping.members.joins(grouping.groups, @ports.by_id)
      invariant grouping.members.owner_of(start) == group and grouping.members.owner_of(id) == group
      invariant every a: Id<Port> {
        grouping.members.owner_of(a) == before.owner_of(a)
          or (before.owner_of(a) is none and grouping.members.owner_of(a) == group)
      }

      invariant every a in waiting { grouping.members.owner_of(a) == group }
      invariant every a in neighbors[..i] { grouping.members.owner_of(a) == group }
      invariant every a: Id<Port> {
        every b: Id<Port> {
          if @are_linked(a, b) and grouping.members.owner_of(a) == group {
            a == id or waiting.has(a) or grouping.members.owner_of(b) == group
          }
        }
      }

      if grouping.members.owner_of(far) is not none { continue }
      grouping.members.put(group, far)
      waiting.push(far)
    }
  }
}

spec fn Wiring.is_fork(self, id: Id<Port>, kind: Kind) -> Bool {
  any a: Id<Port> {
    any b: Id<Port> { a != b and @has_link(kind, id, a) and @has_link(kind, id, b) }
  }
}

spec fn Wiring.is_end(self, id: Id<Port>) -> Bool {
  any kind: Kind {
    every far: Id<Port> { not @has_link(kind, id, far) }
  }
}

spec fn Wiring.is_path(self, path: [Id<Port>]) -> Bool {
  every i in 1..path.size { @are_linked(path[i - 1], path[i]) }
}

spec fn Wiring.is_closed(self, ids: [Id<Port>]) -> Bool {
  every id in ids {
    @ports.has(id) and every far: Id<Port> {
      if @are_linked(id, far) { ids.has(far) }
    }
  }
}

fn Wiring.shape(self, ids: [Id<Port>]) -> Shape {
  proved require @is_closed(ids)
  claim @describes(result, ids)

  prove every id in ids {
    every kind: Kind {
      if rules.is_patched_twice(@cables, kind, @ports.at(id)) { @is_fork(id, kind) }
    }
  } by {
    fork_is_found(self, id, kind)
  }

  forks = @forks(ids)
  if not forks.is_empty() { return :forked(forks) }

  start = ids.first_where(id => @free_side(id) is not none) else return :looped
  steps = @follow(start)
  proof path_stays_inside(self, ids, steps)
  path = steps.map(id => @ports.at(id))
  (first, last) = (path[0], path[path.size - 1])

  // A cable from a port to itself sends the path back the way it came.
  if first == last { return :looped }
  proof end_is_real(self, start)
  proof end_is_real(self, steps[steps.size - 1])
  prove every i in 1..path.size {
    any kind: Kind { rules.connects(@cables, kind, path[i - 1], path[i]) }
  } by {
    link_is_real(self, steps[i - 1], steps[i])
  }

  prove every id in ids {
    every kind: Kind { not rules.is_patched_twice(@cables, kind, @ports.at(id)) }
  }

  prove every i in 0..path.size {
    every kind: Kind { not rules.is_patched_twice(@cables, kind, path[i]) }
  } by {
    prove ids.has(steps[i])
  }

  prove rules.is_whole_run(@cables, path)
  proof run_reverses(@cables, path)
  :straight(if first < last { path } else { path.reversed() })
}

proof fn fork_is_found(wiring: Wiring, id: Id<Port>, kind: Kind) {
  require wiring.ports.has(id)
  claim if rules.is_patched_twice(wiring.cables, kind, wiring.ports.at(id)) {
    wiring.is_fork(id, kind)
  }
}

proof fn end_is_real(wiring: Wiring, id: Id<Port>) {
  require wiring.ports.has(id), wiring.is_end(id)
  claim rules.is_end(wiring.cables, wiring.ports.at(id))
}

proof fn link_is_real(wiring: Wiring, a: Id<Port>, b: Id<Port>) {
  require wiring.are_linked(a, b)
  claim wiring.ports.has(a) and wiring.ports.has(b)
  claim any kind: Kind {
    rules.connects(wiring.cables, kind, wiring.ports.at(a), wiring.ports.at(b))
  }

  prove wiring.connects(:patch, wiring.ports.at(a), wiring.ports.at(b))
    or wiring.connects(:trunk, wiring.ports.at(a), wiring.ports.at(b))
}

proof fn path_stays_inside(wiring: Wiring, ids: [Id<Port>], path: [Id<Port>]) {
  require wiring.is_closed(ids), wiring.is_path(path), path.size > 0, ids.has(path[0])
  claim every id in path { ids.has(id) }

  if path.size > 1 { path_stays_inside(wiring, ids, path[..path.size - 1]) }
}

proof fn run_reverses(cables: [Cable], ports: [Port]) {
  require rules.is_whole_run(cables, ports)
  claim rules.is_whole_run(cables, ports.reversed())
}

fn Wiring.forks(self, ids: [Id<Port>]) -> List<Fork> {
  proved require every id in ids { @ports.has(id) }
  claim every id in ids {
    every kind: Kind {
      if @is_fork(id, kind) {
        any fork in result { fork.port == @ports.at(id) and fork.kind == kind }
      }
    }
  }

  var forks = List<Fork>()
  for id in ids {
    for kind in Kind.all {
      far_ends = @far_ends(id, kind)
      if far_ends.size <= 1 { continue }
      lines = far_ends.flat_map(far => @links(kind).at(id, far))
      forks.push(Fork { port: @ports.at(id), kind, lines })
    }
  }

  forks
}

// Returns the kind of cable that a port lacks. A port that lacks one is the end of a run.
fn Wiring.free_side(self, id: Id<Port>) -> Kind? {
  claim if result is not none { @is_end(id) }

  Kind.all.first_where(kind => @far_ends(id, kind).is_empty())
}

// Lists the ports from an end onward. It could go round forever in a circuit that has a fork.
fn Wiring.follow(self, start: Id<Port>) -> List<Id<Port>> {
  claim result.size >= 1
    and result[0] == start
    and @is_path(result)
    and @is_end(result[result.size - 1])

  var path: List<Id<Port>> = [start]
  var at = start, kind = opposite(@free_side(start) else panic("a path starts at an end"))
  while @far_ends(at, kind).first() is some(next) {
    invariant path.size >= 1 and path[0] == start and path[path.size - 1] == at and @is_path(path)

    path.push(next)
    (at, kind) = (next, opposite(kind))
  }

  path
}

table opposite(kind: Kind) -> Kind {
  :patch => :trunk
  :trunk => :patch
}
