// Sorts cables into circuits, and follows each circuit from end to end.

import idmap { Groups, Id, IdMap, ManyToMany, NamedIdMap }
import ./port { Port }
import ./rack { Cable, Kind, Line }

// All the ports and cables that are connected to one another. If nothing is wrong, that's one run.
pub data Circuit { ports: List<Port>, cables: List<Cable>, shape: Shape }

pub type Shape =
  // It has two ends. This lists its ports from the lesser end to the other.
  | straight(List<Port>)
  | looped
  | forked(List<Fork>)

// A port where cables of one kind go to different places. `lines` are the lines that list them.
pub data Fork { port: Port, kind: Kind, lines: List<Line> }

// Returns the circuits that have a port at `site`, in the order of each one's least port there.
// Lines that list the same kind of cable between the same two ports count as one cable.
pub fn trace(cables: [Cable], site: Str) -> List<Circuit> {
  wiring = Wiring.of(cables)
  var circuits = IdMap<Circuit>.new(), members = Groups<Circuit, Port>.new()
  for start in wiring.ports_at(site) {
    if members.owner_of(start) is not none { continue }
    _ = circuits.add_by(circuit => {
      wiring.gather(start, circuit, edit members)
      wiring.describe(members.members_of(circuit))
    })
  }

  for cable in cables {
    from = wiring.ports.find(cable.from) else panic("each end of a cable is in the wiring")
    if members.owner_of(from) is some(circuit) { circuits.at(circuit).cables.push(cable) }
  }

  circuits.values
}

// Each cable is a link in both directions, which holds the lines that list it.
type Links = ManyToMany<Port, Port, List<Line>>

// Only ports that have a cable are kept, so a panel's size costs nothing.
type Wiring { ports: NamedIdMap<Port, Port>, patches: Links, trunks: Links }

fn Wiring.of(cables: [Cable]) -> Wiring {
  var wiring = Wiring { ports: NamedIdMap.new(), patches: Links.new(), trunks: Links.new() }
  for cable in cables { wiring.add(cable) }
  wiring
}

fn Wiring.add(edit self, cable: Cable) {
  from = @ports.find_or_add_by(cable.from, _ => cable.from)
  to = @ports.find_or_add_by(cable.to, _ => cable.to)
  match cable.kind {
    :patch => link(edit @patches, from, to, cable.line)
    :trunk => link(edit @trunks, from, to, cable.line)
  }
}

fn link(edit links: Links, from: Id<Port>, to: Id<Port>, line: Line) {
  _ = links.add(from, to, [])
  _ = links.add(to, from, [])
  links.at(from, to).push(line)
  if to != from { links.at(to, from).push(line) }
}

fn Wiring.links(self, kind: Kind) -> read Links {
  match kind {
    :patch => @patches
    :trunk => @trunks
  }
}

fn Wiring.far_ends(self, id: Id<Port>, kind: Kind) -> List<Id<Port>> { @links(kind).rights_of(id) }

fn Wiring.ports_at(self, site: Str) -> List<Id<Port>> {
  var ids = @ports.by_id.ids().filter(id => @ports.at(id).site == site)
  ids.sort_with((a, b) => @ports.at(a) < @ports.at(b))
  ids
}

// Puts `start`, and every port that's connected to it, in the group of `circuit`.
fn Wiring.gather(self, start: Id<Port>, circuit: Id<Circuit>, edit members: Groups<Circuit, Port>) {
  members.put(circuit, start)
  var waiting: List<Id<Port>> = [start]
  while waiting.pop() is some(id) {
    for far in @far_ends(id, :patch) + @far_ends(id, :trunk) {
      if members.owner_of(far) is not none { continue }
      members.put(circuit, far)
      waiting.push(far)
    }
  }
}

fn Wiring.describe(self, ids: [Id<Port>]) -> Circuit {
  Circuit { ports: ids.map(id => @ports.at(id)).sorted(), cables: [], shape: @shape(ids) }
}

fn Wiring.shape(self, ids: [Id<Port>]) -> Shape {
  forks = @forks(ids)
  if not forks.is_empty() { return :forked(forks) }

  start = ids.first_where(id => @free_side(id) is not none) else return :looped
  path = @follow(start).map(id => @ports.at(id))
  (first, last) = (path[0], path[path.size - 1])

  // A cable from a port to itself sends the path back the way it came.
  if first == last { return :looped }
  :straight(if first < last { path } else { path.reversed() })
}

fn Wiring.forks(self, ids: [Id<Port>]) -> List<Fork> {
  var forks = List<Fork>()
  for id in ids {
    for kind in Kind.all {
      far_ends = @far_ends(id, kind)
      if far_ends.size <= 1 { continue }
      lines = far_ends.flat_map(far => @links(kind).at(id, far))
      forks.push(Fork { port: @ports.at(id), kind, lines })
    }
  }

  forks
}

// Returns the kind of cable that a port lacks. A port that lacks one is the end of a run.
fn Wiring.free_side(self, id: Id<Port>) -> Kind? {
  Kind.all.first_where(kind => @far_ends(id, kind).is_empty())
}

// Lists the ports from an end onward. It could go round forever in a circuit that has a fork.
fn Wiring.follow(self, start: Id<Port>) -> List<Id<Port>> {
  var path: List<Id<Port>> = [start]
  var at = start, kind = opposite(@free_side(start) else panic("a path starts at an end"))
  while @far_ends(at, kind).first() is some(next) {
    path.push(next)
    (at, kind) = (next, opposite(kind))
  }

  path
}

table opposite(kind: Kind) -> Kind {
  :patch => :trunk
  :trunk => :patch
}
