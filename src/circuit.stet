// Sorts cables into circuits, and follows each circuit from end to end.

part circuit/wiring, circuit/grouping, circuit/shape, circuit/proofs

import idmap { Groups, Id, IdMap, ManyToMany, NamedIdMap }
import ./port { Port }
import ./rack { Cable, Kind, Line }
import ./rules

// All the ports and cables that are connected to one another. If nothing is wrong, that's one run.
pub data Circuit { ports: List<Port>, cables: List<Cable>, shape: Shape }

pub type Shape =
  // It has two ends. This lists its ports from the lesser end to the other.
  | straight(List<Port>)
  | looped
  | forked(List<Fork>)

// A port where cables of one kind go to different places. `lines` are the lines that list them.
pub data Fork { port: Port, kind: Kind, lines: List<Line> }

// Returns the circuits that have a port at `site`, in the order of each one's least port there.
// Lines that list the same kind of cable between the same two ports count as one cable.
pub fn trace(cables: [Cable], site: Str) -> List<Circuit> {
  claim every circuit in result {
    if circuit.shape is :straight(path) { rules.is_whole_run(cables, path) }
  }

  claim every j in 0..result.size {
    every i in 0..j { are_apart(result[i], result[j]) }
  }

  claim every port: Port {
    every kind: Kind {
      if port.site == site and rules.is_patched_twice(cables, kind, port) {
        any circuit in result { circuit.shape.has_fork(port, kind) }
      }
    }
  }

  wiring = Wiring.of(cables)
  grouping = wiring.group_from(wiring.ports_at(site))
  cables_of = cables.group_by(cable => grouping.members.owner_of(wiring.id_of(cable.from)))
  groups = grouping.groups.ids()
  var circuits = List<Circuit>()
  for done, group in groups {
    invariant circuits.size == done
    invariant every i in 0..done {
      wiring.describes(circuits[i].shape, grouping.members.members_of(groups[i]))
    }

    ids = grouping.members.members_of(group)
    circuits.push(Circuit {
      ports: ids.map(id => wiring.ports.at(id)).sorted(),
      cables: cables_of.get(some(group)) else panic("each port came from a cable"),
      shape: wiring.shape(ids),
    })
  }

  prove every port: Port {
    every kind: Kind {
      if port.site == site and rules.is_patched_twice(cables, kind, port) {
        any circuit in circuits { circuit.shape.has_fork(port, kind) }
      }
    }
  } by {
    prove wiring.ports.find(port) is some(id)
      and grouping.members.owner_of(id) is some(group)
      and groups.has(group)
      and grouping.members.members_of(group).has(id)
      and wiring.ports.at(id) == port
  }

  circuits
}

spec fn are_apart(a: Circuit, b: Circuit) -> Bool {
  if a.shape is :straight(one) and b.shape is :straight(other) {
    every port in one { not other.has(port) }
  } else {
    true
  }
}

pub spec fn Shape.has_fork(self, port: Port, kind: Kind) -> Bool {
  self is :forked(forks) and any fork in forks { fork.port == port and fork.kind == kind }
}
