// Sorts cables into circuits, and follows each circuit from end to end.

part circuit/wiring, circuit/grouping, circuit/shape, circuit/proofs

import idmap { Groups, Id, IdMap, ManyToMany, NamedIdMap }
import ./port { Port }
import ./rack { Cable, Kind, Line }
import ./rules

// All the ports and cables that are connected to one another. If nothing is wrong, that's one run.
pub data Circuit { ports: List<Port>, cables: List<Cable>, shape: Shape }

pub type Shape =
  // It has two ends. This lists its ports from the lesser end to the other.
  | straight(List<Port>)
  | looped
  | forked(List<Fork>)

// A port where cables of one kind go to different places. `lines` are the lines that list them.
pub data Fork { port: Port, kind: Kind, lines: List<Line> }

// Returns the circuits that have a port at `site`, in the order of each one's least port there.
// Lines that list the same kind of cable between the same two ports count as one cable.
pub fn trace(cables: [Cable], site: Str) -> List<Circuit> {
  claim every circuit in result { circuit.is_true_of(cables) }
  claim are_apart(result)
  claim cover(result, cables, site)

  wiring = Wiring.of(cables)
  grouping = wiring.group_from(wiring.ports_at(site))
  cables_of = wiring.cables_by_group(cables, grouping)
  groups = grouping.groups.ids()
  var circuits = List<Circuit>()
  for done, group in groups {
    invariant circuits.size == done
    invariant every circuit in circuits { circuit.is_true_of(cables) }
    invariant every i in 0..done {
      wiring.are_ports_of(circuits[i].ports, grouping.members.members_of(groups[i]))
    }

    own_cables = cables_of.get(group) else panic("each port came from a cable")
    ids = grouping.members.members_of(group)
    prove own_cables.has(own_cables[0])
    prove wiring.ports.find(own_cables[0].from) is some(id) and ids.has(id)
    prove wiring.is_circuit(ids)
    circuits.push(wiring.circuit(ids, own_cables))
  }

  prove every port: Port {
    if port.site == site and rules.has_cable(cables, port) {
      any circuit in circuits { circuit.ports.has(port) }
    }
  } by {
    cabled_port_has_id(wiring, port)
    prove wiring.ports.find(port) is some(id)
      and grouping.members.owner_of(id) is some(group)
      and groups.has(group)
      and grouping.members.members_of(group).has(id)
      and wiring.ports.at(id) == port
  }

  proof cover_what_is_reached(circuits, cables, site)
  circuits
}

fn Wiring.circuit(self, ids: [Id<Port>], take cables: List<Cable>) -> Circuit {
  proved require @is_circuit(ids) and cables.size > 0
  proved require every cable: Cable {
    cables.has(cable)
      == (@cables.has(cable) and @ports.find(cable.from) is some(id) and ids.has(id))
  }

  claim result.is_true_of(@cables) and @are_ports_of(result.ports, ids)

  ports = ids.map(id => @ports.at(id)).sorted()
  prove @are_ports_of(ports, ids)
  prove cables.has(cables[0])
  proof circuit_is_real(self, ids, ports)
  Circuit { ports, cables, shape: @shape(ids, proof_only(ports)) }
}

// Its ports are connected, it has just their cables, and its shape is theirs.
pub spec fn Circuit.is_true_of(self, cables: [Cable]) -> Bool {
  rules.is_circuit(cables, @ports) and @shape.is_true_of(cables, @ports) and every cable: Cable {
    @cables.has(cable) == (cables.has(cable) and @ports.has(cable.from))
  }
}

pub spec fn Shape.is_true_of(self, cables: [Cable], ports: [Port]) -> Bool {
  match self {
    :straight(path) => rules.is_whole_run(cables, path)
      and rules.has_no_repeats(path)
      and every port: Port { path.has(port) == ports.has(port) }
    :looped => rules.is_loop(cables, ports)
    :forked(forks) => forks.size > 0 and every port: Port {
      every kind: Kind {
        @has_fork(port, kind) == (ports.has(port) and rules.is_patched_twice(cables, kind, port))
      }
    }
  }
}

spec fn are_apart(circuits: [Circuit]) -> Bool {
  every j in 0..circuits.size {
    every i in 0..j {
      every port in circuits[i].ports { not circuits[j].ports.has(port) }
    }
  }
}

// The circuits have every port that the site's cables lead to.
pub spec fn cover(circuits: [Circuit], cables: [Cable], site: Str) -> Bool {
  every port: Port {
    if rules.has_cable(cables, port) and rules.is_reached(cables, site, port) {
      any circuit in circuits { circuit.ports.has(port) }
    }
  }
}

pub spec fn Shape.has_fork(self, port: Port, kind: Kind) -> Bool {
  self is :forked(forks) and any fork in forks { fork.port == port and fork.kind == kind }
}
