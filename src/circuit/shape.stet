// Decides whether a circuit is a run, a loop or a fork.

part of circuit

fn Wiring.shape(self, ids: [Id<Port>], ports: ProofOnly<List<Port>>) -> Shape {
  proved require @is_closed(ids) and @are_ports_of(ports, ids) and rules.is_circuit(@cables, ports)
  claim result.is_true_of(@cables, ports)

  prove every id in ids {
    every kind: Kind {
      rules.is_patched_twice(@cables, kind, @ports.at(id)) == @is_fork(id, kind)
    }
  } by {
    fork_is_real(self, id, kind)
  }

  prove every id in ids { rules.is_end(@cables, @ports.at(id)) == @is_end(id) } by {
    end_is_real(self, id)
  }

  forks = @forks(ids)
  if not forks.is_empty() { return :forked(forks) }

  prove @has_no_fork(ids) and rules.has_no_fork(@cables, ports)
  start = ids.first_where(id => @free_side(id) is not none) else return :looped
  steps = @follow(start, proof_only(ids))
  proof path_stays_inside(self, ids, steps)
  path = steps.map(id => @ports.at(id))
  (first, last) = (path[0], path[path.size - 1])
  proof walk_is_real(self, steps, path)

  // No cable leaves the path, so it has the whole circuit.
  prove ports.has(first) and path.has(first)
  prove every port: Port { path.has(port) == ports.has(port) }

  // A cable from a port to itself sends the path back the way it came.
  if first == last { return :looped }

  proof walk_has_no_repeats(self, steps, path)
  proof run_reverses(@cables, path)
  :straight(if first < last { path } else { path.reversed() })
}

fn Wiring.forks(self, ids: [Id<Port>]) -> List<Fork> {
  proved require every id in ids { @ports.has(id) }
  claim every id in ids {
    every kind: Kind {
      if @is_fork(id, kind) {
        any fork in result { fork.port == @ports.at(id) and fork.kind == kind }
      }
    }
  }

  claim every fork in result {
    any id in ids { fork.port == @ports.at(id) and @is_fork(id, fork.kind) }
  }

  var forks = List<Fork>()
  for id in ids {
    for kind in Kind.all {
      far_ends = @far_ends(id, kind)
      if far_ends.size <= 1 { continue }
      lines = far_ends.flat_map(far => @links(kind).at(id, far))
      forks.push(Fork { port: @ports.at(id), kind, lines })
    }
  }

  forks
}

// Returns the kind of cable that a port lacks. A port that lacks one is the end of a run.
fn Wiring.free_side(self, id: Id<Port>) -> Kind? {
  claim (result is not none) == @is_end(id)
  claim if result is some(kind) {
    every far: Id<Port> { not @has_link(kind, id, far) }
  }

  Kind.all.first_where(kind => @far_ends(id, kind).is_empty())
}

// Lists the ports from an end onward. It could go round forever in a circuit that had a fork.
fn Wiring.follow(self, start: Id<Port>, ids: ProofOnly<List<Id<Port>>>) -> List<Id<Port>> {
  proved require ids.has(start) and @is_closed(ids) and @has_no_fork(ids)
  claim @is_walk(result) and result[0] == start

  var path: List<Id<Port>> = [start]
  var at = start, kind = opposite(@free_side(start) else panic("a path starts at an end"))

  // It never leaves a port by the same side twice.
  spec first_side = (start, kind)
  spec var unused = sides_of(ids)
  while @far_ends(at, kind).first() is some(next) {
    decreases unused.size

    // The side that it's about to leave by is still unused, so each step uses one up.
    invariant ids.has(at) and unused.has((at, kind))

    invariant path.size >= 1 and path[0] == start and path[path.size - 1] == at and @is_path(path)
    invariant every i in 1..path.size - 1 { @passes_through(path, i) }
    invariant if path.size > 1 {
      @has_link(opposite(kind), at, path[path.size - 2])
    } else {
      every far: Id<Port> { not @has_link(opposite(kind), at, far) }
    }

    spec before = unused
    spec unused = unused.filter(side => side != (at, kind))
    proof next_side_is_unused(self, ids, before, unused, first_side, at, kind, next)
    path.push(next)
    (at, kind) = (next, opposite(kind))
  }

  path
}

table opposite(kind: Kind) -> Kind {
  :patch => :trunk
  :trunk => :patch
}
