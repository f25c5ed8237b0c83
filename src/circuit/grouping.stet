// Finds which ports are connected to one another.

part of circuit

// The ports of one circuit.
type Group {}

type Grouping { groups: IdMap<Group>, members: Groups<Group, Port> }

fn Wiring.group_from(self, starts: [Id<Port>]) -> Grouping {
  proved require every id in starts { @ports.has(id) }
  claim @is_grouped_by(result) and @has_connected_groups(result.members)
  claim every id in starts { result.members.owner_of(id) is not none }

  var grouping = Grouping { groups: IdMap.new(), members: Groups.new() }
  for start in starts {
    if grouping.members.owner_of(start) is none { @gather(start, edit grouping) }
  }

  grouping
}

// Puts `start`, and every port that's connected to it, in a new group.
fn Wiring.gather(self, start: Id<Port>, edit grouping: Grouping) {
  proved require @ports.has(start)
    and @is_grouped_by(grouping)
    and @has_connected_groups(grouping.members)
    and grouping.members.owner_of(start) is none
  claim @has_connected_groups(grouping.members)
  claim @is_grouped_by(grouping) and grouping.members.owner_of(start) is not none
  claim every id: Id<Port> {
    if (old grouping).members.owner_of(id) is not none { grouping.members.owner_of(id) is not none }
  }

  spec before = grouping.members
  group = grouping.groups.add(Group {})
  grouping.members.put(group, start)
  var waiting: List<Id<Port>> = [start]
  spec var unseen = @ports.by_id.ids()
  while waiting.pop() is some(id) {
    decreases waiting.size + unseen.size
    invariant @has_every_loose_port(unseen, grouping)
    invariant grouping.members.joins(grouping.groups, @ports.by_id)
    invariant grouping.members.owner_of(start) == group
    invariant every a: Id<Port> {
      grouping.members.owner_of(a) == before.owner_of(a)
        or (before.owner_of(a) is none and grouping.members.owner_of(a) == group)
    }

    invariant every a: Id<Port> {
      if grouping.members.owner_of(a) == group { @are_connected(start, a) }
    }

    invariant every a in waiting { grouping.members.owner_of(a) == group }
    invariant every a: Id<Port> {
      every b: Id<Port> {
        if @are_linked(a, b) and grouping.members.owner_of(a) == group {
          waiting.has(a) or grouping.members.owner_of(b) == group
        }
      }
    }

    neighbors = @far_ends(id, :patch) + @far_ends(id, :trunk)
    spec work = waiting.size + unseen.size
    for i, far in neighbors {
      invariant waiting.size + unseen.size <= work and @has_every_loose_port(unseen, grouping)
      invariant grouping.members.joins(grouping.groups, @ports.by_id)
      invariant grouping.members.owner_of(start) == group and grouping.members.owner_of(id) == group
      invariant every a: Id<Port> {
        grouping.members.owner_of(a) == before.owner_of(a)
          or (before.owner_of(a) is none and grouping.members.owner_of(a) == group)
      }

      invariant every a: Id<Port> {
        if grouping.members.owner_of(a) == group { @are_connected(start, a) }
      }

      invariant every a in waiting { grouping.members.owner_of(a) == group }
      invariant every a in neighbors[..i] { grouping.members.owner_of(a) == group }
      invariant every a: Id<Port> {
        every b: Id<Port> {
          if @are_linked(a, b) and grouping.members.owner_of(a) == group {
            a == id or waiting.has(a) or grouping.members.owner_of(b) == group
          }
        }
      }

      if grouping.members.owner_of(far) is not none { continue }
      proof link_connects(self, start, id, far)
      prove unseen.has(far)
      spec unseen = unseen.filter(other => other != far)
      grouping.members.put(group, far)
      waiting.push(far)
    }
  }

  prove every a: Id<Port> {
    every b: Id<Port> {
      if grouping.members.owner_of(a) == group and grouping.members.owner_of(b) == group {
        @are_connected(a, b)
      }
    }
  } by {
    both_connect(self, start, a, b)
  }
}

// Leaves out the cables whose ports are in no group.
fn Wiring.cables_by_group(
  self,
  cables: [Cable],
  grouping: Grouping,
) -> Map<Id<Group>, List<Cable>> {
  claim @are_sorted_into(cables, grouping, result)

  var sorted = Map<Id<Group>, List<Cable>>()
  for done, cable in cables {
    invariant @are_sorted_into(cables[..done], grouping, sorted)

    group = grouping.members.owner_of(@id_of(cable.from)) else continue
    sorted.get_or_insert(group, []).push(cable)
  }

  sorted
}
