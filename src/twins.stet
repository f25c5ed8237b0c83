// Finds the ports that couldn't be told apart if they were printed in capitals.

import ./capital_rules { id_in_capitals, in_capitals, is_in_use }
import ./port { Port }
import ./problem { Inventory }
import ./rack { Cable, Rack }
import ./rules

// Why a port can't be named in capitals.
pub type Clash =
  // Both ports have a cable, and their addresses differ only in case.
  | ports(port: Port, twin: Port)
  // The name of the port's site differs only in case from that of a site which wasn't read, and so
  // may have a port that reads the same.
  | sites(site: Text, twin: Text)

pub Clash is Shown {
  fn text(self) -> Text {
    match self {
      :ports(port, twin) => "{port.id()} would read the same as {twin.id()}"
      :sites(site, twin) => "site {site} would read the same as site {twin}"
    }
  }
}

// The ports in use and the unread sites, by how they read in capitals.
pub type Twins {
  ports: Spellings,
  unread_sites: Map<Text, Text>,
  pub readonly racks: ProofOnly<List<Rack>>,
  pub readonly unread: ProofOnly<List<Text>>,
}
  claim @ports.are_in_use(@racks)
  claim every cable in rules.cables_in(@racks) { @ports.has_ends_of(cable, @racks) }
  claim every site in @unread {
    any key, _ in @unread_sites { key == in_capitals(site) }
  }
  claim every key, site in @unread_sites { @unread.has(site) and key == in_capitals(site) }

// Two ports for each identifier are enough to name a twin for every port that has one.
type Spellings { first: Map<Text, Port> = Map(), second: Map<Text, Port> = Map() }

pub fn Twins.new(racks: [Rack], unread: [Text]) -> Twins {
  claim identical(result.racks, racks) and result.unread == unread

  inventory = Inventory(racks)
  var ports = Spellings {}
  for done, rack in racks {
    invariant ports.are_in_use(racks)
    invariant every i in 0..done {
      every cable in racks[i].cables { ports.has_ends_of(cable, racks) }
    }

    for at, cable in rack.cables {
      invariant every i in 0..done {
        every each in racks[i].cables { ports.has_ends_of(each, racks) }
      }

      invariant every i in 0..at { ports.has_ends_of(rack.cables[i], racks) }

      ports.add_ends_of(cable, inventory)
    }
  }

  Twins {
    ports,
    unread_sites: Map.of(unread, site => (capitalize(site), site)),
    racks: proof_only(racks),
    unread: proof_only(unread),
  }
}

pub fn capitalize(text: Str) -> Text {
  claim result == in_capitals(text)

  text.upper_ascii()
}

// A name that's typed in the wrong case is no port, and shouldn't cost the real one its label.
fn Spellings.add_ends_of(edit self, cable: Cable, inventory: Inventory) {
  proved require @are_in_use(inventory.racks) and rules.cables_in(inventory.racks).has(cable)
  claim @are_in_use(inventory.racks) and @has_ends_of(cable, inventory.racks)
  claim every port: Port {
    if (old self).has(port) { @has(port) }
  }

  if inventory.check(cable.from, cable.line) is none { @add(cable.from, inventory.racks) }
  if inventory.check(cable.to, cable.line) is none { @add(cable.to, inventory.racks) }
}

fn Spellings.add(edit self, port: Port, racks: ProofOnly<List<Rack>>) {
  proved require @are_in_use(racks) and is_in_use(racks, port)
  claim @are_in_use(racks) and @has(port)
  claim every other: Port {
    if (old self).has(other) { @has(other) }
  }

  id = capitalize(port.id())
  if @first.get_or_insert_by(id, () => port) != port { @second[id] = port }
}

// Returns why the ports on a label can't all be named in capitals, or none if they can.
pub fn Twins.first_clash(self, ports: [Port]) -> Clash? {
  claim match result {
    none => every port in ports { @allows(port) }
    some(clash) => any port in ports { capital_rules.is_clash_of(clash, port, @racks, @unread) }
  }

  for port in ports {
    if @clash(port) is some(clash) { return clash }
  }

  none
}

fn Twins.clash(self, port: Port) -> Clash? {
  claim match result {
    none => @allows(port)
    some(clash) => capital_rules.is_clash_of(clash, port, @racks, @unread)
  }

  id = capitalize(port.id())
  first = @ports.first.get(id) else panic("a port on a label is there, and has a cable")
  if first != port { return :ports(port, first) }
  if @ports.second.get(id) is some(twin) { return :ports(port, twin) }
  :sites(port.site, try @unread_sites.get(capitalize(port.site)))
}

// The port may be named in capitals. Of those that read the same, at most one may.
pub spec fn Twins.allows(self, port: Port) -> Bool {
  @ports.is_first(port) and capital_rules.is_unmistakable(port, @racks, @unread)
}

spec fn Spellings.are_in_use(self, racks: [Rack]) -> Bool {
  (every id, port in @first { id == id_in_capitals(port) and is_in_use(racks, port) })
    and every id, port in @second {
      id == id_in_capitals(port)
        and is_in_use(racks, port)
        and @first.get(id) is some(first)
        and first != port
    }
}

spec fn Spellings.has(self, port: Port) -> Bool {
  @is_first(port) or any id, _ in @second { id == id_in_capitals(port) }
}

spec fn Spellings.is_first(self, port: Port) -> Bool {
  any id, first in @first { id == id_in_capitals(port) and first == port }
}

spec fn Spellings.has_ends_of(self, cable: Cable, racks: [Rack]) -> Bool {
  every port: Port {
    if rules.touches(cable, port)
        and rules.has_port(racks, port)
        and not rules.lacks_port(racks, port) {
      @has(port)
    }
  }
}
