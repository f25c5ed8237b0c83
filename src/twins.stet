// Finds the ports that couldn't be told apart if they were printed in capitals.

import ./capital_rules { id_in_capitals, in_capitals }
import ./port { Port }
import ./rack { Rack }
import ./rules

// Why a port can't be named in capitals.
pub type Clash =
  // Both ports are there, with a cable or without, and their addresses differ only in case.
  | ports(port: Port, twin: Port)
  // The name of the port's site differs only in case from that of a site which wasn't read, and so
  // may have a port that reads the same.
  | sites(site: Text, twin: Text)

pub Clash is Shown {
  fn text(self) -> Text {
    match self {
      :ports(port, twin) => "{port.id()} would read the same as {twin.id()}"
      :sites(site, twin) => "site {site} would read the same as site {twin}"
    }
  }
}

// The panels and the unread sites, by how they read in capitals.
pub type Twins {
  panels: Spellings,
  unread_sites: Map<Text, Text>,
  pub readonly racks: ProofOnly<List<Rack>>,
  pub readonly unread: ProofOnly<List<Text>>,
}
  claim @panels.are_in(@racks)
  claim every rack in @racks { @panels.has_panels_of(rack) }
  claim every site in @unread {
    any key, _ in @unread_sites { key == in_capitals(site) }
  }
  claim every key, site in @unread_sites { @unread.has(site) and key == in_capitals(site) }

// The two largest panels that read each way, each as its last port. They're enough to name a twin
// for every port that has one, however many ports there are.
type Spellings { first: Map<Text, Port> = Map(), second: Map<Text, Port> = Map() }

pub fn Twins.new(racks: [Rack], unread: [Text]) -> Twins {
  claim identical(result.racks, racks) and result.unread == unread

  var panels = Spellings {}
  for done, rack in racks {
    invariant panels.are_in(racks)

    for panel, size in rack.panels {
      invariant every i in 0..done { panels.has_panels_of(racks[i]) }
      invariant every name, number in rack.panels {
        _rest.has(name)
          or panels.has(Port { site: rack.site, rack: rack.name, panel: name, number })
      }

      panels.add(Port { site: rack.site, rack: rack.name, panel, number: size }, proof_only(racks))
    }
  }

  Twins {
    panels,
    unread_sites: Map.of(unread, site => (capitalize(site), site)),
    racks: proof_only(racks),
    unread: proof_only(unread),
  }
}

pub fn capitalize(text: Str) -> Text {
  claim result == in_capitals(text)

  text.upper_ascii()
}

// Returns the same text for the ports of all the panels that read the same in capitals.
fn spelling(port: Port) -> Text { capitalize(Port { ..port, number: 1 }.id()) }

fn share_panel(a: Port, b: Port) -> Bool {
  a.site == b.site and a.rack == b.rack and a.panel == b.panel
}

// Takes in the panel that ends with this port.
fn Spellings.add(edit self, last: Port, racks: ProofOnly<List<Rack>>) {
  proved require @are_in(racks) and rules.has_port(racks, last)
  claim @are_in(racks) and @has(last)
  claim every other: Port {
    if (old self).has(other) { @has(other) }
  }

  key = spelling(last)
  edit first = @first.get_or_insert(key, last)
  smaller = if last.number > first.number { replace(edit first, last) } else { copy last }
  if share_panel(first, smaller) { return }
  if @second.get(key) is some(second) and second.number > smaller.number { return }
  @second[key] = smaller
}

// Returns why the ports on a label can't all be named in capitals, or none if they can.
pub fn Twins.first_clash(self, ports: [Port]) -> Clash? {
  claim match result {
    none => every port in ports { @allows(port) }
    some(clash) => any port in ports { capital_rules.is_clash_of(clash, port, @racks, @unread) }
  }

  for port in ports {
    if @clash(port) is some(clash) { return clash }
  }

  none
}

fn Twins.clash(self, port: Port) -> Clash? {
  claim match result {
    none => @allows(port)
    some(clash) => capital_rules.is_clash_of(clash, port, @racks, @unread)
  }

  key = spelling(port)
  first = match @panels.first.get(key) {
    some(last) if port.number <= last.number => last
    else => panic("a port on a label is there")
  }

  rival = if share_panel(first, port) { @panels.second.get(key) } else { first }
  if rival is some(last) and port.number <= last.number {
    return :ports(port, Port { ..last, number: port.number })
  }

  prove every twin: Port {
    if rules.has_port(@racks, twin) and twin != port {
      id_in_capitals(twin) != id_in_capitals(port)
    }
  } by {
    ids_match_by_panel_and_number(twin, port)
    prove every rack in @racks {
      if rules.is_rack_of(rack, twin) and rack.panels.get(twin.panel) is some(size) {
        @panels.has(Port { ..twin, number: size })
      }
    }
  }

  :sites(port.site, try @unread_sites.get(capitalize(port.site)))
}

// The port may be named in capitals. Of those that read the same, at most one may.
pub spec fn Twins.allows(self, port: Port) -> Bool {
  rules.has_port(@racks, port) and capital_rules.is_unmistakable(port, @racks, @unread)
}

spec fn spelled(port: Port) -> List<u8> { id_in_capitals(Port { ..port, number: 1 }) }

proof fn ids_match_by_panel_and_number(a: Port, b: Port) {
  claim (id_in_capitals(a) == id_in_capitals(b))
    == (spelled(a) == spelled(b) and a.number == b.number)
}

spec fn Spellings.are_in(self, racks: [Rack]) -> Bool {
  (every key, last in @first { key == spelled(last) and rules.has_port(racks, last) })
    and every key, last in @second {
      key == spelled(last)
        and rules.has_port(racks, last)
        and @first.get(key) is some(first)
        and not share_panel(first, last)
        and last.number <= first.number
    }
}

// The port is on the first panel of its spelling, or the second is large enough to have its number.
spec fn Spellings.has(self, port: Port) -> Bool {
  (any key, last in @first {
    key == spelled(port) and share_panel(last, port) and port.number <= last.number
  }) or any key, last in @second { key == spelled(port) and port.number <= last.number }
}

spec fn Spellings.has_panels_of(self, rack: Rack) -> Bool {
  every port: Port {
    if rules.is_rack_of(rack, port) and rack.panels.get(port.panel) == port.number { @has(port) }
  }
}
