// Finds the ports that couldn't be told apart if they were printed in capitals.

import ./port { Name, Port }
import ./problem { Inventory }
import ./rack { Rack }

// Why a port can't be named in capitals.
pub type Clash =
  // Both ports have a cable, and their addresses differ only in case.
  | ports(port: Port, twin: Port)
  // The name of the port's site differs only in case from that of a site which wasn't read, and so
  // may have a port that reads the same.
  | sites(site: Text, twin: Text)

pub Clash is Shown {
  fn text(self) -> Text {
    match self {
      :ports(port, twin) => "{port.id()} would read the same as {twin.id()}"
      :sites(site, twin) => "site {site} would read the same as site {twin}"
    }
  }
}

// Each map's keys are in capitals.
pub type Twins {
  // The first port that has each identifier, among those that have a cable.
  first: Map<Text, Port>,
  // Another port that has it, if there's any.
  second: Map<Text, Port>,
  unread_sites: Map<Text, Text>,
}

pub fn Twins.new(racks: [Rack], unread: [Name]) -> Twins {
  inventory = Inventory(racks)
  var twins = Twins {
    first: Map(),
    second: Map(),
    unread_sites: Map.of(unread, site => (site.upper_ascii(), site)),
  }

  for rack in racks {
    for cable in rack.cables {
      // A name that's typed in the wrong case is no port, and shouldn't cost the real one its
      // label.
      if inventory.check(cable.from, cable.line) is none { twins.add(cable.from) }
      if inventory.check(cable.to, cable.line) is none { twins.add(cable.to) }
    }
  }

  twins
}

fn Twins.add(edit self, port: Port) {
  id = port.id().upper_ascii()
  if @first.get_or_insert_by(id, () => port) != port { @second[id] = port }
}

// Returns why the ports on a label can't all be named in capitals, or none if they can.
pub fn Twins.first_clash(self, ports: [Port]) -> Clash? {
  for port in ports {
    if @clash(port) is some(clash) { return clash }
  }

  none
}

fn Twins.clash(self, port: Port) -> Clash? {
  id = port.id().upper_ascii()
  first = @first.get(id) else panic("a port on a label is there, and has a cable")
  if first != port { return :ports(port, first) }
  if @second.get(id) is some(twin) { return :ports(port, twin) }
  :sites(port.site, try @unread_sites.get(port.site.upper_ascii()))
}
