// Knows which racks and ports are there.

import ./port { Name, Port, PortNumber }
import ./rack { Rack }
import ./rules

// The size of each panel, by its site and rack, and then by its name.
pub type Inventory {
  panels: Map<(Text, Text), Map<Name, PortNumber>>,
  pub readonly racks: ProofOnly<List<Rack>>,
}
  claim every rack in @racks { @panels.has((rack.site, rack.name)) }
  claim every place, panels in @panels {
    any rack in @racks {
      rack.site == place.0 and rack.name == place.1 and identical(rack.panels, panels)
    }
  }

// What an address names that isn't there. It's the same for all the ports of a missing rack.
pub type Missing = rack(site: Name, name: Name) | port(Port)

pub fn Inventory.new(racks: [Rack]) -> Inventory {
  claim identical(result.racks, racks)

  Inventory {
    panels: Map.of(racks, rack => ((rack.site, rack.name), rack.panels)),
    racks: proof_only(racks),
  }
}

// Returns none if the port is there.
pub fn Inventory.missing(self, port: Port) -> Missing? {
  claim (result is none) == @has(port)
  claim match result {
    none => rules.has_port(@racks, port)
    some(:rack(site, name)) =>
      site == port.site and name == port.rack and not rules.has_rack(@racks, port)
    some(:port(named)) => named == port and rules.lacks_port(@racks, port)
  }

  panels = @panels.get((port.site, port.rack)) else return :rack(port.site, port.rack)
  if panels.get(port.panel) is some(size) and port.number <= size { return none }
  :port(port)
}

pub spec fn Inventory.has(self, port: Port) -> Bool {
  @panels.get((port.site, port.rack)) is some(panels)
    and panels.get(port.panel) is some(size)
    and port.number <= size
}
