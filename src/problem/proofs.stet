// The terms and lemmas that only the proofs of finding problems use.

part of problem

spec fn Inventory.has(self, port: Port) -> Bool {
  @panels.get((port.site, port.rack)) is some(panels)
    and panels.get(port.panel) is some(size)
    and port.number <= size
}

spec fn Inventory.has_both_ports(self, cable: Cable) -> Bool {
  @has(cable.from)
    and @has(cable.to)
    and rules.has_port(@racks, cable.from)
    and rules.has_port(@racks, cable.to)
}

spec fn is_listed_at_both(cables: [Cable], cable: Cable) -> Bool {
  rules.is_listed_at(cables, cable.from.site, cable)
    and rules.is_listed_at(cables, cable.to.site, cable)
}

// Every line that lists a cable is among those of the cable's circuit.
proof fn is_listed_in_its_circuit(circuit: Circuit, cables: [Cable], site: Str, cable: Cable) {
  require circuit.is_true_of(cables), circuit.ports.has(cable.from), circuit.ports.has(cable.to)
  claim rules.is_listed_at(cables, site, cable) == rules.is_listed_at(circuit.cables, site, cable)
}
