// The terms and lemmas that only the proofs of finding mistakes use.

part of mistakes

spec fn has_both_ports(inventory: Inventory, cable: Cable) -> Bool {
  inventory.has(cable.from)
    and inventory.has(cable.to)
    and rules.has_port(inventory.racks, cable.from)
    and rules.has_port(inventory.racks, cable.to)
}

spec fn is_listed_at_both(cables: [Cable], cable: Cable) -> Bool {
  rules.is_listed_at(cables, cable.from.site, cable)
    and rules.is_listed_at(cables, cable.to.site, cable)
}

// Every line that lists a cable is among those of the cable's circuit.
proof fn is_listed_in_its_circuit(circuit: Circuit, cables: [Cable], site: Str, cable: Cable) {
  require circuit.is_true_of(cables), circuit.ports.has(cable.from), circuit.ports.has(cable.to)
  claim rules.is_listed_at(cables, site, cable) == rules.is_listed_at(circuit.cables, site, cable)
}
