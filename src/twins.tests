import random
import /tests/helpers/racks { rack_at }

const panels = "panel A 24; panel a 4"

fn Twins.message_for(self, address: Str) -> Text? {
  @clash(port.parse(address, "HQ", "R1") else panic("it's a valid address")).map(it => "{it}")
}

test "two cabled ports whose panels differ only in case each clash with the other" {
  twins =
    Twins([rack_at("HQ", "R1", "{panels}; patch A.1 A.2; {each("patch", "trunk")} a.3 a.1")], [])
  expect twins.message_for("A.1") == "HQ.R1.A.1 would read the same as HQ.R1.a.1"
  expect twins.message_for("a.1") == "HQ.R1.a.1 would read the same as HQ.R1.A.1"
}

test "two ports clash if their racks or sites differ only in case" {
  (site, name) = each(("HQ", "r1"), ("hq", "R1"), ("Hq", "r1"))
  twins =
    Twins([rack_at("HQ", "R1", "{panels}; patch A.9 A.10"), rack_at(site, name, "panel A 9")], [])
  expect twins.message_for("A.9") == "HQ.R1.A.9 would read the same as {site}.{name}.A.9"
  expect twins.message_for("A.10") is none
}

test "a port clashes with one that has no cable, but not with itself" {
  twins = Twins([rack_at("HQ", "R1", "{panels}; patch A.5 a.2; patch a.2 A.5; trunk A.5 A.4")], [])
  expect twins.message_for("a.2") == "HQ.R1.a.2 would read the same as HQ.R1.A.2"
  expect twins.message_for("A.4") == "HQ.R1.A.4 would read the same as HQ.R1.a.4"
  expect twins.message_for("A.5") is none
}

test "a port doesn't clash with one that isn't there" {
  typo = each("a.9", "r1.A.9", "hq.R1.A.9")
  twins =
    Twins([rack_at("HQ", "R1", "{panels}; patch A.1 {typo}; patch A.9 A.10; patch {typo} A.2")], [])
  expect twins.message_for("A.9") is none
}

test "a site that wasn't read could have any port" {
  racks = [rack_at("HQ", "R1", "{panels}; patch A.5 A.6")]
  expect Twins(racks, ["LAB", "hq"]).message_for("A.5") == "site HQ would read the same as site hq"
  expect Twins(racks, ["LAB", "lab"]).message_for("A.5") is none
}

// The random campuses have few spellings of a panel. Here there are up to 16, of any sizes.
test "a port clashes exactly if another reads the same, whatever the panels' sizes" (seed: Int) {
  var rng = random.new(seed), racks = List<Rack>(), ports = List<Port>()
  for (site, name) in [("H", "R"), ("H", "r"), ("h", "R"), ("h", "r"), ("H", "Q")] {
    var lines = List<Text>()
    for panel in ["ab", "aB", "Ab", "AB", "ab1"] {
      if rng.below(4) > 0 { continue }
      size = 1 + rng.below(6)
      lines.push("panel {panel} {size}")
      for number in 1..=size { ports.push(Port { site, rack: name, panel, number }) }
    }

    rng.shuffle(edit lines)
    racks.push(rack_at(site, name, lines.join(";")))
  }

  rng.shuffle(edit racks)
  twins = Twins(racks, [])
  for port in ports {
    alike = ports.filter(other => other != port and other.id().equals_no_case_ascii(port.id()))
    match twins.clash(port) {
      none => expect alike == []
      some(clash) => expect alike.any(twin => clash == :ports(port, twin))
    }
  }
}
