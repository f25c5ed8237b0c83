import random
import /tests/helpers/racks { rack_at }

const panels = "panel A 24; panel a 4"

fn Twins.message_for(self, address: Str) -> Text? {
  @clash(port.parse(address, "HQ", "R1") else panic("it's a valid address")).map(it => "{it}")
}

test "two ports whose panels differ only in case each clash with the other" {
  twins = Twins([rack_at("HQ", "R1", panels)], [])
  for number in 1..=4 {
    (upper, lower) = ("HQ.R1.A.{number}", "HQ.R1.a.{number}")
    expect twins.message_for(upper) == "{upper} would read the same as {lower}"
    expect twins.message_for(lower) == "{lower} would read the same as {upper}"
  }
}

test "two ports clash if their racks or sites differ only in case" {
  (site, name) = each(("HQ", "r1"), ("hq", "R1"), ("Hq", "r1"))
  twins = Twins([rack_at("HQ", "R1", panels), rack_at(site, name, "panel A 9")], [])
  expect twins.message_for("A.9") == "HQ.R1.A.9 would read the same as {site}.{name}.A.9"
  expect twins.message_for("A.10") is none
}

test "a port doesn't clash with itself, or with a number that the other panel doesn't reach" {
  racks = List.filled(each(1, 2), rack_at("HQ", "R1", panels))
  expect Twins(racks, []).message_for("A.5") is none
}

test "a port doesn't clash with one that only a mistyped cable names" {
  typo = each("a.9", "r1.A.9", "hq.R1.A.9")
  twins = Twins([rack_at("HQ", "R1", "{panels}; patch A.1 {typo}")], [])
  expect twins.message_for("A.9") is none
}

test "a port that isn't there clashes only if it reads the same as one that is" {
  twins = Twins([rack_at("HQ", "R1", panels)], [])
  expect twins.message_for("a.9") == "HQ.R1.a.9 would read the same as HQ.R1.A.9"
  expect twins.message_for(each("A.25", "a.25", "B.1", "R2.A.1")) is none
}

test "among panels of one size, the twin is on the first, and the first's twin is on the last" {
  twins = Twins([rack_at("HQ", "R1", "panel ab 4; panel aB 4; panel Ab 4")], [])
  expect twins.message_for("aB.1") == "HQ.R1.aB.1 would read the same as HQ.R1.ab.1"
  expect twins.message_for("ab.1") == "HQ.R1.ab.1 would read the same as HQ.R1.Ab.1"
}

test "a site that wasn't read could have any port" {
  racks = [rack_at("HQ", "R1", panels)]
  expect Twins(racks, ["LAB", "hq"]).message_for("A.5") == "site HQ would read the same as site hq"
  expect Twins(racks, ["LAB", "lab"]).message_for("A.5") is none
}

// The random campuses have few spellings of a panel. Here there are up to 16, of any sizes.
test "a port clashes exactly if another reads the same, whatever the panels' sizes" (seed: Int) {
  var rng = random.new(seed), racks = List<Rack>(), ports = List<Port>()
  for (site, name) in [("H", "R"), ("H", "r"), ("h", "R"), ("h", "r"), ("H", "Q")] {
    var lines = List<Text>()
    for panel in ["ab", "aB", "Ab", "AB", "ab1"] {
      if rng.below(4) > 0 { continue }
      size = 1 + rng.below(6)
      lines.push("panel {panel} {size}")
      for number in 1..=size { ports.push(Port { site, rack: name, panel, number }) }
    }

    rng.shuffle(edit lines)
    racks.push(rack_at(site, name, lines.join(";")))
  }

  rng.shuffle(edit racks)
  twins = Twins(racks, [])
  for port in ports {
    alike = ports.filter(other => other != port and other.id().equals_no_case_ascii(port.id()))
    match twins.clash(port) {
      none => expect alike == []
      some(clash) => expect alike.any(twin => clash == :ports(port, twin))
    }
  }
}
