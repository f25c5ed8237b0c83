// Makes random campuses for the models' tests, and spells out their files. It calls nothing of the
// library's.

import random
import ./choices { pick }
import ./files { write_file }

pub data Address { site: Text, rack: Text, panel: Text, number: Int }

pub Address is Ordered

pub Address is Shown {
  fn text(self) -> Text { "{@site}.{@rack}.{@panel}.{@number}" }
}

// A cable, and the site, rack and number of the line that lists it.
pub data Wire { kind: Text, a: Address, b: Address, site: Text, rack: Text, number: Int }

pub fn Wire.line(self) -> Text { "{@site}/{@rack}.rack:{@number}" }

pub const site_names: List<Text> = ["N", "S", "WW"]
pub const kinds: List<Text> = ["patch", "trunk"]

// Racks and panels differ from place to place, so that a lookup in the wrong one shows.
pub fn rack_names(site: Str) -> List<Text> {
  match site {
    "N" | "S" => ["R1", "R2"]
    "WW" => ["R1", "R10"]
    else => []
  }
}

// Returns 0 for a panel that isn't there.
pub fn panel_size(site: Str, rack: Str, panel: Str) -> Int {
  match panel {
    "A" => if site == "S" { 9 } else { 10 }
    "B" => if rack == "R1" { 3 } else { 0 }
    else => 0
  }
}

// Returns a port that's usually real, and usually at the site `near`.
fn random_port(edit rng: random.Rng, near: Str) -> Address {
  site = if rng.below(4) == 0 { pick(edit rng, site_names) } else { copy near }
  rack = pick(edit rng, rack_names(site))
  panel = if rack == "R1" and rng.below(4) == 0 { "B" } else { "A" }
  size = panel_size(site, rack, panel)
  port = Address { site, rack, panel, number: 1 + rng.below(size) }
  match rng.below(80) {
    0 => Address { ..port, site: "X" }
    1 => Address { ..port, rack: pick(edit rng, ["R2", "R10", "r1"]) }
    2 => Address { ..port, panel: pick(edit rng, ["B", "a"]) }
    3 => Address { ..port, number: size + 1 }
    else => port
  }
}

// Lists a cable in some file of the site that `a` is at, if there is such a site.
fn list(edit wires: List<Wire>, edit rng: random.Rng, kind: Str, a: Address, b: Address) {
  if not site_names.has(a.site) { return }
  rack = pick(edit rng, rack_names(a.site))
  (from, to) = if rng.below(2) == 0 { (a, b) } else { (b, a) }
  wires.push(Wire { kind, a: from, b: to, site: a.site, rack, number: 0 })
}

// Lays runs of up to four cables. There are few ports, so some runs meet, and a few are closed.
pub fn random_wires(seed: Int) -> List<Wire> {
  var rng = random.new(seed), wires = List<Wire>()
  for _ in 0..rng.below(12) {
    var near = pick(edit rng, site_names)
    start = random_port(edit rng, near)
    var a = start
    first_side = rng.below(2)
    for side in first_side..=first_side + rng.below(4) {
      if site_names.has(a.site) { near = a.site }
      b = if rng.below(12) == 0 { copy start } else { random_port(edit rng, near) }
      list(edit wires, edit rng, kinds[side % 2], a, b)
      if rng.below(8) > 0 { list(edit wires, edit rng, kinds[side % 2], b, a) }
      a = b
    }
  }

  // Some lines are skipped, for `rack_text` to fill.
  rng.shuffle(edit wires)
  var last_line = Map<(Text, Text), Int>()
  for edit wire in wires {
    edit number = last_line.get_or_insert((wire.site, wire.rack), 0)
    number += 1 + rng.below(2)
    wire.number = number
  }

  wires
}

// Writes the port's address in one of the ways that mean it in this rack's file.
fn spelled(port: Address, site: Str, rack: Str, edit rng: random.Rng) -> Text {
  parts = [port.site, port.rack, port.panel, port.number.zero_pad(1 + rng.below(2))]
  optional = if port.site != site { 0 } else if port.rack != rack { 1 } else { 2 }
  parts[rng.below(optional + 1)..].join(".")
}

fn rack_text(wires: [Wire], site: Str, rack: Str, edit rng: random.Rng) -> Text {
  var lines = List<Text>()
  for wire in wires.filter(wire => wire.site == site and wire.rack == rack) {
    while lines.size < wire.number - 1 { lines.push(pick(edit rng, ["", " ", "# patch A.1 A.2"])) }
    a = spelled(wire.a, site, rack, edit rng)
    b = spelled(wire.b, site, rack, edit rng)
    gap = pick(edit rng, [" ", "\t", "  "])
    lines.push("{wire.kind}{gap}{a}{gap}{b}{pick(edit rng, ["", " ", "#A.3", " # a # b"])}")
  }

  for panel in ["A", "B"] {
    size = panel_size(site, rack, panel)
    if size > 0 { lines.push("panel {panel} {size}") }
  }

  lines.join(pick(edit rng, ["\n", "\r\n", "\r"]))
}

// Returns the path and the text of each rack's file.
pub fn rack_files(wires: [Wire], seed: Int) -> List<(Text, Text)> {
  var rng = random.new(seed), found = List<(Text, Text)>()
  for site in site_names {
    for rack in rack_names(site) {
      found.push(("{site}/{rack}.rack", rack_text(wires, site, rack, edit rng)))
    }
  }

  found
}

// Writes the seed's campus, and returns its cables.
pub fn write_random_campus(seed: Int) -> List<Wire> {
  wires = random_wires(seed)
  for (path, text) in rack_files(wires, seed) { write_file(path, text) }
  wires
}
