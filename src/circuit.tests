import /tests/helpers/racks { rack_at }

fn short(ports: [Port]) -> Text { ports.map(port => "{port.panel}.{port.number}").join(" ") }

fn circuits_of(lines: Str) -> List<Circuit> { trace(rack_at("HQ", "R1", lines).cables, "HQ") }

// Describes the circuits of a rack whose lines are separated by semicolons.
fn shapes(lines: Str) -> Text {
  described = circuits_of(lines).map(circuit => match circuit.shape {
    :straight(path) => short(path)
    :looped => "loop {short(circuit.ports)}"
    :forked(forks) => "fork {short(forks.map(fork => fork.port))}"
  })

  described.join(", ")
}

test "a run is followed through panels, whatever order it's listed in" {
  expect shapes("") == ""
  expect shapes("patch B.1 A.1") == "A.1 B.1"
  expect shapes("patch C.1 A.1; patch Z.1 B.1; trunk B.1 A.1") == "C.1 A.1 B.1 Z.1"
  expect shapes("patch A.1 B.1; trunk C.1 B.1") == "A.1 B.1 C.1"
}

test "circuits are in the order of their ports' numbers" {
  expect shapes("patch A.10 B.1; patch A.9 B.2") == "A.9 B.2, A.10 B.1"
}

test "a cable that's listed twice is one cable" {
  expect shapes("patch A.1 B.1; patch B.1 A.1; patch A.1 B.1") == "A.1 B.1"
}

test "a circuit that comes back to where it began is a loop" {
  expect shapes("patch A.1 A.1") == "loop A.1"
  expect shapes("patch A.1 B.1; trunk A.1 B.1") == "loop A.1 B.1"
  expect shapes("patch A.1 B.1; trunk B.1 B.1") == "loop A.1 B.1"
  expect shapes("patch A.1 A.2; trunk A.1 B.1; trunk A.2 B.2; patch B.1 B.2")
    == "loop A.1 A.2 B.1 B.2"
}

test "two cables on one side of a port are a fork" {
  expect shapes("patch A.1 B.1; patch C.1 A.1; patch D.1 D.2") == "fork A.1, D.1 D.2"
  expect shapes("trunk A.1 B.1; trunk A.1 C.1") == "fork A.1"
  expect shapes("patch A.1 A.1; patch A.1 B.1") == "fork A.1"

  // A walk from Z.1 would go round A and B.
  expect shapes("patch Z.1 A.1; trunk A.1 B.1; patch B.1 A.1") == "fork A.1"
}

test "a fork names the lines that disagree, and a circuit keeps all of its own" {
  circuits = circuits_of("patch A.1 B.1; trunk A.1 D.1; patch E.1 E.2; patch C.1 A.1")
  expect circuits[0].shape is :forked([fork]) and fork.lines.map(line => line.number) == [1, 4]
  expect circuits[0].cables.map(cable => cable.line.number) == [1, 2, 4]
}

test "a circuit with no port at the site is left out" {
  cables = rack_at("HQ", "R1", "patch A.1 A.2; patch A.3 LAB.R1.B.1").cables
  expect trace(cables, "LAB").map(circuit => short(circuit.ports)) == ["A.3 B.1"]
}
