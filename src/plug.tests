import ./port

fn at(address: Str) -> Port {
  port.parse(address, "HQ", "R1") else panic("it's a valid address")
}

// Returns the plug in `own`, on a run that goes through these ports in this order.
fn plug_on(end_behind: Str, own: Str, other: Str, end_beyond: Str) -> Plug {
  Plug { own: at(own), other: at(other), end_beyond: at(end_beyond), end_behind: at(end_behind) }
}

test "an end of the run is named only if it isn't the plug's port" {
  expect plug_on("A.1", "A.1", "B.2", "B.2").parts() == ["HQ.R1.A.1", ">B.2"]
  expect plug_on("A.1", "A.1", "B.2", "C.3").parts() == ["HQ.R1.A.1", ">B.2", ">>C.3"]
  expect plug_on("D.4", "A.1", "B.2", "B.2").parts() == ["HQ.R1.A.1", ">B.2", "<<D.4"]
  expect plug_on("D.4", "A.1", "B.2", "C.3").parts() == ["HQ.R1.A.1", ">B.2", ">>C.3", "<<D.4"]
}

test "each part is shortened by the label's own port, and a rack only along with its site" {
  plug = plug_on("R2.D.4", "A.1", "LAB.R1.B.2", "LAB.R1.C.3")
  expect plug.parts() == ["HQ.R1.A.1", ">LAB.R1.B.2", ">>LAB.R1.C.3", "<<R2.D.4"]
  expect plug.opposite().parts() == ["LAB.R1.B.2", ">HQ.R1.A.1", ">>HQ.R2.D.4", "<<C.3"]
}

test "a label has its identifier, the lines that it uses, and its ports in full" {
  plug = plug_on("D.4", "A.1", "B.2", "C.3")
  expect PlugLabel(plug, Stock { width: 13, lines: 4 })
    == PlugLabel { id: "HQ.R1.A.1", lines: ["HQ.R1.A.1>B.2", ">>C.3<<D.4"], plug }
}
