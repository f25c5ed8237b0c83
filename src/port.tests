fn id_of(text: Str) -> Text? { parse(text, "HQ", "R1").map(port => port.id()) }

test id_of {
  "A.7"          => some("HQ.R1.A.7")
  "A.007"        => some("HQ.R1.A.7")
  "R2.sw-1.48"   => some("HQ.R2.sw-1.48")
  "LAB.R_2.B.12" => some("LAB.R_2.B.12")
}

test "what isn't an address is refused" {
  text = each(
    "",
    "A",
    "7",
    "A.",
    ".7",
    "A.0",
    "A.-1",
    "A.+1",
    "A.x",
    "R1..7",
    "X.HQ.R1.A.7",
    "Ä.7",
    "A>B.7",
    "../A.7",
    "A.9223372036854775808",
  )
  expect id_of(text) is none
}

test "an identifier reads back as its port, from any rack" (port: Port) {
  expect parse(port.id(), "elsewhere", "other") == port
}

test "a short address reads back as its port, where it's printed" (here: Port, drawn: Port) {
  port = Port { ..drawn, site: each(here.site, drawn.site), rack: each(here.rack, drawn.rack) }
  expect parse(port.address_from(here), here.site, here.rack) == port
}

test "names that run together still give different identifiers" {
  expect id_of("A1.1") != id_of("A.11")
  expect id_of("R-1.A.1") != id_of("R.1-A.1")
}
