// Returns the file's role at a site whose only rack is Z.
fn role_beside_z(path: Str) -> FileRole { of(path, Set<Text>.of(["Z.rack", path])) }

test role_beside_z {
  "Z.rack"             => :rack("Z")
  "rack.rack"          => :rack("rack")
  "Z.RACK"             => :misnamed
  "R 1.rack"           => :misnamed
  "R.1.rack"           => :misnamed
  "R 1.rack.rack"      => :misnamed
  "R.rack.txt"         => :stray("R")
  "R.RACK.rack"        => :stray("R")
  "z.rack.bak"         => :stray("z")
  "floor2/room/R.rack" => :stray("R")
  "Z.rack.bak"         => :backup
  "Z.rack.rack"        => :backup
  "old/Z.RACK"         => :backup
  "old/R 1.rack"       => :other
  "R 1.rack.txt"       => :other
  "R.rack."            => :other
  "R.rack~"            => :other
  "R.rack/photo.jpg"   => :other
  "rack"               => :other
}
