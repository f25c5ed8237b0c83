import codec
import file_details
import system { FakeDisk }
import ./tests/helpers/files { write_file, write_run_to_z }
import ./tests/helpers/plans { Printed, plugs_in_capitals, refusal, runs }

with Fs, Disk, FileInfo, FileControl = FakeDisk.new()

fn write_headquarters() {
  write_file("HQ/R1.rack", "panel SW 48\npanel A 24\npatch SW.1 A.1\ntrunk A.1 R2.A.1  # riser\n")
  write_file("HQ/R2.rack", "panel A 24\npanel SRV 4\npatch A.1 SRV.2\n")
}

const headquarters_plan = Printed { pairs: [("HQ.R1.SW.1>HQ.R2.SRV.2", "HQ.R2.SRV.2>HQ.R1.SW.1")] }

test "a site's plan comes from its own rack files" {
  write_headquarters()
  write_file("LAB/R1.rack", "this isn't read")
  expect runs("HQ", 40) == headquarters_plan
}

test "the sites are the folders that have names" {
  for file in ["LAB/R1.rack", "HQ/R1.rack", ".git/config", "old copies/R1.rack", "LICENSE"] {
    write_file(file, "")
  }

  expect sites("campus") == ["HQ", "LAB"]
}

test "a site with no rack files has plans with nothing in them, and no rack to pick" {
  write_run_to_z()
  write_file("NEW/notes.txt", "")
  expect runs("NEW", 40) == Printed {} and plugs_in_capitals("NEW", 24, 2) == Printed {}
  expect refusal("NEW", each(:rack, :rack_in_capitals)) == "there's no rack named R at site NEW"
}

test "a link to a file isn't a site" {
  write_file("HQ/R1.rack", "panel A 3\npatch A.1 A.2\npatch A.3 README.R1.A.1")
  write_file("README.md", "")
  file_details.make_symlink("README.md", "campus/README")
  expect sites("campus") == ["HQ"]
  expect runs("HQ", 40).pairs == [("HQ.R1.A.1>HQ.R1.A.2", "HQ.R1.A.2>HQ.R1.A.1")]
}

test "a site has to be named exactly, even on a disk that ignores case" {
  Fs.ignores_case = true
  write_headquarters()
  site = each("hq", "LAB", "", ".", "..", "HQ/", "../campus/HQ")
  expect refusal(site) == "there's no site named {site}"
}

test "files that aren't racks are passed over" {
  write_headquarters()
  for file in ["notes.txt", "R1.rack~", "._R1.rack", "old/R1.rack", "R3.rack/photo.jpg"] {
    write_file("HQ/{file}", "junk")
  }

  expect runs("HQ", 40) == headquarters_plan
}

test "a rack's file with a bad name is refused" {
  file = each("R 3.rack", "R.3.rack", "R3.RACK")
  write_file("HQ/{file}", "")
  expect plan_site("campus", "HQ", 40) fails :bad_file_name("HQ", _)
}

test "a comment may be in another encoding" {
  write_headquarters()
  write_file("HQ/R3.rack", concat(["# caf", [0xe9]]))
  expect runs("HQ", 40) == headquarters_plan
}

fn write_cable_with(comment: [u8]) {
  write_file("HQ/R.rack", concat(["panel A 24\npatch A.1 A.2 ", comment, "\n"]))
}

// `# корпус В… уточнить` in Windows-1251, and `# สาย… ใหม่` in Windows-874. Each has the bytes C2
// 85, which are a line break in UTF-8.
const in_russian = "2320eaeef0eff3f120c28520f3f2eef7ede8f2fc"
const in_thai = "2320cad2c28520e3cbc1e8"

test "a harmless comment may have an unusual line break, or seem to" {
  hex = each(in_russian, in_thai, codec.hex("# see\u{2028}the plan"))
  write_cable_with(codec.from_hex(hex) else panic("it's hexadecimal"))
  expect runs("HQ", 40) == Printed { pairs: [("HQ.R.A.1>HQ.R.A.2", "HQ.R.A.2>HQ.R.A.1")] }
}

test "a comment that could hide a cable is refused, whatever its encoding" {
  var comment = copy "# ".bytes
  if each(false, true) { comment.push(0xe9) }
  comment.extend("see{each("\u{2028}", "\u{85}", "\u{c}")}{each("patch", "PATCH")} A.3 A.4")
  write_cable_with(comment)
  expect refusal("HQ")
    == "HQ/R.rack:2: this comment has an unusual line break, which could hide the next line: retype it"
}

test "a bad line stops the whole plan" {
  write_headquarters()
  write_file("HQ/R3.rack", "panel A 24\npatch A.1 R1.SW.l\n")
  expect refusal("HQ")
    == "HQ/R3.rack:2: `R1.SW.l` isn't a port's address, such as A.7, R2.A.7 or HQ.R2.A.7"
}

test "a file that can't be read isn't taken for a missing rack" {
  write_headquarters()
  Fs.denied.push("campus/HQ/R2.rack")
  expect refusal("HQ") == "campus/HQ/R2.rack: access is denied"
}

test "a campus's folder has to be there" {
  expect refusal("HQ") == "campus: no such file or folder"
}

// A run from EAST to WEST, by way of CORE, which also has a trunk to ANNEX.
fn write_linked_sites() {
  write_file("EAST/R1.rack", "panel A 2\npatch A.1 A.2\ntrunk A.2 CORE.R1.A.1")
  write_file("WEST/R1.rack", "panel A 2\npatch A.1 A.2\ntrunk A.2 CORE.R1.A.2")
  write_file(
    "CORE/R1.rack",
    """
      panel A 3
      trunk A.1 EAST.R1.A.2
      trunk WEST.R1.A.2 A.2
      trunk A.3 ANNEX.R1.A.1
      patch A.1 A.2
      """,
  )
}

test "a run is followed through other sites, and has the same labels at each" {
  write_linked_sites()
  expect runs(each("EAST", "CORE", "WEST"), 40).pairs
    == [("EAST.R1.A.1>WEST.R1.A.1", "WEST.R1.A.1>EAST.R1.A.1")]
}

test "another site is read only if a run leads there" {
  write_linked_sites()
  write_file("ANNEX/R1.rack", "junk")
  expect refusal("EAST") is none
  expect plan_site("campus", "CORE", 40) fails :bad_line(_)
}

test "a cable to a site that isn't there is reported" {
  write_linked_sites()
  expect plan_site("campus", "CORE", 40).problems.map(problem => "{problem}")
    == ["CORE/R1.rack:4: there's no rack R1 at site ANNEX"]
}

test "a port that's patched twice at another site costs the run its labels" {
  write_linked_sites()
  write_file("WEST/R2.rack", "panel A 1\npatch A.1 R1.A.2")
  plan = plan_site("campus", "EAST", 40)
  expect plan.runs.is_empty()
  expect plan.problems is [:patched_twice(port, _, _)] and port.id() == "WEST.R1.A.2"
}

// The owner chose this limit, so that one bad file can't stop every site's plan.
test "a plan doesn't know of a cable that only a site which it doesn't read lists" {
  write_linked_sites()
  write_file("ANNEX/R1.rack", "panel A 2\ntrunk A.1 CORE.R1.A.3\npatch A.2 EAST.R1.A.1")
  expect runs("EAST", 40).pairs == [("EAST.R1.A.1>WEST.R1.A.1", "WEST.R1.A.1>EAST.R1.A.1")]

  // A spare trunk leads from CORE to ANNEX, so CORE's plan does.
  plan = plan_site("campus", "CORE", 40)
  expect plan.runs.is_empty()
  expect plan.problems is [:patched_twice(port, _, _), :unconfirmed(_, _)]
    and port.id() == "EAST.R1.A.1"
}

test "a disk that fails gives the whole plan or none" {
  write_headquarters()
  simulate(() => {
    found = runs("HQ", 40) catch e {
      expect e is :unreadable(_, _) | :interrupted
      return
    }

    expect found == headquarters_plan
  })
}

test "a disk that fails never makes another site's racks look missing" {
  write_linked_sites()
  simulate(() => {
    plan = plan_site("campus", "EAST", 40) catch e {
      expect e is :unreadable(_, _) | :interrupted
      return
    }

    expect plan.problems.is_empty()
    expect plan.runs.map(run => run.first.text) == ["EAST.R1.A.1>WEST.R1.A.1"]
  })
}

test "a message doesn't pass a file's control characters on to a terminal" {
  (file, text) = each(
    ("R1.rack", "patch \u{1b}[2J A.1"),
    ("\u{1b}[2J.rack", ""),
    ("\u{1b}[2J/R1.rack", ""),
    ("locked\u{1b}[2J/notes.txt", ""),
  )

  write_file("HQ/{file}", text)
  Fs.denied.push("campus/HQ/locked\u{1b}[2J")
  expect refusal("HQ") is some(message) and message.contains("[2J") and not message.has('\u{1b}')
}
