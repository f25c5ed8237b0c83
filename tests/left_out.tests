// Examples of a rack whose file is there, but would leave its cables out of the plan. A label would
// then name a panel on the way as its run's end, so there has to be no plan.

import file_details
import io
import system { FakeDisk }
import ../patchlabels
import ./helpers/files { write_file, write_run_to_z }
import ./helpers/plans {
  PlanKind, Printed, empty_message, misnamed_message, refusal, runs, stray_message,
}

with Fs, Disk, FileInfo, FileControl = FakeDisk.new()

const right_plan = Printed { pairs: [("HQ.R.A.1>HQ.Z.B.1", "HQ.Z.B.1>HQ.R.A.1")] }

fn expect_refusal(message: Str) {
  for kind in PlanKind.all { expect (kind, refusal("HQ", kind)) == (kind, message) }
}

test "a rack's file with more after its name stops the plan" {
  file = each("Z.rack.txt", "Z.RACK.TXT")
  write_run_to_z(file)
  expect_refusal(stray_message("HQ", file, "Z"))
  expect patchlabels.sites("campus") == ["HQ"]
}

test "a rack's file in a subfolder stops the plan, even if that's named like the file" {
  file = each("floor2/Z.rack", "floor2/room4/Z.rack", "floor2/Z.rack.txt", "Z.rack/Z.rack")
  write_run_to_z(file)
  expect_refusal(stray_message("HQ", file, "Z"))
}

test "a subfolder that can't be listed stops the plan, unless it's hidden" {
  write_run_to_z()
  for folder in ["floor2/room4", ".trash", "floor2/.trash"] {
    io.make_folders(system.any_path("campus/HQ/{folder}"))
  }

  Fs.denied.extend(["campus/HQ/.trash", "campus/HQ/floor2/.trash"])
  expect runs("HQ", 40) == right_plan

  file_details.chmod("campus/HQ/floor2/room4", each(0o000, 0o300))
  expect_refusal("campus/HQ/floor2/room4: access is denied")
}

test "backups, hidden files, other files and links to folders are passed over" {
  write_run_to_z()
  for file in ["Z.rack.bak", "old/Z.rack"] { write_file("HQ/{file}", "nonsense\n") }
  for file in [".retired/R9.rack", "R9.rack~", "notes.txt", "photos/front.jpg"] {
    write_file("HQ/{file}", "")
  }

  file_details.make_symlink("..", "campus/HQ/photos/up")
  expect runs("HQ", 40) == right_plan
}

test "a stray needs a name that a rack could have, and is a backup only of that very name" {
  write_run_to_z()
  for file in ["old/R 1.rack", "R 1.rack.txt", "Z.rack.rack"] { write_file("HQ/{file}", "x\n") }
  expect runs("HQ", 40) == right_plan

  write_file("HQ/z.rack.bak", "x\n")
  expect_refusal("HQ/z.rack.bak: this isn't read, since rack z's file belongs at HQ/z.rack")
}

test "the first bad rack file is named, and a stray only if there's none" {
  write_run_to_z()
  write_file("HQ/M.rack", "")
  for file in ["A.rack.txt", "Y 1.rack"] { write_file("HQ/{file}", "panel A 2\n") }
  expect_refusal(empty_message("HQ", "M.rack"))

  io.remove("campus/HQ/M.rack")
  expect_refusal(misnamed_message("HQ", "Y 1.rack"))

  io.remove("campus/HQ/Y 1.rack")
  expect_refusal(stray_message("HQ", "A.rack.txt", "A"))
}

test "an empty rack file stops the plan" {
  write_run_to_z()
  write_file("HQ/Z.rack", each("", "\u{feff} \r\n\r\n", "\u{200b}"))
  expect_refusal(empty_message("HQ", "Z.rack"))
}

test "a rack file of zeros, or of a UTF-16 byte order mark, has a bad line" {
  write_run_to_z()
  if each(false, true) {
    write_file("HQ/Z.rack", [0; 64])
  } else {
    write_file("HQ/Z.rack", [0xff, 0xfe])
  }

  expect_refusal("HQ/Z.rack:1: expected `panel NAME PORTS`, `patch PORT PORT` or `trunk PORT PORT`")
}

test "a rack file with only a comment is a placeholder" {
  write_run_to_z()
  write_file("HQ/Z.rack", "# nothing here yet")
  expect runs("HQ", 40) == Printed { pairs: [("HQ.R.A.1>HQ.R.A.2", "HQ.R.A.2>HQ.R.A.1")] }
}

// Puts an empty file at LAB, which HQ's cables lead to only once `link_lab` is called.
fn write_lab(file: Str) {
  write_run_to_z()
  write_file("LAB/Q.rack", "panel A 24")
  write_file("LAB/{file}", "")
}

fn link_lab() {
  write_run_to_z(more_in_r: "patch A.5 LAB.Q.A.1")
  write_file("LAB/Q.rack", "panel A 24\npatch A.1 HQ.R.A.5")
}

test "a stray at another site stops the plan only if that site is read" {
  write_lab("E.rack.txt")
  expect runs("HQ", 40) == right_plan

  link_lab()
  expect_refusal(stray_message("LAB", "E.rack.txt", "E"))
}

test "an empty rack file at another site stops the plan only if that site is read" {
  write_lab("E.rack")
  expect runs("HQ", 40) == right_plan

  link_lab()
  expect_refusal(empty_message("LAB", "E.rack"))
}

test "a disk that fails never hides a stray" {
  write_run_to_z("floor2/room4/Z.rack")
  simulate(() => {
    _ = patchlabels.plan_site("campus", "HQ", 40) catch e {
      expect e is :stray_file("HQ", "floor2/room4/Z.rack", "Z") | :unreadable(_, _) | :interrupted
      return
    }

    panic("it was given a plan")
  })
}

const blanks: List<Text> = [
  " ",
  "\t",
  "\n",
  "\r",
  "\r\n",
  "\u{b}",
  "\u{c}",
  "\u{85}",
  "\u{a0}",
  "\u{2028}",
  "\u{3000}",
  "\u{feff}",
]

test "a rack's file is called empty exactly if it's all white space" (picks: List<u8>) {
  write_run_to_z()
  blank = picks.map(pick => blanks[Int(pick) % blanks.size]).join("")
  write_file("HQ/Z.rack", blank)
  expect_refusal(empty_message("HQ", "Z.rack"))

  write_file("HQ/Z.rack", "{blank}{each("#", "panel B 24", "x")}{blank}")
  expect refusal("HQ") != empty_message("HQ", "Z.rack")
}
