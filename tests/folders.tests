// Puts each kind of thing that a disk can hold where a site or a rack could be. What it counts as
// depends on what it leads to, however many links are on the way.

import file_details
import io
import system { FakeDisk }
import ../patchlabels
import ./helpers/files { write_file }

with Fs, Disk, FileInfo, FileControl = FakeDisk.new()

type Thing = folder | file | pipe | broken_link

// Makes the thing, which is reached by `name` through that many links. A file is a good rack.
fn make(thing: Thing, folder: Path, name: Str, links: Int) {
  path: Path = "{folder}/{name}"
  if links > 0 {
    hop = "hop {links}"
    make(thing, folder, hop, links - 1)
    file_details.make_symlink_below(io.Folder.open_to_edit(folder), name, hop)
    return
  }

  match thing {
    :folder => io.make_folders(path)
    :file => io.save(path, "panel A 1")
    :pipe => file_details.make_pipe(path, 0o644)
    :broken_link => file_details.make_symlink("gone", path)
  }
}

// Says what becomes of a run from HQ to the port.
fn fate_of_run_to(port: Str) -> Text {
  write_file("HQ/R1.rack", "panel A 1\npatch A.1 {port}")
  plan = patchlabels.plan_site("campus", "HQ", 40) catch :unreadable(_, _) { return "no plan" }
  match plan.problems {
    [] if plan.runs.size == 1 => "labeled"
    [:missing_rack(_, _)] => "missing rack"
    else => "{plan.problems}"
  }
}

test "a site is a folder, or a link that may have led to one" {
  thing = each(Thing.all)
  io.make_folders("campus/HQ")
  make(thing, "campus", "LAB", links: each(0..3))

  is_site = thing is :folder | :broken_link
  expect patchlabels.sites("campus").has("LAB") == is_site
  expect fate_of_run_to("LAB.R1.A.1")
    == if thing is :broken_link { "no plan" } else { "missing rack" }
}

test "a rack is a file, and only a folder that's named like one is passed over" {
  thing = each(Thing.all)
  io.make_folders("campus/HQ")
  make(thing, "campus/HQ", "R2.rack", links: each(0..3))

  expect fate_of_run_to("R2.A.1") == match thing {
    :file => "labeled"
    :folder => "missing rack"
    :pipe | :broken_link => "no plan"
  }
}
