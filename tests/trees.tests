// Fills a site's folder with a random tree of files and links. Each name is put together from parts
// whose meaning is known, so the test never has to take one apart as the library does.

import file_details
import io
import random
import system { FakeDisk }
import ../patchlabels
import ./helpers/choices { pick }
import ./helpers/files { write_file }
import ./helpers/plans { PlanKind, misnamed_message, refusal, stray_message }

with Fs, Disk, FileInfo, FileControl = FakeDisk.new()

// No file is given one of these names.
const subfolders: List<Text> = ["floor2", "room 4", "old.rack", "W.rack.d", "caf\u{e9}", ".trash"]

const rack_names: List<Text> = ["R", "Z", "z", "idf-2_a", "rack"]
const other_stems: List<Text> = ["", ".Z", "._Q", "Z (copy)", "Z.1"]

// What follows the stem: `.rack` in some case of letters, that and a dot and more, or neither.
const extensions: List<Text> = [".rack", ".RACK", ".rAck"]
const additions: List<Text> = [".txt", ".1", ".tar.gz", ".rack", ".RACK", ". old", ".."]
const other_endings: List<Text> = ["", ".txt", ".rack~", ".rack.", ".racks", ".racks.txt", "_rack"]

type Thing = file | link_to_file | broken_link | link_to_folder

data Entry { folders: List<Text>, stem: Text, ending: Text, has_addition: Bool, thing: Thing }

fn Entry.path(self) -> Text { (@folders + [@stem + @ending]).join("/") }

fn Entry.is_rack(self) -> Bool {
  @folders.is_empty() and rack_names.has(@stem) and @ending == ".rack"
}

fn random_entry(edit rng: random.Rng) -> Entry {
  form = rng.below(3)
  Entry {
    folders: List.filled_by(rng.below(2) * rng.below(5), _ => pick(edit rng, subfolders)),
    stem: pick(edit rng, if rng.below(4) == 0 { other_stems } else { rack_names }),
    ending: match form {
      0 => pick(edit rng, extensions)
      1 => pick(edit rng, extensions) + pick(edit rng, additions)
      else => pick(edit rng, other_endings)
    },
    has_addition: form == 1,
    thing: if rng.below(2) == 0 { :file } else { Thing.all[rng.below(Thing.all.size)] },
  }
}

// R always has its file, and the other racks sometimes do.
fn random_tree(seed: Int) -> List<Entry> {
  var rng = random.new(seed), entries = List<Entry>()
  for stem in rack_names {
    if stem != "R" and rng.below(2) == 0 { continue }
    entries.push(Entry { folders: [], stem, ending: ".rack", has_addition: false, thing: :file })
  }

  for _ in 0..=rng.below(4) {
    entry = random_entry(edit rng)
    if entry.is_rack() or (entry.stem.is_empty() and entry.ending.is_empty()) { continue }
    if entries.all(other => other.path() != entry.path()) { entries.push(entry) }
  }

  entries
}

fn Entry.make(self, edit rng: random.Rng) {
  io.make_folders(system.any_path((["campus/HQ"] + @folders).join("/")))
  path = "HQ/{@path()}"
  site = "../".repeat(@folders.size) + "."
  match @thing {
    :file if @is_rack() => write_file(path, "panel A 2\npatch A.1 A.2")
    :file => write_file(path, pick(edit rng, ["", "nonsense", "patch R.A.1 R.A.9"]))
    :link_to_file => link(path, "{site}/R.rack")
    :broken_link => link(path, "gone")
    :link_to_folder => link(path, site)
  }
}

fn link(path: Str, target: Str) {
  file_details.make_symlink(system.any_path(target), system.any_path("campus/{path}"))
}

// Returns the message for this entry, if it should stop the plan.
fn Entry.fault(self, racks: [Text]) -> Text? {
  is_hidden = @stem.is_empty() or @stem.starts_with(".") or @folders.has(".trash")
  if is_hidden or @thing is :link_to_folder or @is_rack() { return none }

  is_misplaced = not @folders.is_empty() and extensions.has(@ending)
  if rack_names.has(@stem) and (@has_addition or is_misplaced) {
    return if racks.has(@stem) { none } else { stray_message("HQ", @path(), @stem) }
  }

  if @folders.is_empty() and extensions.any(extension => @ending.ends_with(extension)) {
    return misnamed_message("HQ", @path())
  }

  none
}

fn racks_in(tree: [Entry]) -> List<Text> {
  tree.filter(entry => entry.is_rack()).map(entry => entry.stem).sorted()
}

fn faults_in(tree: [Entry]) -> List<Text> { tree.filter_map(entry => entry.fault(racks_in(tree))) }

test "there's a plan exactly if no rack would be left out, and it's of the racks alone" (
  seed: Int,
) {
  var rng = random.new(seed)
  tree = random_tree(seed)
  for entry in tree { entry.make(edit rng) }

  faults = faults_in(tree)
  for kind in PlanKind.all {
    match refusal("HQ", kind) {
      some(message) => expect faults.has(message)
      none => expect faults == []
    }
  }

  if not faults.is_empty() { return }
  plan = patchlabels.plan_site("campus", "HQ", 40)
  expect plan.runs.map(run => run.first.own.rack) == racks_in(tree) and plan.problems.is_empty()
}

test "the random trees have strays, bad names and backups" {
  trees = List.filled_by(200, random_tree)
  faults = trees.flat_map(faults_in)
  expect faults.count(fault => fault.contains("belongs at")) >= 20
  expect faults.count(fault => fault.contains("has to be")) >= 20
  expect trees.count(
    tree => faults_in(tree).is_empty() and tree.any(entry => entry.fault([]) is not none)
  ) >= 20
}
