// Lists and reads the files of a campus. No other module may use files, as package.stet says.

import io
import ./load_error { LoadError }

// All that the library does outside itself is to read below the campus's folder.
pub port RackFiles {
  // Lists the folders directly inside the campus's, in order. A link is listed if it leads to a
  // folder, or can't be followed.
  folders(campus: Path) reads campus within forever -> ok(List<Text>) | failed(io.Error)

  // Lists the files in a site's folder and its subfolders, in order, by paths such as old/R1.rack.
  // It leaves out hidden files and hidden folders. A link is listed if it leads to anything but a
  // folder, or can't be followed.
  paths(campus: Path, site: Str) reads campus within forever -> ok(List<Text>) | failed(io.Error)

  contents(campus: Path, site: Str, file: Str) reads campus within forever
    -> ok(List<u8>) | failed(io.Error)
}

// The loader calls these three, and the claims name them in place of the port's operations, whose
// calls an export's claim can't see. So each claims to give the port's own answer.
pub fn list_folders(campus: Path) -> List<Text> fails LoadError {
  claim if succeeds {
    any RackFiles.folders(from) returned :ok(names) { from == campus and names == result }
  }

  match RackFiles.folders(campus) {
    :ok(names) => names
    :failed(e) => fail unreadable(e)
    :timed_out | :canceled | :malformed => fail :interrupted
  }
}

pub fn list_files(campus: Path, site: Str) -> List<Text> fails LoadError {
  claim if succeeds {
    any RackFiles.paths(from, listed) returned :ok(paths) {
      from == campus and listed == site and paths == result
    }
  }

  match RackFiles.paths(campus, site) {
    :ok(paths) => paths
    :failed(e) => fail unreadable(e)
    :timed_out | :canceled | :malformed => fail :interrupted
  }
}

pub fn read_file(campus: Path, site: Str, file: Str) -> List<u8> fails LoadError {
  claim if succeeds {
    any RackFiles.contents(from, folder, name) returned :ok(bytes) {
      from == campus and folder == site and name == file and bytes == result
    }
  }

  match RackFiles.contents(campus, site, file) {
    :ok(bytes) => bytes
    :failed(e) => fail unreadable(e)
    :timed_out | :canceled | :malformed => fail :interrupted
  }
}

fn unreadable(error: io.Error) -> LoadError {
  if error.reason is :canceled { :interrupted } else { :unreadable(error.path, "{error.reason}") }
}

pub data OnDisk {}

pub OnDisk is RackFiles {
  fn folders(self, campus: Path) -> RackFiles.folders {
    entries = io.list(campus) catch e { return :failed(e) }
    :ok(entries.filter(entry => may_be_site(campus, entry)).map(entry => entry.name))
  }

  fn paths(self, campus: Path, site: Str) -> RackFiles.paths {
    :ok(files_below("{campus}/{site}") catch e { return :failed(e) })
  }

  fn contents(self, campus: Path, site: Str, file: Str) -> RackFiles.contents {
    :ok(io.read("{campus}/{site}/{file}") catch e { return :failed(e) })
  }
}

// What a link leads to. It's unknown if the link can't be followed. Both listings keep such a link,
// since it may have been a site or a rack's file, which mustn't be left out unnoticed.
type Target = folder | not_a_folder | unknown

fn target_of(link: Path) -> Target {
  found = io.stat(link) catch _ { return :unknown }
  stat = found else return :unknown
  if stat.kind is :folder { :folder } else { :not_a_folder }
}

fn may_be_site(campus: Path, entry: io.Entry) -> Bool {
  if entry.stat.kind is not :link { return entry.stat.kind is :folder }
  target_of("{campus}/{entry.name}") is :folder | :unknown
}

// `io.walk` would drop a file that's listed and then can't be found, and would fail on a hidden one
// that can't be looked up.
fn files_below(top: Path) -> List<Text> {
  var files = List<Text>(), waiting = visible_names(top)
  while waiting.pop() is some(below) {
    path = top.inside(below) else panic("a path that's made of listed names is valid")
    match io.stat_no_follow(path)?.kind {
      some(:folder) => waiting.append(visible_names(path).map(name => "{below}/{name}"))
      some(:link) if target_of(path) is :folder => {}
      else => files.push(below)
    }
  }

  files.sorted()
}

// Editors and file managers leave hidden files beside the real ones.
fn visible_names(folder: Path) -> List<Text> {
  io.list_names(folder).filter(name => not name.starts_with("."))
}
