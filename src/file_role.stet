// Decides what each file in a site's folder is, from the paths alone.

import ./file_rules
import ./port { Name }
import ./rack

pub type FileRole =
  // It's this rack's own file, NAME.rack in the site's own folder.
  | rack(Name)
  // It's in the site's own folder and ends as a rack's file does, but isn't named NAME.rack, as
  // `R 1.rack` and R1.RACK aren't.
  | misnamed
  // It's named for this rack, but has more after NAME.rack or is in a subfolder, and the rack's own
  // file isn't there.
  | stray(Name)
  // It would be a stray, but the rack's own file is there too.
  | backup
  | other

// `path` is below the site's folder, and `listed` has the paths of all the site's files.
pub fn of(path: Str, listed: Set<Text>) -> FileRole {
  claim match result {
    :rack(name) => file_rules.is_own_file(path, name)
    :misnamed => true
    :stray(_) | :backup | :other => not file_rules.must_be_read(path)
  }

  // **No rack is left out.** A file that's named for one is passed over only beside its own file.
  claim every name: Name {
    if file_rules.is_named_for(path, name) {
      result == :rack(name)
        or result is :misnamed | :stray(_)
        or any own in listed { file_rules.is_own_file(own, name) }
    }
  }

  file = path.cut_last('/').1 else path
  is_in_subfolder = path.has('/')
  if split_name(file) is some((name, has_more)) {
    own = "{name}{rack.extension}"
    if path == own { return :rack(name) }
    if has_more or is_in_subfolder {
      return if listed.has(own) { :backup } else { :stray(name) }
    }
  }

  if not is_in_subfolder and file.cut_last('.').1 is some(last) and is_extension(last) {
    :misnamed
  } else {
    :other
  }
}

// Reads NAME.rack, or that and a dot and more. Returns NAME, and whether there's more.
fn split_name(file: Str) -> (Name, Bool)? {
  (stem, rest) = file.cut('.')
  (extension, more) = (try rest).cut('.')
  if not is_extension(extension) or more == "" { return none }
  (try Name.of(stem), more is not none)
}

// Any case of letters counts, so that R1.RACK is refused and not passed over.
fn is_extension(word: Str) -> Bool { word.equals_no_case_ascii("rack") }
