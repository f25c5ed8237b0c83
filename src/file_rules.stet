// What a file's path means, in terms for the claims. None of them calls the code that it judges.

import ./port { Name }

pub spec fn is_own_file(path: Str, name: Name) -> Bool { path == name.bytes + ".rack" }

// A name such as R1.rack.rack ends as a rack's file does, and yet is a stray's.
pub spec fn must_be_read(file: Str) -> Bool {
  opaque
  file.ends_with(".rack") and not file.has('/') and every name: Name {
    if is_named_for(file, name) { is_own_file(file, name) }
  }
}

// The path's last part is NAME.rack, or that and a dot and more, with `.rack` in either case.
pub spec fn is_named_for(path: Str, name: Str) -> Bool {
  file = path.cut_last('/').1 else path
  file.cut('.') is (stem, some(rest))
    and stem == name
    and rest.cut('.').0.equals_no_case_ascii("rack")
    and rest.cut('.').1 != ""
}
