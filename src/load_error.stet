// The reasons why a call gives no plan, and their messages.

import printf
import ./rack

// Why there's no plan at all.
pub type LoadError =
  | unknown_site(name: Text)
  // A file looks like a rack's, but isn't named NAME.rack.
  | bad_file_name(site: Text, file: Text)
  | bad_line(rack.BadLine)
  | unreadable(path: Text, reason: Text)
  // The call was canceled, or a read gave no answer.
  | interrupted
  // The rack that was picked has no file at the site.
  | unknown_rack(site: Text, name: Text)
  // The file at this path below the site's folder is named for a rack that has no file of its own.
  | stray_file(site: Text, file: Text, rack: Text)
  // A rack's file has nothing but white space or a byte order mark, as a crash can leave it.
  | empty_file(site: Text, file: Text)

pub LoadError is Shown {
  fn text(self) -> Text {
    match self {
      :unknown_site(name) => "there's no site named {name}"
      :bad_file_name(site, file) => "{site}/{printf.replace_control_chars(file)}: a rack's file has to be NAME.rack, with only ASCII letters, digits, - and _ in NAME"
      :bad_line(bad) => "{bad}"
      :unreadable(path, reason) => "{printf.replace_control_chars(path)}: {reason}"
      :interrupted => "reading the rack files was interrupted"
      :unknown_rack(site, name) => "there's no rack named {name} at site {site}"
      :stray_file(site, file, name) => "{site}/{printf.replace_control_chars(file)}: this isn't read, since rack {name}'s file belongs at {site}/{name}{rack.extension}"
      :empty_file(site, file) =>
        "{site}/{file} is empty: restore it, or give it a comment if the rack has nothing in it yet"
    }
  }
}
