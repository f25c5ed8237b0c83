// Writes a campus's files on the fake disk.

import system { FakeDisk }
import ./racks

// This only says which fake `Fs` is. The disk that's written to is the calling test's.
with Fs, Disk, FileInfo, FileControl = FakeDisk.new()

pub fn write_file(path: Str, contents: [u8], campus: Str = "campus") {
  Fs.write_file("{campus}/{path}", contents)
}

// Writes the file of a rack such as HQ/R1, whose lines are separated by semicolons.
pub fn write_rack(rack: Str, lines: Str) { write_file("{rack}.rack", racks.file_text(lines)) }

// Only Z's file, which is saved under the name given, says that R's run goes on to Z.
pub fn write_run_to_z(z_file: Str = "Z.rack", more_in_r: Str = "") {
  write_file("HQ/R.rack", "panel A 24\npatch A.1 A.2\n{more_in_r}")
  write_file("HQ/{z_file}", "panel B 24\ntrunk B.1 R.A.2\n")
}
