// Writes a campus's files on the fake disk.

import system { FakeDisk }
import ./racks

// This only says which fake `Fs` is. The disk that's written to is the calling test's.
with Fs, Disk, FileInfo, FileControl = FakeDisk.new()

pub fn write_file(path: Str, contents: [u8], campus: Str = "campus") {
  Fs.write_file("{campus}/{path}", contents)
}

// Writes the file of a rack such as HQ/R1, whose lines are separated by semicolons.
pub fn write_rack(rack: Str, lines: Str) { write_file("{rack}.rack", racks.file_text(lines)) }
