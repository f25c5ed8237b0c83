// Gives loading the answers that a disk seldom does.

import io
import ./disk { RackFiles }

// Gives good answers to the first `count` reads of a campus whose one site has one rack.
fn answer_reads(count: Int) {
  if count > 0 { RackFiles.folders.answer_next(:ok(["HQ"])) }
  if count > 1 { RackFiles.paths.answer_next(:ok(["R1.rack"])) }
}

test "a read that gets no answer stops the plan, wherever it comes" {
  good_reads = each(0..3)
  answer_reads(good_reads)
  match good_reads {
    0 => RackFiles.folders.answer_next(each(:timed_out, :canceled, :malformed))
    1 => RackFiles.paths.answer_next(each(:timed_out, :canceled, :malformed))
    else => RackFiles.contents.answer_next(each(:timed_out, :canceled, :malformed))
  }

  expect load_racks("campus", "HQ") fails :interrupted
}

test "a read that's canceled isn't blamed on the file" {
  answer_reads(2)
  RackFiles.contents.answer_next(:failed(io.Error { path: "campus/HQ/R1.rack", reason: :canceled }))
  expect load_racks("campus", "HQ") fails :interrupted
}
