import ./helpers { between, frame }

fn crossed(question: Question) -> List<Boundary> {
  Boundary.all.filter(boundary => seam_of(question, boundary) is not none)
}

test "a question crosses just the boundaries between its two frames" {
  expect crossed(between(:fps_25, :move_later, "00:00:10:00", "00:00:10:24")) == []
  expect crossed(between(:fps_25, :length, "00:00:10:00", "00:00:10:24")) == [:end_frame]
  expect crossed(between(:fps_25, :move_earlier, "00:00:10:24", "00:00:11:00")) == [:frame_carry]

  minute = between(:fps_29_97, :move_later, "00:00:59:29", "00:01:00:02")
  expect crossed(minute) == [:frame_carry, :rollover]
  short = between(:drop_29_97, :move_later, "00:00:59;29", "00:01:00;02")
  expect crossed(short) == [:skipped_labels, :frame_carry, :rollover]
  tenth = between(:drop_59_94, :move_earlier, "00:59:59;59", "01:00:00;04")
  expect crossed(tenth) == [:frame_carry, :rollover, :tenth_minute]
  expect crossed(between(:drop_29_97, :move_later, "00:01:00;02", "00:01:00;09")) == []
}

test "of several carries, the one nearest the answer is found" {
  later = between(:fps_24, :move_later, "00:00:10:20", "00:02:14:03")
  expect seam_of(later, :frame_carry) == frame(:fps_24, "00:02:14:00")
  expect seam_of(later, :rollover) == frame(:fps_24, "00:02:00:00")
  earlier = Question { ..later, ask: :move_earlier }
  expect seam_of(earlier, :frame_carry) == frame(:fps_24, "00:00:11:00")
  expect seam_of(earlier, :rollover) == frame(:fps_24, "00:01:00:00")
}

test "a clip's edge is after its end frame only if that's included" {
  clip = between(:fps_25, :length, "00:00:00:02", "00:00:00:08")
  expect seam_of(clip, :end_frame) == 9
  expect seam_of(Question { ..clip, ending: :excluded }, :end_frame) == 8
  expect seam_of(between(:fps_25, :next_frame, "00:00:00:08", "00:00:00:09"), :end_frame) == 9
}
