const sample = Label { hours: 1, minutes: 2, seconds: 3, frames: 4 }

test "only drop-frame is written with a semicolon" {
  expect write_label(:fps_29_97, sample) == "01:02:03:04"
  expect write_label(:drop_29_97, sample) == "01:02:03;04"
  expect Figure.frames(1).write(:fps_25) == "1 frame"
  expect Figure.frames(1800).write(:fps_25) == "1,800 frames"
}

test "whatever is written reads back" (rate: Rate, label: Label, count: u32) {
  expect read_label(write_label(rate, label)) == label
  expect read_timecode_length(write_label(rate, label)) == label
  expect read_count(Figure.frames(count).write(rate)) == Int(count)
}

test "every label of the day reads back, at every rate" {
  set_time_limit(120s)
  rate = each(Rate.all)
  for count in 0..rate.per_day() {
    label = timecode.label_of(rate, count)
    expect read_label(write_label(rate, label)) == label
  }
}

test "a label can be typed in the usual ways" {
  text = each("01:02:03:04", "01;02;03;04", "1.2.3.4", "1,2,3,4", " 01 02 03 04 ", "01020304")
  expect read_label(text) == sample
}

test "a label that's half typed or mistyped isn't read" {
  text = each(
    "",
    "02:03:04",
    "0102030",
    "010203040",
    "01:02:03:",
    "01::03:04",
    "01:02:03:004",
    "01:02:03:04:05",
    "-1:02:03:04",
    "+1:02:03:04",
    "01:02:03:o4",
    "０1:02:03:04",
  )

  expect read_label(text) is none
}

test "a length can leave out its first fields" {
  expect read_timecode_length("3:04") == Label { ..sample, hours: 0, minutes: 0 }
  expect read_timecode_length("2:03;04") == Label { ..sample, hours: 0 }
  expect read_timecode_length("304") is none and read_timecode_length("4") is none
}

test "a count is a whole number" {
  expect read_count(" 12 ") == 12 and read_count("12 Frames") == 12 and read_count("0") == 0
  text = each("", "frames", "-3", "1.5", "1,5", ",500", "0:12", "99999999999999999999")
  expect read_count(text) is none
}
