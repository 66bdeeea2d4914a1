fn at(hours: Field, minutes: Field, seconds: Field, frames: Field) -> Label {
  Label { hours, minutes, seconds, frames }
}

test "counts match the well-known figures" {
  expect count_of(:fps_24, at(1, 0, 0, 0)) == 86_400
  expect count_of(:fps_23_976, at(1, 0, 0, 0)) == 86_400
  expect count_of(:fps_25, at(10, 0, 0, 0)) == 900_000
  expect count_of(:fps_29_97, at(1, 0, 0, 0)) == 108_000
  expect count_of(:fps_50, at(0, 1, 0, 0)) == 3000
  expect count_of(:drop_29_97, at(0, 1, 0, 2)) == 1800
  expect count_of(:drop_29_97, at(0, 10, 0, 0)) == 17_982
  expect count_of(:drop_29_97, at(1, 0, 0, 0)) == 107_892
  expect count_of(:drop_29_97, at(23, 59, 59, 29)) == 2_589_407
  expect count_of(:drop_59_94, at(0, 1, 0, 4)) == 3600
  expect count_of(:drop_59_94, at(1, 0, 0, 0)) == 215_784
}

test "a label that names no frame says why" {
  expect at(0, 0, 0, 25).flaw(:fps_25) == :frames_too_high
  expect at(0, 0, 60, 0).flaw(:fps_25) == :clock_too_high
  expect at(0, 60, 0, 0).flaw(:fps_25) == :clock_too_high
  expect at(24, 0, 0, 0).flaw(:fps_25) == :past_midnight
  expect at(0, 1, 0, 1).flaw(:drop_29_97) == :skipped
  expect at(0, 1, 0, 3).flaw(:drop_59_94) == :skipped
  expect at(0, 1, 0, 0).exists(:fps_29_97) and at(0, 20, 0, 0).exists(:drop_29_97)
}

// This model does no arithmetic. It lists the labels in order, and numbers them as it goes.
test "the first 21 minutes are numbered as a plain walk numbers them" {
  rate = each(Rate.all)
  var count = 0
  for minutes in 0..21 {
    first = match rate {
      _ if minutes is 0 | 10 | 20 => 0
      :drop_29_97 => 2
      :drop_59_94 => 4
      else => 0
    }

    for seconds in 0..60 {
      for frames in (if seconds == 0 { first } else { 0 })..rate.per_second {
        expect label_of(rate, count) == at(0, minutes, seconds, frames)
        count += 1
      }
    }
  }
}
