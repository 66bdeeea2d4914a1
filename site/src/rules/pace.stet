// How well a rate's labels keep pace with the clock.
import ./rate { Rate }
import ./timecode { label_of, place_of }

// How many milliseconds the label is behind a clock that was started at 00:00:00:00. It's negative
// if the label is ahead, and is rounded toward zero.
pub fn lag_ms(rate: Rate, count: Int) -> Int {
  require rate.has_frame(count)

  // This is what drop-frame is for, and it would fail if the wrong number of labels were skipped.
  claim if rate.is_drop_frame() { -150 < result < 150 }
  claim if not rate.runs_slow { result == 0 }

  played = count * (if rate.runs_slow { 1001 } else { 1000 })
  (played - place_of(rate, count) * 1000) / rate.per_second
}

// This goes by the label and the clock alone, since the claims above would hold of a `lag_ms` that
// always said 0. Times are in 60,000ths of a second.
pub proof fn drop_frame_keeps_pace(rate: Rate, count: Int) {
  spec label = label_of(rate, count)
  spec per_label = if rate == :drop_29_97 { 2000 } else { 1000 }
  spec per_frame = if rate == :drop_29_97 { 2002 } else { 1001 }
  spec labeled =
    (label.hours * 3600 + label.minutes * 60 + label.seconds) * 60_000 + label.frames * per_label

  require rate is :drop_29_97 | :drop_59_94 and rate.has_frame(count)

  claim (count * per_frame - labeled).abs() < 9000
}

test "an hour of non-drop labels takes 3.6 seconds too long, and of drop-frame 3.6 ms too little" {
  expect lag_ms(:fps_29_97, 108_000) == 3600 and lag_ms(:fps_23_976, 86_400) == 3600
  expect lag_ms(:drop_29_97, 107_892) == -3
}

test "drop-frame falls behind through a minute, and catches up at the skip" {
  expect lag_ms(:drop_29_97, 1799) == 59 and lag_ms(:drop_29_97, 1800) == -6
}
