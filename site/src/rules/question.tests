import ./helpers {
  act, between, episode, film, film_at_25, label, long_move, long_sum, round_episode,
}

test "a length counts the end frame only if it's included" {
  included = between(:fps_25, :length, "10:00:00:20", "10:00:01:05")
  expect included.right_answer() == :frames(11)
  expect Question { ..included, ending: :excluded }.right_answer() == :frames(10)
  expect included.givens() == Givens { start: label("10:00:00:20"), end: label("10:00:01:05") }
}

test "a length doesn't count skipped labels" {
  question = between(:drop_29_97, :length, "00:00:57;10", "00:01:02;05", unit: :timecode)
  expect question.right_answer() == label("00:00:04;24")
  expect question.is_right(:frames(144))
}

test "the frame after a minute's last isn't the skipped label" {
  question = between(:drop_29_97, :next_frame, "01:00:59;29", "01:01:00;02")
  expect question.givens() == Givens { end: label("01:00:59;29") }
  expect question.is_right(label("01:01:00;02"))
  expect not question.is_right(label("01:01:00;00"))
}

test "a label that was never carried is wrong, though it adds up to the right count" {
  question = between(:fps_25, :move_later, "00:00:10:20", "00:00:11:02")
  expect question.givens() == Givens { end: label("00:00:10:20"), shift: :frames(7) }
  expect not question.is_right(label("00:00:10:27"))
}

test "a start is found from the end and the length" {
  question =
    between(:fps_24, :start, "00:59:58:20", "01:00:01:03", ending: :excluded, unit: :timecode)
  expect question.givens() == Givens { end: label("01:00:01:03"), length: label("00:00:02:07") }
  expect question.right_answer() == label("00:59:58:20")
}

test "a drop-frame programme's length is the label that its count of frames has" {
  expect episode().right_answer() == label("00:22:30;08") and episode().right_count() == 40_468
  expect act().givens() == Givens { start: label("01:08:45;20"), length: label("00:13:30;10") }
  expect film().givens() == Givens { end: label("02:47:10;30"), length: label("01:44:30;10") }
  expect long_move().givens() == Givens { end: label("01:00:30;00"), shift: label("00:06:30;00") }
  expect film_at_25().right_answer() == label("02:05:39:11")
  ten_minutes = long_sum(:drop_29_97, :length, "01:03:20;00", "01:13:20;00", :excluded)
  expect ten_minutes.right_count() == 17_982 and ten_minutes.right_answer() == label("00:10:00;00")
}

test "a length that's a skipped label is wrong" {
  expect round_episode().right_answer() == label("00:22:00;02")
  expect not round_episode().is_right(label(each("00:22:00;00", "00:22:00;01")))
}

test "a programme sum spans at least 6 minutes and under 3 hours" {
  (rate, shortest, longest) = each(
    (Rate.drop_29_97, 10_790, 323_675),
    (Rate.drop_59_94, 21_580, 647_351),
    (Rate.fps_25, 9000, 269_999),
  )

  for frames in [shortest, longest] {
    expect Question { ..episode(), rate, early: 0, late: frames }.is_programme()
  }

  expect is_sound(rate, :length, :excluded, :timecode, 0, shortest - 1) == not rate.is_drop_frame()
  expect not is_programme_length(rate, :timecode, shortest - 1)
  expect not is_sound(rate, :length, :included, :timecode, 0, longest)
  expect not is_sound(rate, :length, :excluded, :frames, 0, longest)
}
