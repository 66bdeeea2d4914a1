import ./helpers { between, label }

test "a length counts the end frame only if it's included" {
  included = between(:fps_25, :length, "10:00:00:20", "10:00:01:05")
  expect included.right_answer() == :frames(11)
  expect Question { ..included, ending: :excluded }.right_answer() == :frames(10)
  expect included.givens() == Givens { start: label("10:00:00:20"), end: label("10:00:01:05") }
}

test "a length doesn't count skipped labels" {
  question = between(:drop_29_97, :length, "00:00:57;10", "00:01:02;05", unit: :timecode)
  expect question.right_answer() == label("00:00:04;24")
  expect question.is_right(:frames(144))
}

test "the frame after a minute's last isn't the skipped label" {
  question = between(:drop_29_97, :next_frame, "01:00:59;29", "01:01:00;02")
  expect question.givens() == Givens { end: label("01:00:59;29") }
  expect question.is_right(label("01:01:00;02"))
  expect not question.is_right(label("01:01:00;00"))
}

test "a label that was never carried is wrong, though it adds up to the right count" {
  question = between(:fps_25, :move_later, "00:00:10:20", "00:00:11:02")
  expect question.givens() == Givens { end: label("00:00:10:20"), shift: :frames(7) }
  expect not question.is_right(label("00:00:10:27"))
}

test "a start is found from the end and the length" {
  question =
    between(:fps_24, :start, "00:59:58:20", "01:00:01:03", ending: :excluded, unit: :timecode)
  expect question.givens() == Givens { end: label("01:00:01:03"), length: label("00:00:02:07") }
  expect question.right_answer() == label("00:59:58:20")
}
