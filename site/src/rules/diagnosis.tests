import random
import ./compose { Level, question_about }
import ./forgotten_carry { ForgottenCarry }
import ./habit { Habit }
import ./helpers {
  act, round_episode, between, episode, film, film_at_25, frame, label, non_drop_episode, long_sum,
}
import ./question { Ask }
import ./rate { Rate }

fn found(question: Question, answer: Figure) -> (Boundary?, Slip?) {
  stray = diagnose(question, none, answer)
  (stray.boundary, stray.slip)
}

fn forgot_carry(column: Column) -> Slip {
  :forgot_carry(ForgottenCarry { column, is_borrow: false, lapse: :in_counting })
}

fn forgot_borrow(column: Column) -> Slip {
  :forgot_carry(ForgottenCarry { column, is_borrow: true, lapse: :in_counting })
}

// Every wrong answer below was worked out by hand, by making the slip.
test "an end frame that's taken the other way is found in each kind of question" {
  other_ending: (Boundary?, Slip?) = (:end_frame, :other_ending)
  included = between(:fps_25, :length, "00:00:10:20", "00:00:11:05")
  excluded = Question { ..included, ending: :excluded }
  expect found(included, :frames(10)) == other_ending
  expect found(excluded, :frames(11)) == other_ending
  expect found(Question { ..included, ask: :end }, label("00:00:11:06")) == other_ending
  expect found(Question { ..excluded, ask: :end }, label("00:00:11:04")) == other_ending
  expect found(Question { ..included, ask: :start }, label("00:00:10:19")) == other_ending
  expect found(Question { ..excluded, ask: :start }, label("00:00:10:21")) == other_ending

  next = between(:fps_25, :next_frame, "00:00:10:24", "00:00:11:00")
  expect found(next, label("00:00:10:24")) == other_ending
  last = Question { ..next, ask: :last_frame, ending: :excluded }
  expect found(last, label("00:00:11:00")) == other_ending
}

test "slips in the frames column are found" {
  later = between(:fps_25, :move_later, "00:00:10:20", "00:00:11:07")
  expect found(later, label("00:00:10:32")) == (:frame_carry, :wrong_base(:frames, 100))
  expect found(later, label("00:00:11:02")) == (:frame_carry, :wrong_base(:frames, 30))
  expect found(later, label("00:00:11:06")) == (:frame_carry, :wrong_base(:frames, 26))
  expect found(later, label("00:00:11:08")) == (:frame_carry, :wrong_base(:frames, 24))
  expect found(later, label("00:00:10:07")) == (:frame_carry, forgot_carry(:frames))

  earlier = between(:fps_25, :move_earlier, "00:00:10:23", "00:00:11:03")
  expect found(earlier, label("00:00:10:28")) == (:frame_carry, :wrong_base(:frames, 30))
  expect found(earlier, label("00:00:10:22")) == (:frame_carry, :wrong_base(:frames, 24))
  expect found(earlier, label("00:00:11:23")) == (:frame_carry, forgot_borrow(:frames))
}

test "a long sum strays at the carry nearest its answer" {
  question =
    between(:fps_24, :end, "00:00:10:20", "00:00:14:08", ending: :excluded, unit: :timecode)
  expect diagnose(question, none, label("00:00:14:02")) == Stray {
    boundary: :frame_carry,
    seam: frame(:fps_24, "00:00:14:00"),
    slip: :wrong_base(:frames, 30),
  }
}

test "slips at a drop-frame minute are found" {
  later = between(:drop_29_97, :move_later, "00:00:59;28", "00:01:00;05")
  expect found(later, label("00:01:00;03")) == (:skipped_labels, :skipped(0))
  expect found(later, label("00:01:00;07")) == (:skipped_labels, :skipped(4))
  expect found(Question { ..later, ask: :length }, :frames(8)) == (:skipped_labels, :skipped(0))

  last = between(:drop_59_94, :last_frame, "00:00:59;59", "00:01:00;04", ending: :excluded)
  expect found(last, label("00:01:00;03")) == (:skipped_labels, :skipped(0))
  next = Question { ..last, ask: :next_frame, ending: :included }
  expect found(next, label("00:01:00;02")) == (:skipped_labels, :skipped(2))
}

test "skipping labels where none are skipped is found" {
  tenth = between(:drop_29_97, :move_later, "00:09:59;28", "00:10:00;03")
  expect found(tenth, label("00:10:00;05")) == (:tenth_minute, :skipped(2))
  expect found(Question { ..tenth, ask: :move_earlier }, label("00:09:59;26"))
    == (:tenth_minute, :skipped(2))

  non_drop = between(:fps_29_97, :next_frame, "00:00:59:29", "00:01:00:00")
  expect found(non_drop, label("00:01:00:02")) == (:rollover, :skipped(2))
}

test "skipping at several non-drop minutes is found, at the first that was skipped" {
  end = between(:fps_29_97, :end, "06:58:16:27", "07:01:58:08", unit: :timecode)
  expect end.givens().length == label("00:03:41:12")
  (start, length) = (Question { ..end, ask: :start }, Question { ..end, ask: :length })
  from_the_hour = between(:fps_23_976, :move_later, "06:59:16:20", "07:02:03:08", unit: :timecode)
  (question, typed, habit, seam) = each(
    (end, "07:01:58:12", Habit.like_drop_frame, "06:59:00:00"),
    (end, "07:01:58:14", Habit.every_minute, "06:59:00:00"),
    (start, "06:58:16:23", Habit.like_drop_frame, "07:01:00:00"),
    (length, "00:03:41:08", Habit.like_drop_frame, "06:59:00:00"),
    (from_the_hour, "07:02:03:12", Habit.like_drop_frame, "07:01:00:00"),
    (from_the_hour, "07:02:03:14", Habit.every_minute, "07:00:00:00"),
  )

  expect diagnose(question, none, label(typed))
    == Stray { boundary: :rollover, seam: frame(question.rate, seam), slip: :kept_skipping(habit) }
}

test "one skip among several minutes is put at the one nearest the answer" {
  end = between(:fps_29_97, :end, "06:58:16:27", "07:01:58:08", unit: :timecode)
  expect diagnose(end, none, label("07:01:58:10"))
    == Stray { boundary: :rollover, seam: frame(:fps_29_97, "07:01:00:00"), slip: :skipped(2) }
}

test "nobody is said to have skipped a label that the question shows" {
  last = between(:drop_29_97, :last_frame, "00:09:59;29", "00:10:00;00", ending: :excluded)
  expect found(last, label("00:09:59;27")) == (none, none)
}

test "slips in the seconds and minutes columns are found" {
  hour = between(:fps_25, :move_later, "00:59:58:00", "01:00:03:00", unit: :timecode)
  expect found(hour, label("00:59:63:00")) == (:rollover, :wrong_base(:seconds, 100))
  expect found(hour, label("00:59:03:00")) == (:rollover, forgot_carry(:seconds))
  expect found(hour, label("00:60:03:00")) == (:rollover, :wrong_base(:minutes, 100))
  expect found(hour, label("00:00:03:00")) == (:rollover, forgot_carry(:minutes))
  length = Question { ..hour, ask: :length, ending: :excluded }
  expect found(length, label("00:00:45:00")) == (:rollover, :wrong_base(:seconds, 100))
}

test "a slip at the hour is found there, though other minutes come between it and the answer" {
  question = between(:fps_29_97, :move_earlier, "04:58:10:21", "05:00:51:06", unit: :timecode)
  (typed, slip) =
    each(("05:58:10:21", forgot_borrow(:minutes)), ("04:98:10:21", Slip.wrong_base(:minutes, 100)))
  expect diagnose(question, none, label(typed))
    == Stray { boundary: :rollover, seam: frame(:fps_29_97, "05:00:00:00"), slip }
}

test "a forgotten carry is found in drop-frame, where minutes and hours are short" {
  later = between(:drop_59_94, :move_later, "09:59:59;58", "10:00:00;01")
  expect found(later, label("09:59:00;01")) == (:rollover, forgot_carry(:seconds))
  expect found(later, label("09:00:00;01")) == (:rollover, forgot_carry(:minutes))
  expect found(Question { ..later, ask: :move_earlier }, label("10:59:59;58"))
    == (:rollover, forgot_borrow(:minutes))
  length =
    between(:drop_29_97, :length, "00:09:58;10", "00:10:01;20", ending: :excluded, unit: :timecode)
  expect found(length, label("00:01:03;10")) == (:rollover, forgot_borrow(:seconds))
}

test "nobody is said to have fumbled a carry that the sum doesn't have" {
  // The move is 00:03:02:13, so its seconds come to 09 and don't carry.
  later = between(:fps_24, :move_later, "04:59:06:17", "05:02:09:06", unit: :timecode)
  length = Question { ..later, ask: :length, ending: :excluded }
  (question, typed) = each(
    (later, "05:01:09:06"),
    (later, "05:01:69:06"),
    (Question { ..later, ask: :move_earlier }, "05:00:06:17"),
    (length, "00:04:02:13"),
    (length, "00:03:42:13"),
  )

  expect diagnose(question, :rollover, label(typed)).slip is none
}

test "nobody is said to have counted to a frame that their own seconds don't have" {
  // With 30 frames to a second, :28 and 44 more come to :12, two seconds on.
  later = between(:fps_50, :move_later, "07:00:10:28", "07:00:11:22")
  expect found(later, label("07:00:11:42")) == (none, none)
  earlier = between(:drop_59_94, :move_earlier, "04:21:16;35", "04:21:17;14")
  expect found(earlier, label("04:21:15;59")) == (none, none)
}

test "a shorter length's wrong base is named, even if a skip takes the answer into another second" {
  length = long_sum(:drop_59_94, :length, "01:00:58;23", "01:01:02;01", :excluded)
  expect length.right_answer() == label("00:00:03;34")
  expect found(length, label("00:00:02;58")) == (:frame_carry, :wrong_base(:frames, 24))
}

test "a length that borrows the wrong amount is known by what's written in its columns" {
  frames = between(:fps_25, :length, "01:00:10:17", "01:00:14:09", unit: :timecode)
  expect found(frames, label("00:00:03:93")) == (:frame_carry, :wrong_base(:frames, 100))
  expect found(frames, label("00:00:06:18")) == (none, none)
  seconds = between(:fps_25, :length, "01:02:40:17", "01:03:14:09", unit: :timecode)
  expect found(seconds, label("00:00:73:18")) == (:rollover, :wrong_base(:seconds, 100))
  expect found(seconds, label("00:01:13:18")) == (none, none)
}

test "a forgotten borrow at a skip is found, though the skip itself was got right" {
  last = between(:drop_29_97, :last_frame, "00:02:59;29", "00:03:00;02", ending: :excluded)
  expect found(last, label("00:03:59;29")) == (:rollover, forgot_borrow(:seconds))
  expect found(last, label("00:03:00;29")) == (:frame_carry, forgot_borrow(:frames))
  expect found(last, label("00:03:01;01")) == (none, none)
}

test "a move that's one short or backward is found" {
  later = between(:fps_25, :move_later, "00:00:10:10", "00:00:10:15")
  expect found(later, label("00:00:10:14")) == (:end_frame, :counted_origin)
  expect found(later, label("00:00:10:05")) == (none, :wrong_way)
  expect found(Question { ..later, ask: :move_earlier }, label("00:00:10:11"))
    == (:end_frame, :counted_origin)
}

test "an answer that no slip gives is blamed on its flaw, or else on the topic" {
  question = between(:drop_29_97, :move_later, "00:00:59;20", "00:01:00;09")
  seam = frame(:drop_29_97, "00:01:00;02")
  expect diagnose(question, :skipped_labels, label("00:05:00;44"))
    == Stray { boundary: :frame_carry, seam, slip: none }
  expect diagnose(question, :skipped_labels, label("00:05:00;14"))
    == Stray { boundary: :skipped_labels, seam, slip: none }
  expect diagnose(question, :skipped_labels, none)
    == Stray { boundary: :skipped_labels, seam, slip: none }
  expect diagnose(question, none, label("99:00:00;00")).boundary is none
}

test "each slip that runs through a programme is found, at the first minute where it matters" {
  (no_skips, non_drop) = (Slip.counted_by(:never_skips), Slip.non_drop_length)
  back = Question { ..episode(), ask: :start }
  from_a_ninth = long_sum(:drop_29_97, :end, "01:09:40;10", "01:16:10;20", :excluded)
  (question, typed, slip, boundary, seam): (Question, Text, Slip, Boundary, Text) = each(
    (episode(), "00:22:30;10", no_skips, :skipped_labels, "01:01:00;02"),
    (episode(), "00:22:28;28", non_drop, :skipped_labels, "01:01:00;02"),
    (episode(), "00:22:30;06", :counted_by(:skips_four), :skipped_labels, "01:01:00;02"),
    (act(), "01:22:15;33", :counted_by(:four_every_minute), :tenth_minute, "01:10:00;00"),
    (film(), "01:02:40;18", :counted_by(:like_drop_frame), :skipped_labels, "02:47:00;04"),
    (round_episode(), "00:22:00;00", no_skips, :skipped_labels, "01:01:00;02"),
    (non_drop_episode(), "01:23:10:22", :counted_by(:like_drop_frame), :rollover, "01:01:00:00"),
    (back, "01:00:39;00", non_drop, :skipped_labels, "01:23:00;02"),
    (from_a_ninth, "01:16:11;02", non_drop, :skipped_labels, "01:11:00;02"),
  )

  expect diagnose(question, none, label(typed))
    == Stray { boundary, seam: frame(question.rate, seam), slip }
}

test "a slip is left out if the programme's start, end or length wouldn't exist under it" {
  (rate, ask, early, late, habit) = each(
    (Rate.drop_29_97, Ask.end, "01:10:00;01", "01:31:10;20", Habit.every_minute),
    (Rate.drop_29_97, Ask.length, "01:08:40;10", "01:30:00;00", Habit.every_minute),
    (Rate.drop_29_97, Ask.move_later, "01:08:40;10", "01:28:40;11", Habit.every_minute),
    (Rate.drop_29_97, Ask.start, "01:08:40;10", "01:31:00;03", Habit.skips_four),
    (Rate.fps_29_97, Ask.end, "01:08:40:10", "01:15:40:10", Habit.like_drop_frame),
  )

  question = long_sum(rate, ask, early, late, :excluded)
  expect not possible_miscounts(question).any(miscount => miscount.slip == :counted_by(habit))
  later = Question { ..question, early: question.early + 5, late: question.late + 10 }
  expect possible_miscounts(later).any(miscount => miscount.slip == :counted_by(habit))
}

test "the usual slips are found in a programme sum, with its length written as drop-frame" {
  end = long_sum(:drop_29_97, :end, "01:50:40;20", "04:23:10;10", :excluded)
  expect end.givens().length == label("02:32:29;18")
  (start, length) = (Question { ..end, ask: :start }, Question { ..end, ask: :length })
  (question, typed, slip, seam) = each(
    (episode(), "00:22:30;09", Slip.other_ending, "01:23:10;20"),
    (episode(), "00:23:30;08", forgot_borrow(:seconds), "01:23:00;02"),
    (episode(), "00:22:70;08", Slip.wrong_base(:seconds, 100), "01:23:00;02"),
    (film(), "01:02:40;17", Slip.other_ending, "02:47:10;30"),
    (end, "03:23:10;10", forgot_carry(:minutes), "04:00:00;00"),
    (end, "03:83:10;10", Slip.wrong_base(:minutes, 100), "04:00:00;00"),
    (end, "04:23:09;10", forgot_carry(:frames), "04:23:10;00"),
    (start, "02:50:40;20", forgot_borrow(:minutes), "02:00:00;00"),
    (start, "01:90:40;20", Slip.wrong_base(:minutes, 100), "02:00:00;00"),
    (length, "03:32:29;18", forgot_borrow(:minutes), "04:00:00;00"),
    (length, "02:72:29;18", Slip.wrong_base(:minutes, 100), "04:00:00;00"),
    (length, "02:32:29;88", Slip.wrong_base(:frames, 100), "04:23:10;00"),
    (film_at_25(), "03:05:39:11", forgot_borrow(:minutes), "12:00:00:00"),
    (non_drop_episode(), "01:23:12:02", Slip.kept_skipping(:like_drop_frame), "01:01:00:00"),
  )

  stray = diagnose(question, none, label(typed))
  expect stray.slip == slip and stray.seam == frame(question.rate, seam)
}

test "a programme sum that crosses an hour with no carry has no slip in its minutes" {
  expect found(film(), label(each("02:02:40;16", "01:42:40;16"))) == (none, none)
}

test "nobody is said to have 25 frames to a second if a programme's length shows more" {
  end = long_sum(:fps_50, :end, "01:00:10:10", "01:10:11:05", :excluded)
  expect end.givens().length == label("00:10:00:45")
  expect found(end, label("01:10:11:25")) == (none, none)
  expect found(end, label("01:10:11:06")) == (:frame_carry, :wrong_base(:frames, 49))
}

test "no slip gives the right answer" (seed: u32, boundary: Boundary, level: Level) {
  var rng = random.new(seed)
  question = question_about(boundary, level, edit rng)
  expect possible_miscounts(question)
    .all(miscount => miscount.answer(question) != question.right_answer())
}

test "any answer to any question can be diagnosed" (
  question: Question,
  topic: Boundary?,
  answer: Figure?,
) {
  stray = diagnose(question, topic, answer)
  is_near = (stray.seam - question.target()).abs() <= question.rate.per_second
  expect question.early <= stray.seam <= question.late + 1
    or (stray.boundary is some(:frame_carry | :rollover) and is_near)
}

test "nobody is said to have fumbled a borrow that a programme's end frame undoes" {
  length = long_sum(:fps_25, :length, "01:00:10:05", "01:20:20:04", :included)
  expect length.right_answer() == label("00:20:10:00")
  expect diagnose(length, none, label(each("00:20:11:00", "00:20:10:75"))).slip is none
}

test "a tenth minute that the film doesn't cross isn't blamed, though counting back could skip it" {
  start = long_sum(:drop_29_97, :start, "01:10:00;01", "01:17:20;10", :excluded)
  expect found(start, label("01:09:59;29")).0 != :tenth_minute
}
