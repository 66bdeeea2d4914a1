import random
import ./compose { Focus, Level, question_about }
import ./helpers { between, count_out }
import ./question { Ask, Setting }

test "a non-drop question is only a trap if drop-frame would be sure to get it wrong" {
  (ask, early, late, is_trap) = each(
    (Ask.next_frame, "01:00:59:29", "01:01:00:00", true),
    (Ask.length, "01:00:59:28", "01:01:00:02", true),
    (Ask.length, "01:00:59:28", "01:01:00:01", false),  // Drop-frame has no such end.
    (Ask.move_earlier, "01:00:59:28", "01:01:00:00", false),
    (Ask.length, "01:09:59:28", "01:10:00:05", false),  // It skips nothing at a tenth minute.
    (Ask.length, "01:01:10:28", "01:01:11:05", false),
    (Ask.end, "01:00:30:00", "01:01:40:00", false),  // The length has a skip too, so they cancel.
  )

  expect Trap.none_skipped.is_in(between(:fps_29_97, ask, early, late, unit: :timecode)) == is_trap
}

test "someone who counts out the non-drop trap in drop-frame gets it wrong" (
  seed: u32,
  level: Level,
  ending: Ending,
) {
  var rng = random.new(seed)
  focus = Focus.setting(Setting { rate: :fps_29_97, ending })
  question = question_about(:rollover, level, edit rng, focus: focus)
  if Trap.none_skipped.is_in(question) {
    expect not question.is_right(count_out(question, skips: 2))
  }
}
