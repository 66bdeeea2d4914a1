import random
import ./boundary { Boundary }
import ./compose { Level, question_about }
import ./helpers { between, label, long_sum }
import ./notation { Figure }
import ./programme { programme_about }
import ./slip_list { possible_miscounts }

fn answered(question: Question, answer: Figure) -> Turn {
  Turn { plan: :easier, question, reply: :answered(answer) }
}

fn readings(question: Question, answer: Figure) -> List<Reading?> {
  strip = strip_of(answered(question, answer))
  List.filled_by(question.late - question.early + 1, step => strip.reading(question.early + step))
}

// Where the person writes lengths in a way of their own, it has to appear just as it was typed.
fn shows_length(strip: Strip, miscount: Miscount, frame: Int, length: Figure) -> Bool {
  reading = strip.reading(frame)
  match (miscount.slip, length) {
    (:forgot_carry(_) | :wrong_base(_, _), :timecode(typed)) => reading == :in_columns(typed)
    (:counted_by(_), :timecode(typed)) => reading is some(:own_way(_, written)) and written == typed
    else => reading is some(:tally(count)) and strip.question.count_in(length) == count
  }
}

test "a clip's frames are counted up to its length, from whichever end is known" {
  clip = between(:fps_25, :end, "00:00:00:10", "00:00:00:12")
  frames = [9, 10, 11, 12, 13]
  (question, tallies): (Question, List<Int?>) = each(
    (clip, [none, 1, 2, 3, none]),
    (Question { ..clip, ending: :excluded }, [none, 1, 2, none, none]),
    (Question { ..clip, ask: :start }, [none, 3, 2, 1, none]),
    (Question { ..clip, ask: :start, ending: :excluded }, [none, 2, 1, none, none]),
    (Question { ..clip, ask: :move_later, ending: :excluded }, [none, 0, 1, 2, none]),
    (Question { ..clip, ask: :move_earlier }, [none, 2, 1, 0, none]),
  )

  strip = Strip { question, miscount: none, named: none }
  expect frames.map(frame => strip.tally(frame)) == tallies
}

test "a length that counts skipped labels jumps at the seam" {
  question = between(:drop_29_97, :length, "00:00:59;28", "00:01:00;03")
  expect readings(question, :frames(6)) == [:tally(1), :tally(2), :tally(5), :tally(6)]
}

test "a length that skips labels at a tenth minute misses two frames" {
  question = between(:drop_29_97, :length, "00:09:59;29", "00:10:00;02")
  expect readings(question, :frames(2)) == [:tally(1), :not_counted, :not_counted, :tally(2)]
}

test "a length that skips at several minutes misses two frames at each" {
  question = between(:fps_29_97, :length, "00:00:59:29", "00:02:00:02")
  counted = readings(question, :frames(1800))
  expect counted[..4] == [:tally(1), :not_counted, :not_counted, :tally(2)]
  expect counted[1800..] == [:tally(1799), :not_counted, :not_counted, :tally(1800)]
}

test "an end frame that's taken the other way is left out, or counted, or named" {
  clip = between(:fps_25, :length, "00:00:00:10", "00:00:00:12")
  expect readings(clip, :frames(2)) == [:tally(1), :tally(2), :not_counted]
  expect readings(Question { ..clip, ask: :start }, label("00:00:00:09"))
    == [:tally(2), :tally(1), :not_counted]
  excluded = Question { ..clip, ending: :excluded }
  expect readings(excluded, :frames(3)) == [:tally(1), :tally(2), :tally(3)]
  expect readings(Question { ..excluded, ask: :end }, label("00:00:00:11"))
    == [none, :their_answer, none]
}

test "the person's count is right until the slip, and ends on what they typed" (
  seed: u32,
  boundary: Boundary,
  level: Level,
) {
  var rng = random.new(seed)
  expect_counts_to_part(question_about(boundary, level, edit rng))
  expect_counts_to_part(programme_about(boundary, edit rng))
}

fn expect_counts_to_part(question: Question) {
  for miscount in possible_miscounts(question) {
    if miscount.extra_labels(question.rate) == 0 { continue }
    answer = miscount.answer(question) else continue
    strip = Strip { question, miscount, named: none }
    (from, to) = miscount.overlooked(question.rate)
    (before, after) = if question.ask.looks_back { (to, to - 1) } else { (from - 1, from) }
    expect not strip.is_astray(question.origin()) and not strip.is_astray(before)
    expect strip.is_astray(after)
    if question.ask == :length {
      // A clip can end on frames that the person didn't count.
      var last = question.late
      while strip.reading(last) is none | some(:not_counted) { last -= 1 }
      expect shows_length(strip, miscount, last, answer)
    } else {
      stop = miscount.last_frame(question)
      expect strip.reading(stop) is some(:label(last)) and answer == :timecode(last)
      expect strip.reading(stop + if question.ask.looks_back { -1 } else { 1 }) is none
      expect stop == question.target() or miscount.slip is :counted_by(_)
    }
  }
}

test "a wrong length isn't taken for a frame's count" {
  clip = between(:fps_25, :length, "00:00:00:10", "00:00:00:12")
  expect readings(clip, :frames(11)) == [none, none, none]
}

test "a slip just before a programme's excluded end shows under that end" {
  clip = long_sum(:drop_29_97, :length, "11:03:26;27", "13:30:02;00", :excluded)
  strip = strip_of(answered(clip, label("02:26:36;03")))
  expect strip.reading(clip.late - 1) == :tally(clip.distance())
  expect strip.reading(clip.late)
    == :in_columns(Label { hours: 2, minutes: 26, seconds: 36, frames: 3 })
}
