// Proofs that the filmstrip opens where an answer strayed, and can be moved anywhere from there.
import ./drill { Turn }
import ./habit { Habit, believed_places_number_back, the_days_numbers_have_places }
import ./question { Question }
import ./rate { Rate }
import ./slip { Miscount }
import ./slip_list { can_be_made }
import ./strip { Reading, Strip, opening_seam, strip_of }
import ./timecode { label_at_place, label_of, place_follows_label, place_of }

// Where the labels were miscounted, the person's count on the filmstrip is right at every frame
// until it reaches the seam that's opened, and wrong at the next.
pub proof fn opens_where_the_counts_part(turn: Turn, miscount: Miscount, frame: Int) {
  spec question = turn.question
  spec strip = strip_of(turn)
  spec parting = first_wrong_frame(question, miscount)

  require strip.miscount == miscount
  require miscount.slip is not :other_ending | :wrong_way and miscount.slip.is_made_at_seam()

  claim opening_seam(turn) == miscount.seam
  claim if is_reached_before(question, frame, parting) { not strip.is_astray(frame) }
  claim strip.is_astray(parting) or has_stopped_by(strip, miscount, parting)
  claim if question.ask != :length {
    strip.reading(miscount.last_frame(question)) is some(:label(last))
      and turn.reply == :answered(:timecode(last))
  }

  claim miscount.last_frame(question) == question.target() or miscount.slip is :counted_by(_)

  prove shows_miscounted_labels(strip, miscount)
  if is_reached_before(question, frame, parting) {
    counts_agree_before_the_slip(strip, miscount, frame)
  }

  counts_differ_at_the_slip(strip, miscount)
  if question.ask != :length { the_count_ends_on_the_answer(strip, miscount) }
}

// That's the first frame past the seam, unless the person leaves out some labels on the near side
// of it.
spec fn first_wrong_frame(question: Question, miscount: Miscount) -> Int {
  left_out = match miscount.slip {
    :wrong_base(:frames, base) if not question.ask.looks_back =>
      max(question.rate.per_second - base, 0)
    :skipped(labels) if question.ask.looks_back =>
      max(labels - label_of(question.rate, miscount.seam).frames, 0)
    :kept_skipping(habit) | :counted_by(habit) if question.ask.looks_back =>
      max(habit.skips - label_of(question.rate, miscount.seam).frames, 0)
    else => 0
  }

  if question.ask.looks_back { miscount.seam - 1 + left_out } else { miscount.seam - left_out }
}

// A length stops before an excluded end. And from 00:00:00;00, where no habit skips, a length of
// ten minutes can be misread so that the count stops just before its first tenth minute.
spec fn has_stopped_by(strip: Strip, miscount: Miscount, frame: Int) -> Bool {
  question = strip.question
  if question.ask == :length { return not strip.is_lit(frame) }
  question.origin() == 0 and miscount.last_frame(question) == frame - 1 < question.late
}

spec fn is_reached_before(question: Question, frame: Int, other: Int) -> Bool {
  if question.ask.looks_back { frame > other } else { frame < other }
}

spec fn shows_miscounted_labels(strip: Strip, miscount: Miscount) -> Bool {
  question = strip.question
  strip.miscount == miscount
    and miscount.slip is not :other_ending | :wrong_way
    and miscount.slip.is_made_at_seam()
    and can_be_made(miscount, question)
    and not miscount.overlooks(question.rate, question.origin())
}

proof fn counts_agree_before_the_slip(strip: Strip, miscount: Miscount, frame: Int) {
  spec question = strip.question

  require shows_miscounted_labels(strip, miscount)
  require is_reached_before(question, frame, first_wrong_frame(question, miscount))

  claim not strip.is_astray(frame)
  claim strip.reading(frame) is none or question.rate.has_frame(frame)

  habit = miscount.habit() else return
  the_seam_starts_a_minute(question, miscount, habit)
  a_habit_miscounts(question, miscount, habit)
  if question.ask != :length { a_misread_length_gets_that_far(question, miscount, habit) }
  if is_reached_before(question, frame, question.origin()) { return }
  nothing_is_skipped_before(question, miscount, habit, frame)
  if question.ask != :length {
    believed_places_number_back(habit, question.rate, place_of(question.rate, frame))
    prove miscount.label_for(question, frame) == label_of(question.rate, frame)
  }
}

proof fn counts_differ_at_the_slip(strip: Strip, miscount: Miscount) {
  spec question = strip.question
  spec parting = first_wrong_frame(question, miscount)

  require shows_miscounted_labels(strip, miscount)

  claim question.early <= parting <= question.late
  claim strip.is_astray(parting) or has_stopped_by(strip, miscount, parting)

  if miscount.habit() is some(habit) {
    a_habit_miscounts(question, miscount, habit)
    a_habit_goes_astray(strip, miscount, habit)
  } else if question.ask != :length {
    one_slip_mislabels(question, miscount)
  }
}

proof fn a_habit_goes_astray(strip: Strip, miscount: Miscount, habit: Habit) {
  spec question = strip.question
  spec parting = first_wrong_frame(question, miscount)

  require strip.miscount == miscount and has_habit(question, miscount, habit)

  claim strip.is_astray(parting) or has_stopped_by(strip, miscount, parting)

  a_habit_miscounts(question, miscount, habit)
  the_seam_starts_a_minute(question, miscount, habit)
  prove miscount.extra_labels(question.rate) != 0
  if question.ask != :length {
    a_habit_mislabels(question, miscount, habit)
    a_misread_length_gets_that_far(question, miscount, habit)
  } else if not miscount.overlooks(question.rate, parting) {
    a_frame_drifts_with_its_minute(question.rate, habit, parting)
    prove miscount.extra_by(question, parting) != 0
  }
}

proof fn the_count_ends_on_the_answer(strip: Strip, miscount: Miscount) {
  spec question = strip.question

  require shows_miscounted_labels(strip, miscount) and question.ask != :length

  claim if miscount.answer(question) is some(answer) {
    strip.reading(miscount.last_frame(question)) is some(:label(last)) and answer == :timecode(last)
  }

  if miscount.habit() is some(habit) { the_seam_starts_a_minute(question, miscount, habit) }
}

proof fn one_slip_mislabels(question: Question, miscount: Miscount) {
  spec parting = first_wrong_frame(question, miscount)

  require can_be_made(miscount, question)
    and not miscount.overlooks(question.rate, question.origin())
  require miscount.slip is not :other_ending | :wrong_way and miscount.slip.is_made_at_seam()
  require miscount.habit() is none

  claim miscount.label_for(question, parting) is some(label)
    and label != label_of(question.rate, parting)
}

spec fn has_habit(question: Question, miscount: Miscount, habit: Habit) -> Bool {
  miscount.habit() == habit
    and can_be_made(miscount, question)
    and not miscount.overlooks(question.rate, question.origin())
}

// The number that the person gives this frame's label.
spec fn number_at(rate: Rate, habit: Habit, frame: Int) -> Int {
  habit.number_of(rate, place_of(rate, frame))
}

spec fn minute_at(rate: Rate, frame: Int) -> Int { place_of(rate, frame) / rate.per_minute() }

// How many labels the rate skips at this minute, and how many the person does.
spec fn skipped_at(rate: Rate, minute: Int) -> Int {
  if minute % 10 == 0 { 0 } else { rate.skipped }
}

spec fn left_out_at(habit: Habit, minute: Int) -> Int {
  if habit.skips_at(minute) { habit.skips } else { 0 }
}

// How far the person's numbers are ahead of the counts in this minute.
spec fn drift(rate: Rate, habit: Habit, minute: Int) -> Int {
  short = minute - minute / 10
  short * rate.skipped - (if habit.spares_tenths { short } else { minute }) * habit.skips
}

proof fn a_frame_drifts_with_its_minute(rate: Rate, habit: Habit, frame: Int) {
  spec minute = minute_at(rate, frame)
  spec rest = frame - rate.start_of_minute(minute) + skipped_at(rate, minute)

  require rate.has_frame(frame)

  claim 0 <= minute < 24 * 60
  claim rate.start_of_minute(minute) <= frame < rate.start_of_minute(minute + 1)
  claim place_of(rate, frame) == minute * rate.per_minute() + rest
  claim habit.overlooks(rate, place_of(rate, frame)) == (rest < left_out_at(habit, minute))
  claim rest < left_out_at(habit, minute)
    or number_at(rate, habit, frame) == frame + drift(rate, habit, minute)

  place_follows_label(rate, frame)
}

proof fn the_seam_starts_a_minute(question: Question, miscount: Miscount, habit: Habit) {
  spec (rate, seam) = (question.rate, miscount.seam)
  spec minute = minute_at(rate, seam)

  require has_habit(question, miscount, habit)

  claim question.early < seam <= question.late and 0 < minute < 24 * 60
  claim seam == rate.start_of_minute(minute)
    and label_of(rate, seam).frames == skipped_at(rate, minute)
  claim skipped_at(rate, minute) != left_out_at(habit, minute)
    and left_out_at(habit, minute) == habit.skips

  place_follows_label(rate, seam)
  place_follows_label(rate, seam - 1)
}

// The person is right about each minute that they enter or leave before they come to the seam.
proof fn no_drift_before_the_seam(
  question: Question,
  miscount: Miscount,
  habit: Habit,
  minute: Int,
) {
  spec rate = question.rate
  spec (given, strays) = (minute_at(rate, question.origin()), minute_at(rate, miscount.seam))

  require has_habit(question, miscount, habit)
  require if question.ask.looks_back { strays <= minute <= given } else { given <= minute < strays }

  claim drift(rate, habit, minute) == drift(rate, habit, given)
  claim minute == min(given, strays) or left_out_at(habit, minute) == skipped_at(rate, minute)

  a_frame_drifts_with_its_minute(rate, habit, question.origin())
  the_seam_starts_a_minute(question, miscount, habit)
}

proof fn nothing_is_skipped_before(
  question: Question,
  miscount: Miscount,
  habit: Habit,
  frame: Int,
) {
  spec (rate, origin) = (question.rate, question.origin())

  require has_habit(question, miscount, habit) and question.early <= frame <= question.late
  require is_reached_before(question, frame, first_wrong_frame(question, miscount))

  claim not miscount.overlooks(rate, frame)
  claim number_at(rate, habit, frame) - frame == number_at(rate, habit, origin) - origin

  a_frame_drifts_with_its_minute(rate, habit, origin)
  a_frame_drifts_with_its_minute(rate, habit, frame)
  the_seam_starts_a_minute(question, miscount, habit)
  no_drift_before_the_seam(question, miscount, habit, minute_at(rate, frame))
}

proof fn a_habit_miscounts(question: Question, miscount: Miscount, habit: Habit) {
  spec (rate, origin) = (question.rate, question.origin())
  spec parting = first_wrong_frame(question, miscount)

  require has_habit(question, miscount, habit)

  claim question.early <= parting <= question.late and parting != origin
  claim miscount.overlooks(rate, parting)
    or number_at(rate, habit, parting) - parting != number_at(rate, habit, origin) - origin

  a_frame_drifts_with_its_minute(rate, habit, origin)
  the_seam_starts_a_minute(question, miscount, habit)
  prove question.early <= parting <= question.late and parting != origin
  a_frame_drifts_with_its_minute(rate, habit, parting)
  strays = minute_at(rate, miscount.seam)
  no_drift_before_the_seam(
    question,
    miscount,
    habit,
    if question.ask.looks_back { strays } else { strays - 1 },
  )
  prove minute_at(rate, parting) == if parting < miscount.seam { strays - 1 } else { strays }
  prove drift(rate, habit, strays) != drift(rate, habit, strays - 1)
}

proof fn a_habit_mislabels(question: Question, miscount: Miscount, habit: Habit) {
  spec (rate, parting) = (question.rate, first_wrong_frame(question, miscount))

  require has_habit(question, miscount, habit)

  claim miscount.label_for(question, parting) is some(label) and label != label_of(rate, parting)

  a_habit_miscounts(question, miscount, habit)
  the_seam_starts_a_minute(question, miscount, habit)
  last_right = if question.ask.looks_back { parting + 1 } else { parting - 1 }
  nothing_is_skipped_before(question, miscount, habit, last_right)
  a_frame_drifts_with_its_minute(rate, habit, last_right)
  number = number_at(rate, habit, last_right) + parting - last_right
  strays = minute_at(rate, miscount.seam)
  prove minute_at(rate, last_right) == if question.ask.looks_back { strays } else { strays - 1 }
  the_days_numbers_have_places(habit, rate, number)
  place = habit.place_numbered(rate, number) else return
  prove label_at_place(rate, place) != label_of(rate, parting)
}

proof fn a_misread_length_gets_that_far(question: Question, miscount: Miscount, habit: Habit) {
  spec (rate, last) = (question.rate, miscount.last_frame(question))
  spec parting = first_wrong_frame(question, miscount)

  require has_habit(question, miscount, habit) and question.ask != :length

  claim is_reached_before(question, question.origin(), last)
  claim not is_reached_before(question, last, parting)
    or (question.origin() == 0 and last == parting - 1)

  a_habit_miscounts(question, miscount, habit)
  if miscount.slip is :counted_by(_) {
    the_seam_starts_a_minute(question, miscount, habit)
    a_frame_drifts_with_its_minute(rate, habit, question.origin())
    a_frame_drifts_with_its_minute(rate, habit, question.distance())
    reach = (parting - question.origin()).abs()
    if habit.spares_tenths {
      prove reach <= 2 * rate.per_minute() + 4
    } else {
      prove reach <= rate.per_ten_minutes() - (if question.origin() == 0 { 0 } else { 1 })
      prove miscount.distance_read(question) >= min(question.distance(), rate.per_ten_minutes())
    }
  }
}

// Someone who counts a programme's length by a habit sees what they typed under its end, or if
// that's excluded, under the frame before.
pub proof fn a_length_is_counted_to_what_was_typed(turn: Turn, miscount: Miscount, habit: Habit) {
  spec (strip, question) = (strip_of(turn), turn.question)
  spec last = strip.reading(question.late) else strip.reading(question.late - 1)

  require strip.miscount == miscount
    and miscount.slip == :counted_by(habit)
    and question.ask == :length

  claim last is some(:own_way(_, written)) and turn.reply == :answered(:timecode(written))

  the_seam_starts_a_minute(question, miscount, habit)
  a_length_ends_on_its_answer(strip, miscount, habit)
}

proof fn a_length_ends_on_its_answer(strip: Strip, miscount: Miscount, habit: Habit) {
  spec question = strip.question
  spec last = strip.reading(question.late) else strip.reading(question.late - 1)

  require strip.miscount == miscount and has_habit(question, miscount, habit)
  require miscount.slip is :counted_by(_) and question.ask == :length
  require not miscount.overlooks(question.rate, question.late)

  claim if miscount.answer(question) is some(answer) {
    last is some(:own_way(_, written)) and answer == :timecode(written)
  }

  the_seam_starts_a_minute(question, miscount, habit)
}

// So does someone who forgets a carry or a borrow in a length, if they're shown a count at all.
pub proof fn a_forgotten_carry_is_counted_to_what_was_typed(turn: Turn, miscount: Miscount) {
  spec (strip, question) = (strip_of(turn), turn.question)
  spec last = strip.reading(question.late) else strip.reading(question.late - 1)

  require strip.miscount == miscount and question.ask == :length
  require miscount.slip is :forgot_carry(_) and miscount.slip.is_made_at_seam()

  claim match last {
    some(:in_columns(written)) => turn.reply == :answered(:timecode(written))
    some(:tally(count)) => turn.reply == :answered(:frames(count))
    else => false
  }
}

// A length that's taken for non-drop opens at the first skip, and has no count at any frame.
pub proof fn a_non_drop_length_strays_nowhere(turn: Turn, miscount: Miscount, frame: Int) {
  spec strip = strip_of(turn)

  require strip.miscount == miscount and miscount.slip == :non_drop_length

  claim opening_seam(turn) == miscount.seam and can_be_made(miscount, turn.question)
  claim strip.reading(frame) is none
}

// Nor has a carry that the film doesn't make.
pub proof fn a_carry_off_the_film_has_no_count(turn: Turn, frame: Int) {
  require turn.stray()?.slip is some(slip) and slip.is_off_film()
  claim strip_of(turn).reading(frame) is none
}

// Works out all that the filmstrip shows under a frame, as its view does.
pub fn any_frame_can_be_counted(turn: Turn, frame: Int) -> Reading? {
  require turn.question.rate.has_frame(frame)
  claim never panics
  claim if result is some(:tally(count)) { turn.question.rate.has_frame(count) }

  strip = strip_of(turn)
  prove if strip.miscount is some(miscount) { can_be_made(miscount, strip.question) }
  _ = (strip.flag(frame), strip.tally(frame), strip.is_astray(frame))
  strip.reading(frame)
}
