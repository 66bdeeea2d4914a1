// Proofs that the filmstrip opens where an answer strayed, and can be moved anywhere from there.
import ./drill { Turn }
import ./habit { Habit, believed_places_number_back }
import ./question { Question }
import ./slip { Miscount, can_be_made }
import ./strip { Reading, Strip, opening_seam, strip_of }
import ./timecode { label_of, plain_count }

// Where the labels were miscounted, the person's count on the filmstrip is right at every frame
// until it reaches the seam that's opened, and wrong at the next.
pub proof fn opens_where_the_counts_part(turn: Turn, miscount: Miscount, frame: Int) {
  spec question = turn.question
  spec strip = strip_of(turn)
  spec parting = first_wrong_frame(question, miscount)

  require strip.miscount == miscount and miscount.slip is not :other_ending | :wrong_way

  claim opening_seam(turn) == miscount.seam
  claim if is_reached_before(question, frame, parting) { not strip.is_astray(frame) }
  claim strip.is_astray(parting) or (question.ask == :length and not strip.is_lit(parting))
  claim if question.ask != :length {
    strip.reading(question.target()) is some(:label(last))
      and turn.reply == :answered(:timecode(last))
  }

  if is_reached_before(question, frame, parting) {
    counts_agree_before_the_slip(strip, miscount, frame)
  }

  counts_differ_at_the_slip(strip, miscount)
}

// That's the first frame past the seam, unless the person leaves out some labels on the near side
// of it.
spec fn first_wrong_frame(question: Question, miscount: Miscount) -> Int {
  left_out = match miscount.slip {
    :wrong_base(:frames, base) if not question.ask.looks_back =>
      max(question.rate.per_second - base, 0)
    :skipped(labels) if question.ask.looks_back =>
      max(labels - label_of(question.rate, miscount.seam).frames, 0)
    :kept_skipping(_) if question.ask.looks_back => 2
    else => 0
  }

  if question.ask.looks_back { miscount.seam - 1 + left_out } else { miscount.seam - left_out }
}

spec fn is_reached_before(question: Question, frame: Int, other: Int) -> Bool {
  if question.ask.looks_back { frame > other } else { frame < other }
}

spec fn shows_miscounted_labels(strip: Strip, miscount: Miscount) -> Bool {
  question = strip.question
  strip.miscount == miscount
    and miscount.slip is not :other_ending | :wrong_way
    and can_be_made(miscount, question)
    and not miscount.overlooks(question.rate, question.origin())
}

proof fn counts_agree_before_the_slip(strip: Strip, miscount: Miscount, frame: Int) {
  spec question = strip.question

  require shows_miscounted_labels(strip, miscount)
  require is_reached_before(question, frame, first_wrong_frame(question, miscount))

  claim not strip.is_astray(frame)

  if miscount.slip is :kept_skipping(habit) and question.early <= frame <= question.late {
    nothing_is_skipped_before(question, habit, miscount.seam, frame)
    believed_places_number_back(habit, question.rate, frame)
  }
}

proof fn counts_differ_at_the_slip(strip: Strip, miscount: Miscount) {
  spec question = strip.question
  spec parting = first_wrong_frame(question, miscount)

  require shows_miscounted_labels(strip, miscount)

  claim strip.is_astray(parting) or (question.ask == :length and not strip.is_lit(parting))

  prove question.early <= parting <= question.late
  if question.ask != :length {
    if miscount.slip is :kept_skipping(habit) {
      a_habit_mislabels(question, habit, miscount.seam)
    } else {
      one_slip_mislabels(question, miscount)
    }
  }
}

proof fn one_slip_mislabels(question: Question, miscount: Miscount) {
  spec parting = first_wrong_frame(question, miscount)

  require can_be_made(miscount, question)
    and not miscount.overlooks(question.rate, question.origin())
  require miscount.slip is not :other_ending | :wrong_way | :kept_skipping(_)

  claim miscount.label_for(question, parting) is some(label)
    and label != label_of(question.rate, parting)
}

proof fn a_habit_mislabels(question: Question, habit: Habit, seam: Int) {
  spec miscount = Miscount { slip: :kept_skipping(habit), seam }
  spec parting = first_wrong_frame(question, miscount)

  require can_be_made(miscount, question) and not habit.overlooks(question.rate, question.origin())

  claim miscount.label_for(question, parting) is some(label)
    and label != label_of(question.rate, parting)

  (last_right, landing) = if question.ask.looks_back {
    (seam + 2, seam - 1)
  } else {
    (seam - 1, seam + 2)
  }

  nothing_is_skipped_before(question, habit, seam, last_right)
  believed_places_number_back(habit, question.rate, landing)
}

proof fn nothing_is_skipped_before(question: Question, habit: Habit, seam: Int, frame: Int) {
  spec miscount = Miscount { slip: :kept_skipping(habit), seam }
  spec (rate, origin) = (question.rate, question.origin())

  require can_be_made(miscount, question) and not habit.overlooks(rate, origin)
  require question.early <= frame <= question.late
  require is_reached_before(question, frame, first_wrong_frame(question, miscount))

  claim not habit.overlooks(rate, frame)
  claim habit.number_of(rate, frame) - habit.number_of(rate, origin) == frame - origin
}

// Works out all that the filmstrip shows under a frame, as its view does.
pub fn any_frame_can_be_counted(turn: Turn, frame: Int) -> Reading? {
  require turn.question.rate.has_frame(frame)
  claim never panics
  claim if result is some(:tally(count)) { turn.question.rate.has_frame(count) }

  strip = strip_of(turn)
  prove if strip.miscount is some(miscount) { can_be_made(miscount, strip.question) }
  proof if strip.miscount is some(miscount) and miscount.slip is :lost_carry(_) {
    a_lost_carry_stays_in_the_day(strip.question, miscount)
  }

  _ = (strip.flag(frame), strip.tally(frame), strip.is_astray(frame))
  strip.reading(frame)
}

proof fn a_lost_carry_stays_in_the_day(question: Question, miscount: Miscount) {
  spec (rate, before) = (question.rate, plain_count(question.rate, miscount.seam - 1))

  require can_be_made(miscount, question) and miscount.slip is :lost_carry(_)

  claim miscount.extra_labels(rate) <= before + 1 <= 24 * 3600 * rate.per_second
}
