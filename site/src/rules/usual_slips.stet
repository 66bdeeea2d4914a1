// Proofs that the brief's three kinds of trouble are always found. Each says what the person did in
// their own terms, and doesn't go by the list of slips or by how their answers are worked out.
import ./boundary { Boundary, is_crossed_at, seam_of }
import ./column { Column }
import ./diagnosis { diagnose }
import ./forgotten_carry { ForgottenCarry }
import ./longhand { Longhand, longhand_of }
import ./question { Question }
import ./slip { Miscount }
import ./slip_list { can_be_made, carry_forgotten_in_column }
import ./timecode { Label, label_at_place, label_of, place_of }

// The person gives what would be the right answer if the question said the opposite about its end
// frame.
pub proof fn finds_the_other_ending(question: Question, twin: Question, topic: Boundary?) {
  spec stray = diagnose(question, topic, twin.right_answer())

  require question.ask is :length | :end | :start and is_twin(twin, question)

  claim stray.slip == :other_ending and stray.boundary == :end_frame

  other_ending_gives_the_twin(question, twin, seam_of(question, :end_frame) else 0)
}

// The person counts to a label across a drop-frame minute as if nothing were skipped.
pub proof fn finds_ignored_skips(question: Question, topic: Boundary?, seam: Int) {
  spec stray = diagnose(question, topic, :timecode(without_skipping(question)))

  require not question.is_programme()
  require question.ask != :length and seam_of(question, :skipped_labels) == seam

  claim stray.slip == :skipped(0) and stray.boundary == :skipped_labels and stray.seam == seam

  ignoring_it_gives_the_answer(question, seam)
  other_ending_gives_another(question, seam, stray.seam)
}

// The answer has more frames than a second does, whatever else is wrong with it.
pub proof fn finds_uncarried_frames(question: Question, topic: Boundary?, typed: Label) {
  require typed.frames >= question.rate.per_second and seam_of(question, :frame_carry) is not none
  claim diagnose(question, topic, :timecode(typed)).boundary == :frame_carry
}

// The person follows a programme sum's longhand, correction included, but forgets one column's
// carry or borrow. Some slip that gives that very answer is named.
pub proof fn finds_a_forgotten_carry(
  question: Question,
  topic: Boundary?,
  column: Column,
  typed: Label,
  sum: Longhand,
) {
  require question.is_programme() and sum == longhand_of(question)
  require forgets_carry(question, sum, column, typed)
  claim diagnose(question, topic, :timecode(typed)).slip is not none

  forgetting_gives_the_answer(question, column, typed, sum)
}

spec fn forgets_carry(question: Question, sum: Longhand, column: Column, typed: Label) -> Bool {
  second = question.rate.per_second
  seconds = sum.seconds.written - (if column == :frames { sum.frames.carry } else { 0 })
  minutes = sum.minutes.written - (if column == :seconds { sum.seconds.carry } else { 0 })
  hours = sum.hours - (if column == :minutes { sum.minutes.carry } else { 0 })
  place = ((hours * 60 + minutes) * 60 + seconds) * second + sum.frames.written + sum.correction
  0 <= place < 25 * 3600 * second
    and typed == label_at_place(question.rate, place)
    and typed != sum.answer
}

spec fn is_twin(twin: Question, question: Question) -> Bool {
  (twin.ask, twin.rate, twin.unit) == (question.ask, question.rate, question.unit)
    and twin.givens() == question.givens()
    and twin.ending != question.ending
}

spec fn without_skipping(question: Question) -> Label {
  start = place_of(question.rate, question.origin())
  label_at_place(question.rate, start + question.target() - question.origin())
}

proof fn forgetting_gives_the_answer(
  question: Question,
  column: Column,
  typed: Label,
  sum: Longhand,
) {
  require question.is_programme()
    and sum == longhand_of(question)
    and forgets_carry(question, sum, column, typed)
  claim carry_forgotten_in_column(question, column) is some(miscount)
    and miscount.answer(question) == :timecode(typed)

  (rate, carry) = (question.rate, sum.carry_from(column))
  cycle = column.cycle(rate)
  place = place_of(rate, question.right_count()) + (if carry < 0 { cycle } else { -cycle })
  timecode.every_label_converts_back(rate, sum.answer)
  prove sum.answer == label_of(rate, question.right_count())
  prove carry != 0
  prove place >= 0 and typed == label_at_place(rate, place)
  miscount = carry_forgotten_in_column(question, column) else return
  :forgot_carry(forgotten) = miscount.slip else return
  prove forgotten.column == column and forgotten.is_borrow == (carry < 0)
  the_answer_is_out_by_a_cycle(question, miscount, forgotten)
}

// Whether it's on the film or off it, a carry that's forgotten in the columns misses no skip.
proof fn the_answer_is_out_by_a_cycle(
  question: Question,
  miscount: Miscount,
  carry: ForgottenCarry,
) {
  spec (rate, cycle) = (question.rate, carry.column.cycle(question.rate))
  spec place =
    place_of(rate, question.right_count()) + (if carry.is_borrow { cycle } else { -cycle })

  require question.is_programme() and can_be_made(miscount, question)
  require miscount.slip == :forgot_carry(carry) and carry.lapse != :in_counting and place >= 0

  claim miscount.answer(question) == :timecode(label_at_place(rate, place))
}

proof fn other_ending_gives_the_twin(question: Question, twin: Question, seam: Int) {
  require question.ask is :length | :end | :start and is_twin(twin, question)
  claim Miscount { slip: :other_ending, seam }.answer(question) == twin.right_answer()
}

proof fn other_ending_gives_another(question: Question, skip: Int, edge: Int) {
  require not question.is_programme()
  require question.ask != :length and is_crossed_at(question, :skipped_labels, skip)
  claim Miscount { slip: :other_ending, seam: edge }.answer(question)
    != :timecode(without_skipping(question))

  only_this_skip_is_crossed(question, skip, question.origin())
  only_this_skip_is_crossed(question, skip, question.target() - 1)
  only_this_skip_is_crossed(question, skip, question.target() + 1)
}

proof fn ignoring_it_gives_the_answer(question: Question, seam: Int) {
  spec rate = question.rate

  require not question.is_programme() and is_crossed_at(question, :skipped_labels, seam)

  claim Miscount { slip: :skipped(0), seam }.label_for(question, question.target())
    == without_skipping(question)

  moved = if question.ask.looks_back {
    question.target() + rate.skipped
  } else {
    question.target() - rate.skipped
  }

  only_this_skip_is_crossed(question, seam, moved)
}

proof fn only_this_skip_is_crossed(question: Question, seam: Int, frame: Int) {
  spec rate = question.rate

  require not question.is_programme()
  require is_crossed_at(question, :skipped_labels, seam)
    and question.early - 4 <= frame <= question.late + 4

  claim place_of(rate, frame) - frame
    == place_of(rate, seam) - seam - (if frame < seam { rate.skipped } else { 0 })
}
