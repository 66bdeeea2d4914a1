// Makes up programme sums. One that long crosses nearly every kind of boundary, so sums are drawn
// until one is a fair test of the boundary that's wanted. About one in four is, at the worst.
import random { Rng }
import ./boundary { Boundary, seam_of }
import ./column { Column }
import ./compose { pick, pick_ask, pick_ending, pick_rate }
import ./diagnosis { diagnose }
import ./habit { Habit }
import ./habit_answer { a_habit_gives_its_answer, counted_with }
import ./question { Question, Setting, end_frames }
import ./rate { Rate }
import ./slip_list { can_be_made, possible_miscounts }
import ./slot { slot_length, slots }
import ./timecode { Label, count_of }

// With no `setting`, the rate and the ending are left to chance.
pub fn programme_about(boundary: Boundary, edit rng: Rng, setting: Setting? = none) -> Question {
  proved require if setting is some(kept) { boundary.occurs_at(kept.rate) }
  claim never panics
  claim result.is_programme() and seam_of(result, boundary) is not none
  claim setting is none or setting == result.setting()
  claim if boundary == :skipped_labels { catches(result, :never_skips, boundary) }
  claim if boundary == :tenth_minute {
    catches(
      result,
      if result.rate == :drop_59_94 { :four_every_minute } else { :every_minute },
      boundary,
    )
  }

  claim if boundary == :rollover and result.rate == :fps_29_97 {
    catches(result, :like_drop_frame, boundary)
  }

  rate = setting?.rate else pick_rate(boundary, edit rng)
  ending = setting?.ending else pick_ending(edit rng)
  ask = pick_ask(boundary, :long, edit rng)
  takes_slots = ask is :start | :end and suits_slots(boundary, rate)
  loop {
    early = pick_start(rate, edit rng)
    late = early + pick_span(rate, takes_slots, end_frames(ask, ending), edit rng)
    question = Question { rate, ask, ending, unit: :timecode, early, late }
    if has_its_carry(question, boundary)
        and catches_its_habit(question, boundary)
        and seam_of(question, boundary) is not none {
      return question
    }
  }
}

// Someone with this habit gives a wrong answer, which is blamed on this boundary.
spec fn catches(question: Question, habit: Habit, boundary: Boundary) -> Bool {
  typed = counted_with(habit, question) else return false
  not question.is_right(:timecode(typed))
    and diagnose(question, boundary, :timecode(typed)).boundary == boundary
}

// This is well away from midnight. Nor is it in a minute's first second, where someone who counts
// back to it could skip labels at a minute that the film doesn't cross.
fn pick_start(rate: Rate, edit rng: Rng) -> Int {
  claim rate.per_hour() <= result < 12 * rate.per_hour()

  label = Label {
    hours: rng.between(1, 11),
    minutes: rng.below(60),
    seconds: rng.between(1, 59),
    frames: rng.below(rate.per_second),
  }

  count_of(rate, label)
}

// Acts, episodes and films come up as often as each other. A slot's length counts the `end_frame`.
fn pick_span(rate: Rate, takes_slots: Bool, end_frame: Int, edit rng: Rng) -> Int {
  require 0 <= end_frame <= 1
  claim 6 * 60 * rate.per_second <= result <= 179 * 60 * rate.per_second

  minute = rate.per_minute()
  (least, most) = pick([(6, 20), (20, 60), (60, 179)], edit rng)
  if takes_slots and pick_slot(rate, least, most, edit rng) is some(length) {
    return length - end_frame
  }

  rng.between(least * minute, most * minute)
}

// A slot has no frames to carry. Nor can it catch a habit, whose errors cancel over every ten
// minutes, and which takes the other slots for skipped labels.
fn suits_slots(boundary: Boundary, rate: Rate) -> Bool {
  boundary != :frame_carry and habit_to_catch(boundary, rate) is none
}

// The frames in a slot from `least` minutes up to `most`, or none if the length is to be ragged.
// Most sums don't suit a slot, so giving one to two in three makes a fifth of all starts and ends.
fn pick_slot(rate: Rate, least: Int, most: Int, edit rng: Rng) -> Int? {
  lengths = slots
    .filter(minutes => least <= minutes < most)
    .filter_map(minutes => slot_length(rate, minutes))
  if lengths.is_empty() or rng.below(3) == 0 { return none }
  pick(lengths, edit rng)
}

fn has_its_carry(question: Question, boundary: Boundary) -> Bool {
  match boundary {
    :frame_carry => Column.frames.needs_carry(question)
    :rollover => Column.seconds.needs_carry(question) or Column.minutes.needs_carry(question)
    :skipped_labels | :tenth_minute | :end_frame => true
  }
}

// The habit that a programme sum on this boundary has to catch. In half of all sums or so, a
// habit's errors in the film and in the length would cancel.
table habit_to_catch(boundary: Boundary, rate: Rate) -> Habit? {
  :skipped_labels | _           => :never_skips
  :tenth_minute   | :drop_29_97 => :every_minute
  :tenth_minute   | _           => :four_every_minute
  :rollover       | :fps_29_97  => :like_drop_frame
  _               | _           => none
}

fn catches_its_habit(question: Question, boundary: Boundary) -> Bool {
  claim never panics
  claim if result and habit_to_catch(boundary, question.rate) is some(habit) {
    catches(question, habit, boundary)
  }

  habit = habit_to_catch(boundary, question.rate) else return true
  miscount = possible_miscounts(question).first_where(made => made.slip == :counted_by(habit))
    else return false
  prove can_be_made(miscount, question)
  answer = miscount.answer(question) else return false
  proof a_habit_gives_its_answer(question, miscount, habit)
  stray = diagnose(question, boundary, answer)
  not question.is_right(answer) and stray.slip == miscount.slip and stray.boundary == boundary
}
