// How someone who makes a slip counts along the film, which the filmstrip shows under each frame.
//
// Most slips amount to believing in too many labels at one seam, or too few. Someone who counts on
// to :29 at 25 fps believes in five extra labels, so past that seam they're always five frames out.
part of slip

// How many more labels the person believes in at the seam than there are. It's negative if they
// leave some out.
pub fn Miscount.extra_labels(self, rate: Rate) -> Int {
  match @slip {
    :other_ending | :wrong_way | :non_drop_length => 0
    :counted_origin => 1
    :skipped(labels) => label_of(rate, @seam).frames - labels
    :kept_skipping(habit) | :counted_by(habit) => label_of(rate, @seam).frames - habit.skips
    :forgot_carry(carry) => if @slip.is_off_film() { 0 } else { carry.column.cycle(rate) }
    :wrong_base(column, base) => (base - column.base(rate)) * column.frames_in_one(rate)
  }
}

// How far ahead of the right count the person's has got by this frame, as they measure a length.
pub fn Miscount.extra_by(self, question: Question, frame: Int) -> Int {
  (rate, early) = (question.rate, question.early)
  if @habit() is some(habit) {
    counted =
      habit.number_of(rate, place_of(rate, frame)) - habit.number_of(rate, place_of(rate, early))
    return counted - (frame - early)
  }

  if frame < @overlooked(rate).0 { 0 } else { @extra_labels(rate) }
}

pub fn Miscount.overlooks(self, rate: Rate, frame: Int) -> Bool {
  if @habit() is some(habit) { return habit.overlooks(rate, place_of(rate, frame)) }
  (from, to) = @overlooked(rate)
  from <= frame < to
}

// The frames at the seam, from one count up to another, whose labels the person doesn't believe in.
// If there are none, both counts are the seam.
pub fn Miscount.overlooked(self, rate: Rate) -> (Int, Int) {
  missing = max(-@extra_labels(rate), 0)
  if @slip is :skipped(_) | :kept_skipping(_) | :counted_by(_) {
    (@seam, @seam + missing)
  } else {
    (@seam - missing, @seam)
  }
}

// The label that the person gives a frame, as they count to it from the question's origin.
pub fn Miscount.label_for(self, question: Question, frame: Int) -> Label? {
  rate = question.rate
  if @habit() is some(habit) {
    given = habit.number_of(rate, place_of(rate, question.origin()))
    return habit.label_numbered(rate, given + frame - question.origin())
  }

  extra = @extra_labels(rate)
  (from, to) = @overlooked(rate)
  looks_back = question.ask.looks_back
  steps_past = if looks_back { to - 1 - frame } else { frame - from }
  if steps_past < 0 { return label_of(rate, frame) }
  if @slip is :forgot_carry(carry) { return carry.label_for(rate, frame, @seam) }
  if @slip is :wrong_base(:minutes, _) { return label_in_long_hours(question, frame) }
  if steps_past < extra {
    index = if looks_back { extra - 1 - steps_past } else { steps_past }
    if @imagined_label(rate, index) is some(label) { return label }
  }

  named = if looks_back { frame + extra } else { frame - extra }
  if rate.has_frame(named) { label_of(rate, named) } else { none }
}

// The person gives an hour 100 minutes, so they're out by 40. They go on skipping just where the
// film does.
fn label_in_long_hours(question: Question, frame: Int) -> Label? {
  right = label_of(question.rate, frame)
  if question.ask.looks_back { return Label { ..right, minutes: right.minutes + 40 } }
  if right.minutes >= 40 { return Label { ..right, minutes: right.minutes - 40 } }
  Label { ..right, hours: try Field.of(right.hours - 1), minutes: right.minutes + 60 }
}

// One of the extra labels, in order, or none if the person goes over a real label a second time.
fn Miscount.imagined_label(self, rate: Rate, index: Int) -> Label? {
  before = label_of(rate, @seam - 1)
  (seconds, frames) = (index / rate.per_second, index % rate.per_second)
  match @slip {
    :skipped(labels) => Label { ..label_of(rate, @seam), frames: labels + index }
    :wrong_base(:frames, _) => Label { ..before, frames: rate.per_second + index }
    :wrong_base(:seconds, _) => Label { ..before, seconds: 60 + seconds, frames }
    else => none
  }
}
