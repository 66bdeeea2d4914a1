// How someone who makes a slip counts along the film, which the filmstrip shows under each frame.
//
// Most slips amount to believing in too many labels at one seam, or too few. Someone who counts on
// to :29 at 25 fps believes in five extra labels, so past that seam they're always five frames out.
part of slip

// How many more labels the person believes in at the seam than there are. It's negative if they
// leave some out.
pub fn Miscount.extra_labels(self, rate: Rate) -> Int {
  match @slip {
    :other_ending | :wrong_way | :non_drop_length | :lost_off_film(_, _) => 0
    :counted_origin => 1
    :skipped(labels) => label_of(rate, @seam).frames - labels
    :kept_skipping(habit) | :counted_by(habit) => label_of(rate, @seam).frames - habit.skips
    :lost_carry(column) | :lost_in_working(column) => column.cycle(rate)
    :wrong_base(column, base) => (base - column.base(rate)) * column.frames_in_one(rate)
  }
}

// How far ahead of the right count the person's has got by this frame, as they measure a length.
pub fn Miscount.extra_by(self, question: Question, frame: Int) -> Int {
  (rate, early) = (question.rate, question.early)
  if @habit() is some(habit) {
    counted =
      habit.number_of(rate, place_of(rate, frame)) - habit.number_of(rate, place_of(rate, early))
    return counted - (frame - early)
  }

  if frame < @overlooked(rate).0 { 0 } else { @extra_labels(rate) }
}

pub fn Miscount.overlooks(self, rate: Rate, frame: Int) -> Bool {
  if @habit() is some(habit) { return habit.overlooks(rate, place_of(rate, frame)) }
  (from, to) = @overlooked(rate)
  from <= frame < to
}

// The frames at the seam, from one count up to another, whose labels the person doesn't believe in.
// If there are none, both counts are the seam.
pub fn Miscount.overlooked(self, rate: Rate) -> (Int, Int) {
  missing = max(-@extra_labels(rate), 0)
  if @slip is :skipped(_) | :kept_skipping(_) | :counted_by(_) {
    (@seam, @seam + missing)
  } else {
    (@seam - missing, @seam)
  }
}

// The label that the person gives a frame, as they count to it from the question's origin.
pub fn Miscount.label_for(self, question: Question, frame: Int) -> Label? {
  rate = question.rate
  if @habit() is some(habit) {
    given = habit.number_of(rate, place_of(rate, question.origin()))
    return habit.label_numbered(rate, given + frame - question.origin())
  }

  extra = @extra_labels(rate)
  (from, to) = @overlooked(rate)
  looks_back = question.ask.looks_back
  steps_past = if looks_back { to - 1 - frame } else { frame - from }
  if steps_past >= 0 and @slip is :lost_carry(:minutes) | :wrong_base(:minutes, _) {
    return @label_past_the_hour(question, frame)
  }

  if steps_past >= 0 and @slip is :lost_carry(_) {
    return @label_after_lost_carry(question, steps_past)
  }

  if steps_past >= 0 and @slip is :lost_in_working(column) {
    return column.without_carry(rate, frame, if looks_back { -1 } else { 1 })
  }

  if 0 <= steps_past < extra {
    index = if looks_back { extra - 1 - steps_past } else { steps_past }
    if @imagined_label(rate, index) is some(label) { return label }
  }

  named = if steps_past < 0 { frame } else if looks_back { frame + extra } else { frame - extra }
  if rate.has_frame(named) { label_of(rate, named) } else { none }
}

// The person is out by an hour, or by the 40 minutes more that they give an hour. Either way, they
// go on skipping just where the film does.
fn Miscount.label_past_the_hour(self, question: Question, frame: Int) -> Label? {
  right = label_of(question.rate, frame)
  (hours, minutes) = match (@slip is :lost_carry(_), question.ask.looks_back) {
    (true, true) => (right.hours + 1, right.minutes)
    (true, false) => (right.hours - 1, right.minutes)
    (false, true) => (right.hours, right.minutes + 40)
    (false, false) if right.minutes < 40 => (right.hours - 1, right.minutes + 60)
    (false, false) => (right.hours, right.minutes - 40)
  }

  Label { ..right, hours: try Field.of(hours), minutes }
}

// The person goes round the same second or minute again. Going forward they haven't seen it
// end, so they skip nothing. Going back, they've passed any skipped labels before they borrow.
fn Miscount.label_after_lost_carry(self, question: Question, steps_past: Int) -> Label {
  rate = question.rate
  before = place_of(rate, @seam - 1)
  moved = steps_past - @extra_labels(rate)
  label_at_place(rate, if question.ask.looks_back { before - moved } else { before + 1 + moved })
}

// One of the extra labels, in order, or none if the person goes over a real label a second time.
fn Miscount.imagined_label(self, rate: Rate, index: Int) -> Label? {
  before = label_of(rate, @seam - 1)
  (seconds, frames) = (index / rate.per_second, index % rate.per_second)
  match @slip {
    :skipped(labels) => Label { ..label_of(rate, @seam), frames: labels + index }
    :wrong_base(:frames, _) => Label { ..before, frames: rate.per_second + index }
    :wrong_base(:seconds, _) => Label { ..before, seconds: 60 + seconds, frames }
    else => none
  }
}
