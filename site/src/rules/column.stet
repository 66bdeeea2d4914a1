// The columns of a sum that can carry, and where on the film each one wraps round.
import ./boundary { Boundary, is_at }
import ./longhand { Longhand, columns_add_up, longhand_of }
import ./question { Question, end_frames }
import ./rate { Rate }
import ./timecode {
  Label, first_label_of, label_at_place, label_of, minute_starts_at, place_follows_label, place_of,
}

pub type Column = frames | seconds | minutes

// How many values a column has before it wraps round.
pub fn Column.base(self, rate: Rate) -> Int {
  if self == :frames { rate.per_second } else { 60 }
}

pub fn Column.frames_in_one(self, rate: Rate) -> Int {
  match self {
    :frames => 1
    :seconds => rate.per_second
    :minutes => rate.per_minute()
  }
}

// How many labels there are before it wraps round.
pub fn Column.cycle(self, rate: Rate) -> Int { @base(rate) * @frames_in_one(rate) }

pub fn Column.boundary(self) -> Boundary {
  if self == :frames { :frame_carry } else { :rollover }
}

// The seams on each side of this frame where the column wraps round.
pub fn Column.wraps_around(self, rate: Rate, frame: Int) -> (Int, Int) {
  require rate.has_frame(frame)

  label = label_of(rate, frame)
  minute = label.minute_of_day()
  match self {
    :frames => {
      skipped = first_label_of(rate, label.hours, label.minutes, label.seconds).frames
      (frame - label.frames + skipped, frame - label.frames + rate.per_second)
    }
    :seconds => (rate.start_of_minute(minute), rate.start_of_minute(minute + 1))
    :minutes => (label.hours * rate.per_hour(), (label.hours + 1) * rate.per_hour())
  }
}

// What the longhand carries out of this column. A borrow is -1.
pub fn Column.carry_in(self, sum: Longhand) -> Int {
  match self {
    :frames => sum.frames.carry
    :seconds => sum.seconds.carry
    :minutes => sum.minutes.carry
  }
}

// What's written for this count if the column's carry never reaches the one before it. It's none if
// that's less than nothing.
pub fn Column.without_carry(self, rate: Rate, count: Int, carry: Int) -> Label? {
  require rate.has_frame(count) and -1 <= carry <= 1

  place = place_of(rate, count) - carry * @cycle(rate)
  if place < 0 { none } else { label_at_place(rate, place) }
}

// Whether a sum in columns carries out of this one. Adding whole minutes crosses several of them
// with no carry from the seconds. A programme's length can have any frames, so its end frame and
// its skipped labels can make a carry or undo one.
pub fn Column.carries_in(self, question: Question) -> Bool {
  rate = question.rate
  cycle = @cycle(rate)
  if question.is_programme() { return @extra_wraps_in(question) == 1 }
  place_of(rate, question.late) % cycle < place_of(rate, question.early) % cycle
}

// How many more times the column wraps round along the film than it does in the length.
pub fn Column.extra_wraps_in(self, question: Question) -> Int {
  (rate, cycle) = (question.rate, @cycle(question.rate))
  (early, late) = (place_of(rate, question.early), place_of(rate, question.late))
  late / cycle - early / cycle - place_of(rate, question.distance()) / cycle
}

spec fn is_wrap(column: Column, rate: Rate, seam: Int) -> Bool {
  if not (0 < seam < rate.per_day()) { return seam == 0 or seam == rate.per_day() }
  last = label_of(rate, seam - 1)
  is_at(rate, seam, column.boundary())
    and last.frames == rate.per_second - 1
    and (column == :frames or last.seconds == 59)
    and (column != :minutes or label_of(rate, seam).minutes == 0)
}

pub proof fn the_column_wraps_on_each_side(column: Column, rate: Rate, frame: Int) {
  spec (before, after) = (column.wraps_around(rate, frame).0, column.wraps_around(rate, frame).1)
  spec label = label_of(rate, frame)

  require rate.has_frame(frame)

  claim is_wrap(column, rate, before) and is_wrap(column, rate, after)

  place_follows_label(rate, frame)
  minute = 60 * label.hours + label.minutes
  match column {
    :frames => {
      second = 60 * minute + label.seconds
      a_second_starts_at(rate, second, before)
      a_second_starts_at(rate, second + 1, after)
    }
    :seconds => {
      a_second_starts_at(rate, 60 * minute, before)
      a_second_starts_at(rate, 60 * minute + 60, after)
    }
    :minutes => {
      a_second_starts_at(rate, 3600 * label.hours, before)
      a_second_starts_at(rate, 3600 * label.hours + 3600, after)
    }
  }
}

// `second` is counted from midnight.
proof fn a_second_starts_at(rate: Rate, second: Int, seam: Int) {
  spec minute = second / 60

  require 0 <= second <= 24 * 3600
  require seam
    == if second % 60 == 0 {
      rate.start_of_minute(minute)
    } else {
      second * rate.per_second - (minute - minute / 10) * rate.skipped
    }

  claim is_wrap(:frames, rate, seam)
  claim if second % 60 == 0 { is_wrap(:seconds, rate, seam) }
  claim if second % 3600 == 0 { is_wrap(:minutes, rate, seam) }

  if second == 0 or second == 24 * 3600 { return }
  if second % 60 == 0 {
    minute_starts_at(rate, minute)
    return
  }

  first = Label { hours: minute / 60, minutes: minute % 60, seconds: second % 60, frames: 0 }
  last = Label { ..first, seconds: first.seconds - 1, frames: rate.per_second - 1 }
  timecode.every_label_converts_back(rate, first)
  timecode.every_label_converts_back(rate, last)
  prove label_of(rate, seam) == first and label_of(rate, seam - 1) == last
}

pub proof fn the_wraps_enclose_a_cycle(column: Column, rate: Rate, frame: Int, other: Int) {
  spec (before, after) = (column.wraps_around(rate, frame).0, column.wraps_around(rate, frame).1)
  spec (place, cycle) = (place_of(rate, frame), column.cycle(rate))

  require rate.has_frame(frame) and rate.has_frame(other)

  claim 0 <= frame - before <= place % cycle and 0 < after - frame <= cycle - place % cycle
  claim if place_of(rate, other) / cycle < place / cycle { other < before }
  claim if place_of(rate, other) / cycle > place / cycle { other >= after }

  place_follows_label(rate, frame)
  place_follows_label(rate, other)
}

// How far into the column's cycle a label is.
spec fn rest_of(column: Column, rate: Rate, label: Label) -> Int {
  match column {
    :frames => label.frames
    :seconds => label.seconds * rate.per_second + label.frames
    :minutes => (60 * label.minutes + label.seconds) * rate.per_second + label.frames
  }
}

proof fn the_rest_follows_the_label(column: Column, rate: Rate, frame: Int) {
  spec rest = rest_of(column, rate, label_of(rate, frame))

  require rate.has_frame(frame)

  claim place_of(rate, frame) % column.cycle(rate) == rest

  place_follows_label(rate, frame)
}

// A column carries just if it and those to its right come to a whole cycle.
proof fn a_carry_follows_the_rests(column: Column, rate: Rate, sum: Longhand) {
  spec total =
    rest_of(column, rate, sum.top) + sum.sign * rest_of(column, rate, sum.bottom) + sum.end_frame
  spec carry = if total < 0 { -1 } else if total >= column.cycle(rate) { 1 } else { 0 }

  require columns_add_up(sum, rate) and sum.sign.abs() == 1

  claim column.carry_in(sum) == carry
}

// A carry in the longhand falls on the film, or else within a few frames of where the counting
// stops.
pub proof fn a_carry_is_crossed_or_near(question: Question, column: Column, carry: Int) {
  spec (rate, cycle) = (question.rate, column.cycle(question.rate))
  spec rest = place_of(rate, question.target()) % cycle
  spec is_onward = carry == longhand_of(question).sign

  require question.has_columns() and carry == column.carry_in(longhand_of(question)) and carry != 0

  claim if not is_onward or (question.ask != :length and column.extra_wraps_in(question) < 1) {
    rest <= 12 or cycle - rest <= 12
  }

  claim if is_onward
      and question.is_programme()
      and (column == :frames or question.ask == :length or column.extra_wraps_in(question) >= 1) {
    place_of(rate, question.early) / cycle < place_of(rate, question.late) / cycle
  }

  (early, late) = (place_of(rate, question.early), place_of(rate, question.late))
  length = place_of(rate, question.distance())
  ends = end_frames(question.ask, question.ending)
  sum = longhand_of(question)
  the_rest_follows_the_label(column, rate, question.early)
  the_rest_follows_the_label(column, rate, question.late)
  the_rest_follows_the_label(column, rate, question.distance())
  a_carry_follows_the_rests(column, rate, sum)
  the_correction_is_small(question)
  prove (late - early + ends - length).abs() <= 8 and early < late
  prove sum.sign == if question.ask == :length or question.ask.looks_back { -1 } else { 1 }
  total = if question.ask == :length {
    late % cycle - early % cycle + ends
  } else if question.ask.looks_back {
    late % cycle - length % cycle + ends
  } else {
    early % cycle + length % cycle - ends
  }

  prove carry == if total < 0 { -1 } else if total >= cycle { 1 } else { 0 }
  the_rests_add_up(cycle, early, late, length)
}

proof fn the_rests_add_up(cycle: Int, early: Int, late: Int, length: Int) {
  spec wraps = late / cycle - early / cycle - length / cycle
  spec gap = (late - early - length) - (late % cycle - early % cycle - length % cycle)

  require cycle >= 24 and 0 <= early < late and length >= 0

  claim if wraps < 1 { gap <= 0 } else { early / cycle < late / cycle }
  claim if wraps < 0 { gap <= -cycle }
  claim if wraps == 0 { gap == 0 }
  claim if wraps > 0 { gap >= cycle }
  claim if wraps == 1 { gap == cycle }
  claim if wraps > 1 { gap >= 2 * cycle }
  claim if late % cycle < early % cycle { early / cycle < late / cycle }

  // What's left once the rests are taken away is a whole number of cycles.
  prove gap == cycle * wraps
}

// A film skips nearly as many labels as its length does.
proof fn the_correction_is_small(question: Question) {
  spec (rate, length) = (question.rate, question.distance())
  spec film = place_of(rate, question.late)
    - place_of(rate, question.early)
    - (question.late - question.early)

  claim film >= 0
  claim (film - (place_of(rate, length) - length)).abs() <= 2 * rate.skipped

  place_follows_label(rate, question.early)
  place_follows_label(rate, question.late)
  place_follows_label(rate, length)
  minutes = place_of(rate, question.late) / rate.per_minute()
    - place_of(rate, question.early) / rate.per_minute()
    - place_of(rate, length) / rate.per_minute()
  prove -1 <= minutes <= 2 by { cases rate }
}
