// The columns of a sum that can carry, and where on the film each one wraps round.
import ./boundary { Boundary, is_at }
import ./question { Question }
import ./rate { Rate }
import ./timecode {
  Label, first_label_of, label_of, minute_starts_at, place_follows_label, place_of,
}

pub type Column = frames | seconds | minutes

// How many values a column has before it wraps round.
pub fn Column.base(self, rate: Rate) -> Int {
  if self == :frames { rate.per_second } else { 60 }
}

pub fn Column.frames_in_one(self, rate: Rate) -> Int {
  match self {
    :frames => 1
    :seconds => rate.per_second
    :minutes => rate.per_minute()
  }
}

// How many labels there are before it wraps round.
pub fn Column.cycle(self, rate: Rate) -> Int { @base(rate) * @frames_in_one(rate) }

pub fn Column.boundary(self) -> Boundary {
  if self == :frames { :frame_carry } else { :rollover }
}

// The seams on each side of this frame where the column wraps round.
pub fn Column.wraps_around(self, rate: Rate, frame: Int) -> (Int, Int) {
  require rate.has_frame(frame)

  label = label_of(rate, frame)
  minute = label.minute_of_day()
  match self {
    :frames => {
      skipped = first_label_of(rate, label.hours, label.minutes, label.seconds).frames
      (frame - label.frames + skipped, frame - label.frames + rate.per_second)
    }
    :seconds => (rate.start_of_minute(minute), rate.start_of_minute(minute + 1))
    :minutes => (label.hours * rate.per_hour(), (label.hours + 1) * rate.per_hour())
  }
}

// Whether it takes a carry or a borrow here to reach the right answer. Adding whole minutes crosses
// several of them with no carry from the seconds. A shorter question goes by its two labels alone.
// A programme's length can have any frames, so its end frame and its skipped labels can make a
// carry or undo one.
//
// `Longhand.carry_from` can disagree, since it goes by the columns before they're corrected. At
// 29.97 drop-frame, 04:28:13;16 plus 00:14:22;14 carries a second there. The correction takes that
// back to 04:42:35;28, which needs no carry.
pub fn Column.needs_carry(self, question: Question) -> Bool {
  rate = question.rate
  cycle = @cycle(rate)
  if question.is_programme() { return @extra_wraps_in(question) == 1 }
  place_of(rate, question.late) % cycle < place_of(rate, question.early) % cycle
}

// How many more times the column wraps round along the film than it does in the length.
pub fn Column.extra_wraps_in(self, question: Question) -> Int {
  (rate, cycle) = (question.rate, @cycle(question.rate))
  (early, late) = (place_of(rate, question.early), place_of(rate, question.late))
  late / cycle - early / cycle - place_of(rate, question.distance()) / cycle
}

spec fn is_wrap(column: Column, rate: Rate, seam: Int) -> Bool {
  if not (0 < seam < rate.per_day()) { return seam == 0 or seam == rate.per_day() }
  last = label_of(rate, seam - 1)
  is_at(rate, seam, column.boundary())
    and last.frames == rate.per_second - 1
    and (column == :frames or last.seconds == 59)
    and (column != :minutes or label_of(rate, seam).minutes == 0)
}

pub proof fn the_column_wraps_on_each_side(column: Column, rate: Rate, frame: Int) {
  spec (before, after) = (column.wraps_around(rate, frame).0, column.wraps_around(rate, frame).1)
  spec label = label_of(rate, frame)

  require rate.has_frame(frame)

  claim is_wrap(column, rate, before) and is_wrap(column, rate, after)

  place_follows_label(rate, frame)
  minute = 60 * label.hours + label.minutes
  match column {
    :frames => {
      second = 60 * minute + label.seconds
      a_second_starts_at(rate, second, before)
      a_second_starts_at(rate, second + 1, after)
    }
    :seconds => {
      a_second_starts_at(rate, 60 * minute, before)
      a_second_starts_at(rate, 60 * minute + 60, after)
    }
    :minutes => {
      a_second_starts_at(rate, 3600 * label.hours, before)
      a_second_starts_at(rate, 3600 * label.hours + 3600, after)
    }
  }
}

// `second` is counted from midnight.
proof fn a_second_starts_at(rate: Rate, second: Int, seam: Int) {
  spec minute = second / 60

  require 0 <= second <= 24 * 3600
  require seam
    == if second % 60 == 0 {
      rate.start_of_minute(minute)
    } else {
      second * rate.per_second - (minute - minute / 10) * rate.skipped
    }

  claim is_wrap(:frames, rate, seam)
  claim if second % 60 == 0 { is_wrap(:seconds, rate, seam) }
  claim if second % 3600 == 0 { is_wrap(:minutes, rate, seam) }

  if second == 0 or second == 24 * 3600 { return }
  if second % 60 == 0 {
    minute_starts_at(rate, minute)
    return
  }

  first = Label { hours: minute / 60, minutes: minute % 60, seconds: second % 60, frames: 0 }
  last = Label { ..first, seconds: first.seconds - 1, frames: rate.per_second - 1 }
  timecode.every_label_converts_back(rate, first)
  timecode.every_label_converts_back(rate, last)
  prove label_of(rate, seam) == first and label_of(rate, seam - 1) == last
}

pub proof fn the_wraps_enclose_a_cycle(column: Column, rate: Rate, frame: Int, other: Int) {
  spec (before, after) = (column.wraps_around(rate, frame).0, column.wraps_around(rate, frame).1)
  spec (place, cycle) = (place_of(rate, frame), column.cycle(rate))

  require rate.has_frame(frame) and rate.has_frame(other)

  claim 0 <= frame - before <= place % cycle and 0 < after - frame <= cycle - place % cycle
  claim if place_of(rate, other) / cycle < place / cycle { other < before }
  claim if place_of(rate, other) / cycle > place / cycle { other >= after }

  place_follows_label(rate, frame)
  place_follows_label(rate, other)
}
