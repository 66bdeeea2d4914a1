// Converts between a frame's label and its count. All the drill's sums are done on counts.
//
// A label also has a place, which is what its count would be if no label were skipped. At 29.97
// drop-frame, 00:01:00;02 has the count 1,800 and the place 1,802. A skipped label has only a
// place.
import ./rate { Rate }

pub type Field = Int where 0 <= it <= 99

// A label is any four fields that someone could write. Whether it names a frame depends on the
// rate.
pub data Label { hours: Field, minutes: Field, seconds: Field, frames: Field }

// Why a label names no frame.
pub type Flaw = frames_too_high | clock_too_high | past_midnight | skipped

pub fn Label.flaw(self, rate: Rate) -> Flaw? {
  if @frames >= rate.per_second { return :frames_too_high }
  if @seconds >= 60 or @minutes >= 60 { return :clock_too_high }
  if @hours >= 24 { return :past_midnight }
  if @seconds == 0 and @minutes % 10 != 0 and @frames < rate.skipped { return :skipped }
  none
}

pub fn Label.exists(self, rate: Rate) -> Bool { @flaw(rate) is none }

pub fn Label.minute_of_day(self) -> Int { 60 * @hours + @minutes }

pub fn count_of(rate: Rate, label: Label) -> Int {
  require label.exists(rate)
  claim rate.has_frame(result)

  minute = label.minute_of_day()
  short_minutes = minute - minute / 10
  place = place_of_fields(rate, label.hours, label.minutes, label.seconds, label.frames)
  place - short_minutes * rate.skipped
}

pub fn label_of(rate: Rate, count: Int) -> Label {
  require rate.has_frame(count)
  claim result.exists(rate)
  claim count_of(rate, result) == count

  label_at_place(rate, place_of(rate, count))
}

// The place of this frame's label.
pub fn place_of(rate: Rate, count: Int) -> Int {
  require rate.has_frame(count)

  count + skipped_before(rate, count)
}

// The fields come one by one, since a sum's hours can be -1 until it's corrected.
pub fn place_of_fields(
  rate: Rate,
  hours: Int,
  minutes: Field,
  seconds: Field,
  frames: Field,
) -> Int {
  require -100 < hours < 100

  ((hours * 60 + minutes) * 60 + seconds) * rate.per_second + frames
}

// The label may be one that's skipped, or be past midnight.
pub fn label_at_place(rate: Rate, place: Int) -> Label {
  require 0 <= place < 100 * 3600 * rate.per_second

  seconds = place / rate.per_second
  Label {
    hours: seconds / 3600,
    minutes: seconds / 60 % 60,
    seconds: seconds % 60,
    frames: place % rate.per_second,
  }
}

// The first label in this second.
pub fn first_label_of(rate: Rate, hours: Field, minutes: Field, seconds: Field) -> Label {
  label = Label { hours, minutes, seconds, frames: 0 }
  if label.flaw(rate) == :skipped { Label { ..label, frames: rate.skipped } } else { label }
}

// The frame that has this frame's label at another rate, or else the nearest one in the same
// second.
pub fn same_label_at(other: Rate, rate: Rate, count: Int) -> Int {
  require rate.has_frame(count)
  claim if label_of(rate, count).exists(other) { label_of(other, result) == label_of(rate, count) }

  label = label_of(rate, count)
  first = first_label_of(other, label.hours, label.minutes, label.seconds)
  nearest = Label { ..label, frames: label.frames.clamp(first.frames, other.per_second - 1) }
  proof every_label_converts_back(other, nearest)
  count_of(other, nearest)
}

// The frame numbers that were skipped between this frame and the one before it.
pub fn labels_skipped_at(rate: Rate, count: Int) -> List<Int> {
  require rate.has_frame(count)

  label = label_of(rate, count)
  is_first = label == first_label_of(rate, label.hours, label.minutes, label.seconds)
  List.filled_by(if is_first { label.frames } else { 0 }, frames => frames)
}

// How many labels have been skipped by the time that this frame is reached.
fn skipped_before(rate: Rate, count: Int) -> Int {
  require rate.has_frame(count)

  blocks = count / rate.per_ten_minutes()
  rest = count % rate.per_ten_minutes()
  per_short_minute = rate.per_minute() - rate.skipped
  (9 * blocks + max(rest - rate.skipped, 0) / per_short_minute) * rate.skipped
}

pub proof fn the_standard_labels_exist(rate: Rate, label: Label) {
  claim label.exists(rate) == is_standard(rate, label)
}

// The labels that the standard gives each rate. This is written out, so that it checks the table of
// rates.
spec fn is_standard(rate: Rate, label: Label) -> Bool {
  is_short = label.seconds == 0 and label.minutes is not 0 | 10 | 20 | 30 | 40 | 50
  (first, last) = match rate {
    :fps_23_976 | :fps_24 => (0, 23)
    :fps_25 => (0, 24)
    :fps_29_97 => (0, 29)
    :drop_29_97 => (if is_short { 2 } else { 0 }, 29)
    :fps_50 => (0, 49)
    :drop_59_94 => (if is_short { 4 } else { 0 }, 59)
  }

  label.hours <= 23
    and label.minutes <= 59
    and label.seconds <= 59
    and first <= label.frames <= last
}

pub proof fn every_label_converts_back(rate: Rate, label: Label) {
  require label.exists(rate)
  claim label_of(rate, count_of(rate, label)) == label
}

// A frame's place is its label read as plain columns, and is ahead of its count by the labels that
// its short minutes have skipped.
pub proof fn place_follows_label(rate: Rate, count: Int) {
  spec label = label_of(rate, count)
  spec minute = 60 * label.hours + label.minutes
  spec place = place_of(rate, count)

  require rate.has_frame(count)

  claim place == (60 * minute + label.seconds) * rate.per_second + label.frames
  claim place == count + (minute - minute / 10) * rate.skipped
  claim place / (60 * rate.per_second) == minute and place / (600 * rate.per_second) == minute / 10
  claim rate.start_of_minute(minute) <= count < rate.start_of_minute(minute + 1)
}

// The labels on each side of a minute's start.
pub proof fn minute_starts_at(rate: Rate, minute: Int) {
  spec seam = rate.start_of_minute(minute)

  require 0 < minute < 24 * 60

  claim 0 < seam < rate.per_day()
  claim label_of(rate, seam) == first_label_of(rate, minute / 60, minute % 60, 0)
  claim label_of(rate, seam - 1) == Label {
    hours: (minute - 1) / 60,
    minutes: (minute - 1) % 60,
    seconds: 59,
    frames: rate.per_second - 1,
  }

  every_label_converts_back(rate, first_label_of(rate, minute / 60, minute % 60, 0))
  every_label_converts_back(rate, Label {
    hours: (minute - 1) / 60,
    minutes: (minute - 1) % 60,
    seconds: 59,
    frames: rate.per_second - 1,
  })
}

// Inside one second, each step moves just the frames field.
pub proof fn steps_within_a_second(rate: Rate, label: Label, frames: Field) {
  spec other = Label { ..label, frames }

  require label.exists(rate) and other.exists(rate)

  claim label_of(rate, count_of(rate, label) + frames - label.frames) == other

  every_label_converts_back(rate, other)
}

// Counts are in the order of their labels. Since every count of the day has a label and every label
// has a count, that leaves just one way to number the frames, whatever formula is used above.
pub proof fn counts_follow_labels(rate: Rate, a: Label, b: Label) {
  require a.exists(rate) and b.exists(rate)
  claim (count_of(rate, a) < count_of(rate, b)) == (as_digits(a) < as_digits(b))
}

spec fn as_digits(label: Label) -> Int {
  ((label.hours * 100 + label.minutes) * 100 + label.seconds) * 100 + label.frames
}
