// A sum's longhand is how it's done with a pencil: in columns, as if nothing were skipped, and then
// corrected. Any sum of two timecodes has one, though the page only shows a programme sum's.
import ./column { Column }
import ./notation { Figure }
import ./question { Question, end_frames }
import ./rate { Rate }
import ./timecode {
  Label, label_at_place, label_of, place_follows_label, place_of, place_of_fields,
}

// What one column comes to, what's written under it, and what goes to the next. A borrow is a
// `carry` of -1.
pub data Step { total: Int, written: Int, carry: Int }

// The new minutes in a stretch, how many of them are tenths, and so the labels that it skips.
pub data Skips { minutes: Int, tenths: Int, labels: Int }

// `sign` is 1 to add `bottom` to `top`, or -1 to subtract it, and `end_frame` goes into the frames
// column too. `hours` can be just outside the day, until it's corrected.
pub data Longhand {
  top: Label,
  sign: Int,
  bottom: Label,
  end_frame: Int,
  frames: Step,
  seconds: Step,
  minutes: Step,
  hours: Int,
  film: Skips,
  length: Skips,
  correction: Int,
  answer: Label,
}

pub fn longhand_of(question: Question) -> Longhand {
  proved require question.has_columns()
  claim never panics
  claim question.is_right(:timecode(result.answer))
  claim has_the_given_figures(result, question) and columns_add_up(result, question.rate)
  claim are_true(result.film, question.rate, question.early, question.late)
  claim are_true(result.length, question.rate, 0, question.distance())
  claim result.correction == result.sign * (result.film.labels - result.length.labels)
  claim place_in(result, question.rate) + result.correction
    == place_of(question.rate, question.right_count())

  rate = question.rate
  proof {
    place_follows_label(rate, question.early)
    place_follows_label(rate, question.late)
    place_follows_label(rate, question.distance())
  }

  (early, late) = (label_of(rate, question.early), label_of(rate, question.late))
  distance = label_of(rate, question.distance())
  (top, sign) = if question.subtracts() { (late, -1) } else { (early, 1) }
  bottom = if question.ask == :length { early } else { distance }
  end_frame = -sign * end_frames(question.ask, question.ending)
  frames = step(top.frames + sign * bottom.frames + end_frame, rate.per_second)
  seconds = step(top.seconds + sign * bottom.seconds + frames.carry, 60)
  minutes = step(top.minutes + sign * bottom.minutes + seconds.carry, 60)
  hours = top.hours + sign * bottom.hours + minutes.carry

  prove early.minute_of_day() <= late.minute_of_day() by {
    timecode.counts_follow_labels(rate, late, early)
  }

  film = skips_between(rate, early.minute_of_day(), late.minute_of_day())
  length = skips_between(rate, 0, distance.minute_of_day())
  correction = sign * (film.labels - length.labels)
  place = place_of_fields(rate, hours, minutes.written, seconds.written, frames.written)
  prove are_true(film, rate, question.early, question.late)
  prove place == place_written(rate, top) + sign * place_written(rate, bottom) + end_frame
  prove place_written(rate, early) == place_of(rate, question.early)
  prove place_written(rate, late) == place_of(rate, question.late)
  prove place_written(rate, distance) == question.distance() + length.labels
  prove place_written(rate, distance) == place_of(rate, question.distance())
  prove place + correction == place_of(rate, question.right_count())
  answer = label_at_place(rate, place + correction)
  prove answer == label_of(rate, question.right_count())
  Longhand {
    top,
    sign,
    bottom,
    end_frame,
    frames,
    seconds,
    minutes,
    hours,
    film,
    length,
    correction,
    answer,
  }
}

fn step(total: Int, base: Int) -> Step {
  require 0 < base <= 60 and -base <= total < 2 * base
  claim comes_to(result, total, base)

  carry = if total < 0 { -1 } else if total >= base { 1 } else { 0 }
  Step { total, written: total - carry * base, carry }
}

fn skips_between(rate: Rate, from: Int, to: Int) -> Skips {
  require 0 <= from <= to < 24 * 60

  (minutes, tenths) = (to - from, to / 10 - from / 10)
  Skips { minutes, tenths, labels: (minutes - tenths) * rate.skipped }
}

// What's carried out of this column, before the correction. A borrow is -1.
pub fn Longhand.carry_from(self, column: Column) -> Int {
  match column {
    :frames => @frames.carry
    :seconds => @seconds.carry
    :minutes => @minutes.carry
  }
}

// The minutes are counted as far as the answer, which the columns alone can miss by one.
pub fn Longhand.is_corrected_across_a_minute(self) -> Bool { @minutes.written != @answer.minutes }

// The columns hold the two figures that the question shows, and the end frame's 1 if it counts.
spec fn has_the_given_figures(sum: Longhand, question: Question) -> Bool {
  shown = question.givens()
  one = if question.ending == :included { 1 } else { 0 }
  terms =
    (some(Figure.timecode(sum.top)), sum.sign, some(Figure.timecode(sum.bottom)), sum.end_frame)
  match question.ask {
    :length => terms == (shown.end, -1, shown.start, one)
    :end => terms == (shown.start, 1, shown.length, -one)
    :start => terms == (shown.end, -1, shown.length, one)
    :move_later => terms == (shown.end, 1, shown.shift, 0)
    :move_earlier => terms == (shown.end, -1, shown.shift, 0)
    :next_frame | :last_frame => false
  }
}

pub spec fn columns_add_up(sum: Longhand, rate: Rate) -> Bool {
  (top, bottom, sign) = (sum.top, sum.bottom, sum.sign)
  comes_to(sum.frames, top.frames + sign * bottom.frames + sum.end_frame, rate.per_second)
    and comes_to(sum.seconds, top.seconds + sign * bottom.seconds + sum.frames.carry, 60)
    and comes_to(sum.minutes, top.minutes + sign * bottom.minutes + sum.seconds.carry, 60)
    and sum.hours == top.hours + sign * bottom.hours + sum.minutes.carry
}

spec fn comes_to(column: Step, total: Int, base: Int) -> Bool {
  column.total == total
    and column.written + column.carry * base == total
    and 0 <= column.written < base
    and -1 <= column.carry <= 1
}

spec fn place_written(rate: Rate, label: Label) -> Int {
  (3600 * label.hours + 60 * label.minutes + label.seconds) * rate.per_second + label.frames
}

spec fn place_in(sum: Longhand, rate: Rate) -> Int {
  (3600 * sum.hours + 60 * sum.minutes.written + sum.seconds.written) * rate.per_second
    + sum.frames.written
}

// The labels that are skipped between two frames are those that the labels advance by, beyond the
// frames themselves.
spec fn are_true(skips: Skips, rate: Rate, from: Int, to: Int) -> Bool {
  (first, last) = (place_of(rate, from), place_of(rate, to))
  minute = 60 * rate.per_second
  skips.minutes == last / minute - first / minute
    and skips.tenths == last / (10 * minute) - first / (10 * minute)
    and skips.labels == (skips.minutes - skips.tenths) * rate.skipped
    and skips.labels == (last - first) - (to - from)
}
