// A carry or a borrow that never reaches the column before it, so that the answer is out by a
// second, a minute or an hour.
import ./column { Column }
import ./longhand { Longhand, columns_add_up, longhand_of }
import ./question { Question, end_frames }
import ./rate { Rate }
import ./timecode { Label, label_at_place, label_of, place_follows_label, place_of }

pub data ForgottenCarry { column: Column, is_borrow: Bool, lapse: Lapse }

// How the carry was forgotten. That decides whether skipped labels are missed too, and whether the
// filmstrip can show it.
pub type Lapse =
  // In any question whose answer needs the carry, the person goes round the same second, minute or
  // hour again. Going forward, they never see it end, so they miss any skip that comes next.
  | in_counting
  // In a programme sum, they follow the longhand, whose correction allows for every skipped label.
  | in_longhand
  // In any sum of two timecodes, the columns can have a carry that the film doesn't make. Either
  // the end frame's 1 is all that makes it, or a programme sum's correction goes back across its
  // minute.
  | off_film

// What the person writes for a count that lies beyond `seam`, where the carry falls. It's none if
// that's less than nothing.
pub fn ForgottenCarry.label_for(self, rate: Rate, count: Int, seam: Int) -> Label? {
  require rate.has_frame(count)

  cycle = @column.cycle(rate)
  missed = if @lapse == :in_counting and not @is_borrow { label_of(rate, seam).frames } else { 0 }
  place = place_of(rate, count) + (if @is_borrow { cycle } else { -cycle }) - missed
  if place < 0 { none } else { label_at_place(rate, place) }
}

// How far into the column's cycle a label is.
spec fn rest_of(column: Column, rate: Rate, label: Label) -> Int {
  match column {
    :frames => label.frames
    :seconds => label.seconds * rate.per_second + label.frames
    :minutes => (60 * label.minutes + label.seconds) * rate.per_second + label.frames
  }
}

proof fn the_rest_follows_the_label(column: Column, rate: Rate, frame: Int) {
  spec rest = rest_of(column, rate, label_of(rate, frame))

  require rate.has_frame(frame)

  claim place_of(rate, frame) % column.cycle(rate) == rest

  place_follows_label(rate, frame)
}

// A column carries just if it and those to its right come to a whole cycle.
proof fn a_carry_follows_the_rests(column: Column, rate: Rate, sum: Longhand) {
  spec total =
    rest_of(column, rate, sum.top) + sum.sign * rest_of(column, rate, sum.bottom) + sum.end_frame
  spec carry = if total < 0 { -1 } else if total >= column.cycle(rate) { 1 } else { 0 }

  require columns_add_up(sum, rate) and sum.sign.abs() == 1

  claim sum.carry_from(column) == carry
}

// A carry in the longhand falls on the film, or else near where the counting stops. Only the end
// frame's 1 and the correction can part the two, so they're all that `reach` has to allow for.
pub proof fn a_carry_is_crossed_or_near(question: Question, column: Column, carry: Int) {
  spec (rate, cycle) = (question.rate, column.cycle(question.rate))
  spec rest = place_of(rate, question.target()) % cycle
  spec reach = 1 + largest_correction(rate)
  spec is_onward = carry == longhand_of(question).sign

  require question.has_columns()
    and carry == longhand_of(question).carry_from(column)
    and carry != 0

  claim if not is_onward or (question.ask != :length and column.extra_wraps_in(question) < 1) {
    rest <= reach or cycle - rest <= reach
  }

  claim if is_onward
      and question.is_programme()
      and (column == :frames or question.ask == :length or column.extra_wraps_in(question) >= 1) {
    place_of(rate, question.early) / cycle < place_of(rate, question.late) / cycle
  }

  (early, late) = (place_of(rate, question.early), place_of(rate, question.late))
  length = place_of(rate, question.distance())
  ends = end_frames(question.ask, question.ending)
  sum = longhand_of(question)
  the_rest_follows_the_label(column, rate, question.early)
  the_rest_follows_the_label(column, rate, question.late)
  the_rest_follows_the_label(column, rate, question.distance())
  a_carry_follows_the_rests(column, rate, sum)
  the_correction_is_small(question)
  prove (late - early + ends - length).abs() <= largest_correction(rate) and early < late
  prove sum.sign == if question.ask == :length or question.ask.looks_back { -1 } else { 1 }
  total = if question.ask == :length {
    late % cycle - early % cycle + ends
  } else if question.ask.looks_back {
    late % cycle - length % cycle + ends
  } else {
    early % cycle + length % cycle - ends
  }

  prove carry == if total < 0 { -1 } else if total >= cycle { 1 } else { 0 }
  the_rests_add_up(cycle, early, late, length)
}

proof fn the_rests_add_up(cycle: Int, early: Int, late: Int, length: Int) {
  spec wraps = late / cycle - early / cycle - length / cycle
  spec gap = (late - early - length) - (late % cycle - early % cycle - length % cycle)

  require cycle >= 24 and 0 <= early < late and length >= 0

  claim if wraps < 1 { gap <= 0 } else { early / cycle < late / cycle }
  claim if wraps < 0 { gap <= -cycle }
  claim if wraps == 0 { gap == 0 }
  claim if wraps > 0 { gap >= cycle }
  claim if wraps == 1 { gap == cycle }
  claim if wraps > 1 { gap >= 2 * cycle }
  claim if late % cycle < early % cycle { early / cycle < late / cycle }

  // What's left once the rests are taken away is a whole number of cycles.
  prove gap == cycle * wraps
}

// A film skips nearly as many labels as its length does. They can differ by a new minute and by a
// tenth minute, according to where the film starts, which is 8 labels at 59.94.
spec fn largest_correction(rate: Rate) -> Int { 2 * rate.skipped }

proof fn the_correction_is_small(question: Question) {
  spec (rate, length) = (question.rate, question.distance())
  spec film = place_of(rate, question.late)
    - place_of(rate, question.early)
    - (question.late - question.early)

  claim film >= 0
  claim (film - (place_of(rate, length) - length)).abs() <= largest_correction(rate)

  place_follows_label(rate, question.early)
  place_follows_label(rate, question.late)
  place_follows_label(rate, length)
  minutes = place_of(rate, question.late) / rate.per_minute()
    - place_of(rate, question.early) / rate.per_minute()
    - place_of(rate, length) / rate.per_minute()
  prove -1 <= minutes <= 2 by { cases rate }
}
