// The answer that each slip leads to.
part of slip

// The answer that this miscount leads to, or none if that would lie outside the day.
pub fn Miscount.answer(self, question: Question) -> Figure? {
  count = match @slip {
    :other_ending => question.right_count() + other_ending_error(question)
    :wrong_way => 2 * question.origin() - question.target()
    :non_drop_length if question.ask == :length =>
      return :timecode(label_at_place(question.rate, question.distance()))
    :non_drop_length => @last_frame(question)
    :forgot_carry(carry) if @slip.is_off_film() =>
      return :timecode(try carry.label_for(question.rate, question.right_count(), @seam))
    _ if question.ask == :length => question.distance() + @extra_by(question, question.late)
    else => return :timecode(try @label_for(question, @last_frame(question)))
  }

  if @slip is :counted_by(habit) {
    return :timecode(try habit.label_numbered(question.rate, count))
  }

  if not question.rate.has_frame(count) { return none }
  if question.ask == :length
      and question.unit == :timecode
      and @length_in_columns(question.rate, question.distance()) is some(written) {
    return :timecode(written)
  }

  figure_of(question.rate, question.answer_unit(), count)
}

// How many frames the person takes the question's length or move to be.
pub fn Miscount.distance_read(self, question: Question) -> Int {
  place = place_of(question.rate, question.distance())
  match @slip {
    _ if question.ask == :length => question.distance()
    :counted_by(habit) => habit.number_of(question.rate, place)
    :non_drop_length => place
    else => question.distance()
  }
}

// Where the person stops counting. Someone who misreads the length doesn't stop at the answer.
pub fn Miscount.last_frame(self, question: Question) -> Int {
  beyond = @distance_read(question) - question.distance()
  question.target() + if question.ask.looks_back { -beyond } else { beyond }
}

// How the person writes this length after a slip in a column, or none if their slip is another
// kind. What goes wrong in a column doesn't change how many labels they allow for as skipped.
pub fn Miscount.length_in_columns(self, rate: Rate, length: Int) -> Label? {
  require rate.has_frame(length)

  if @slip is not :forgot_carry(_) | :wrong_base(_, _) or @slip.is_off_film() { return none }
  @overfull_length(rate, length)
    else label_at_place(rate, place_of(rate, length) + @extra_labels(rate))
}

// It's none unless they borrow so much that a column is left too high, as in 00:00:03:87.
fn Miscount.overfull_length(self, rate: Rate, length: Int) -> Label? {
  require rate.has_frame(length)

  :wrong_base(column, base) = @slip else return none
  right = label_of(rate, length)
  surplus = base - column.base(rate)
  written = match column {
    :frames => Label { ..right, frames: try Field.of(right.frames + surplus) }
    :seconds => Label { ..right, seconds: try Field.of(right.seconds + surplus) }
    :minutes => Label { ..right, minutes: try Field.of(right.minutes + surplus) }
  }

  if written.flaw(rate) is some(:frames_too_high | :clock_too_high) { written } else { none }
}

fn other_ending_error(question: Question) -> Int {
  // Taking an included end frame as excluded cuts a frame off the clip, and the reverse adds one.
  edge_moves = if question.ending == :included { -1 } else { 1 }
  if question.ask == :end { -edge_moves } else { edge_moves }
}
