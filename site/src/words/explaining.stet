// Says what went wrong with an answer, what the rule is, and how the sum works in whole frames.
import ../rules/boundary { Boundary }
import ../rules/column { Column }
import ../rules/diagnosis { Stray }
import ../rules/habit { Habit }
import ../rules/notation { Figure, write_frames, write_label }
import ../rules/question { Question }
import ../rules/rate { Rate }
import ../rules/slip { Miscount, Slip }
import ../rules/timecode { label_of, labels_skipped_at }
import ./asking { span_name }

fn label_at(rate: Rate, count: Int) -> Text { write_label(rate, label_of(rate, count)) }

// Two slips can give the same answer, so this says what leads to it, and not what the person did.
pub fn cause(question: Question, answer: Figure, stray: Stray) -> Text {
  if stray.miscount() is some(miscount) {
    return "You get that by {making(question, miscount.slip)}.{misreading(question, miscount)}"
  }

  given = question.count_in(answer) else return "There’s no such timecode at {question.rate.title}."
  error = given - question.right_count()
  (under, over) = if question.ask == :length { ("short", "long") } else { ("early", "late") }
  amount = "{error.abs().with_noun("frame", "frames")} too {if error < 0 { under } else { over }}"
  "That’s {amount}, and none of the usual slips gives it."
}

// This is why the person's count on the filmstrip doesn't stop at the answer.
fn misreading(question: Question, miscount: Miscount) -> Text {
  (taken, right) = (miscount.distance_read(question), question.distance())
  if taken == right { return "" }
  " That makes the {span_name(question)} {taken.with_commas()} frames, when it’s {right.with_commas()}."
}

fn making(question: Question, slip: Slip) -> Text {
  match slip {
    :other_ending if question.ending == :included => "taking the end frame as excluded"
    :other_ending => "taking the end frame as included"
    :counted_origin => "counting the frame that you start from as a step"
    :skipped(0) if question.is_programme() => "counting the labels that are skipped at one minute"
    :skipped(0) => "counting labels that are skipped"
    :skipped(labels) => "skipping {labels} labels at the new minute"
    :kept_skipping(habit) if habit.spares_tenths =>
      "skipping 2 labels at each new minute but the tenths, as drop-frame does"
    :kept_skipping(_) => "skipping 2 labels at every new minute"
    :counted_by(habit) =>
      "{keeping(question.rate, habit)}, in both the film and the {span_name(question)}"
    :non_drop_length if question.ask == :length =>
      "counting the film rightly, but writing the length as non-drop"
    :non_drop_length =>
      "counting the film rightly, but reading the {span_name(question)} as non-drop"
    :forgot_carry(carry) if carry.is_borrow =>
      "borrowing without taking one off the {column_before(carry.column)}"
    :forgot_carry(carry) => "forgetting to carry one to the {column_before(carry.column)}"
    :wrong_base(column, 100) => "treating the {column.name} as an ordinary number, which runs to 99"
    :wrong_base(_, base) =>
      "letting a second’s frames run to {write_frames(question.rate, base - 1)}"
    :wrong_way => "counting in the wrong direction"
  }
}

fn keeping(rate: Rate, habit: Habit) -> Text {
  if not rate.is_drop_frame() { return "skipping labels as drop-frame does" }
  if habit == :never_skips { return "never skipping a label" }
  if not habit.spares_tenths { return "skipping labels at tenth minutes too" }
  "skipping {habit.skips} labels at a time instead of {rate.skipped}"
}

table column_before(column: Column) -> Str {
  :frames  => "seconds"
  :seconds => "minutes"
  :minutes => "hours"
}

// The rule that holds at the seam.
pub fn rule(question: Question, boundary: Boundary, seam: Int) -> Text {
  rate = question.rate
  general = match boundary {
    :end_frame => return ending_rule(question)
    :frame_carry => frames_rule(rate)
    :skipped_labels => skip_rule(rate)
    :tenth_minute => "Minutes 00, 10, 20, 30, 40 and 50 keep all their labels, even in drop-frame."
    :rollover if rate.is_drop_frame() => "Seconds and minutes run from 00 to 59."
    :rollover => "Seconds and minutes run from 00 to 59, and this rate never skips a label."
  }

  // A carry that's just off the film can be at midnight.
  (before, after) = ((seam - 1).floor_mod(rate.per_day()), seam % rate.per_day())

  // A carry alone would lead to a label that's skipped.
  also_skips = boundary != :skipped_labels and not labels_skipped_at(rate, after).is_empty()
  rules = if also_skips { "{general} {skip_rule(rate)}" } else { general }
  "{rules} So {label_at(rate, before)} is followed by {label_at(rate, after)}."
}

pub fn frames_rule(rate: Rate) -> Text {
  "At {rate.title}, a second’s frames run from {write_frames(rate, 0)} to {write_frames(rate, rate.per_second - 1)}."
}

pub fn skip_rule(rate: Rate) -> Text {
  if not rate.is_drop_frame() { return "No label is ever skipped." }
  labels = if rate.skipped == 2 {
    ";00 and ;01"
  } else {
    ";00 to {write_frames(rate, rate.skipped - 1)}"
  }

  "Drop-frame skips the labels {labels} at the start of each minute, except every tenth."
}

fn ending_rule(question: Question) -> Text {
  if question.ask.is_move {
    return "A move counts steps, so {label_at(question.rate, question.origin())} is step 0."
  }

  end = if question.ask == :next_frame { question.early } else { question.late }
  label = label_at(question.rate, end)
  if question.ending == :included {
    "The end frame is included, so {label} is the clip’s last frame."
  } else {
    "The end frame is excluded, so the clip stops just before {label}, at {label_at(question.rate, end - 1)}."
  }
}

// The sum as it's marked: each figure as a count, the arithmetic, and the way back to timecode.
pub fn in_whole_frames(question: Question) -> List<Text> {
  rate = question.rate
  as_count = "{label_at(rate, question.origin())} is frame {question.origin().with_commas()}"
  var lines: List<Text> = [as_count]
  if question.ask == :length {
    lines.push("{label_at(rate, question.late)} is frame {question.late.with_commas()}")
  } else if question.unit == :timecode {
    lines.push(
      "{label_at(rate, question.distance())} is {question.distance().with_noun("frame", "frames")}"
    )
  }

  lines.push("{sum(question)} = {question.right_count().with_commas()}")
  if question.answer_unit() == :timecode {
    lines.push("which is {question.right_answer().write(rate)}")
  }

  lines
}

fn sum(question: Question) -> Text {
  (early, late) = (question.early.with_commas(), question.late.with_commas())
  distance = question.distance().with_commas()
  is_included = question.ending == :included
  match question.ask {
    :length => "{late} − {early}{if is_included { " + 1" } else { "" }}"
    :end if is_included => "{early} + {distance} − 1"
    :start if is_included => "{late} − {distance} + 1"
    :next_frame | :end | :move_later => "{early} + {distance}"
    :last_frame | :start | :move_earlier => "{late} − {distance}"
  }
}
