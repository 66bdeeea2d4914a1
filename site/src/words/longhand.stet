// The words for a programme sum's longhand.
import ../rules/longhand { Longhand, Skips, Step }
import ../rules/notation { write_frames, write_label }
import ../rules/question { Ask, Question }
import ../rules/rate { Rate }
import ../rules/timecode { Label }
import ./asking { span_name }

pub type Role = carries | figure | total

// One line of the sum. `cells` has its hours, minutes, seconds and frames.
pub data Row { key name: Text, role: Role, sign: Text = "", cells: List<Text> }

pub fn rows(question: Question, sum: Longhand) -> List<Row> {
  var lines = List<Row>()
  carries = [sum.minutes.carry, sum.seconds.carry, sum.frames.carry, 0].list()
  if carries.any(carry => carry != 0) {
    cells = carries.map(carry => if carry == 0 { "" } else { "{sign_of(carry)}1" })
    lines.push(Row { name: carries_name(carries.has(1), carries.has(-1)), role: :carries, cells })
  }

  (top, bottom) = term_names(question.ask)
  lines.push(Row { name: top, role: :figure, cells: cells_of(sum.top) })
  lines.push(Row {
    name: bottom,
    role: :figure,
    sign: sign_of(sum.sign),
    cells: cells_of(sum.bottom),
  })

  if sum.end_frame != 0 {
    sign = sign_of(sum.end_frame)
    lines.push(Row { name: "End frame", role: :figure, sign, cells: ["", "", "", "1"] })
  }

  lines.push(Row { name: "Columns", role: :total, sign: "=", cells: total_cells(sum) })
  lines
}

// The end frame's 1 can carry in a subtraction, or borrow in an addition.
table carries_name(carries: Bool, borrows: Bool) -> Str {
  true | true  => "Carry, borrow"
  true | false => "Carry"
  _    | _     => "Borrow"
}

table term_names(ask: Ask) -> (Str, Str) {
  :length => ("End", "Start")
  :end    => ("Start", "Length")
  :start  => ("End", "Length")
  else    => ("End", "Move")
}

fn sign_of(number: Int) -> Str {
  if number < 0 { "−" } else { "+" }
}

fn cells_of(label: Label) -> List<Text> {
  [label.hours, label.minutes, label.seconds, label.frames].map(field => field.zero_pad(2))
}

fn total_cells(sum: Longhand) -> List<Text> {
  [sum.hours, sum.minutes.written, sum.seconds.written, sum.frames.written].map(
    field => field.zero_pad(2)
  )
}

// A line for each column that carries or borrows, from the right.
pub fn carrying(rate: Rate, sum: Longhand) -> List<Text> {
  (top, bottom) = (sum.top, sum.bottom)
  [
    (
      "Frames",
      top.frames,
      bottom.frames,
      sum.end_frame,
      sum.frames,
      "a second of {rate.per_second} frames",
    ),
    ("Seconds", top.seconds, bottom.seconds, sum.frames.carry, sum.seconds, "a minute"),
    ("Minutes", top.minutes, bottom.minutes, sum.seconds.carry, sum.minutes, "an hour"),
  ].filter_map(((name, above, below, one, step, whole)) => {
    if step.carry == 0 { return none }
    terms = "{above} {sign_of(sum.sign)} {below}{if one == 0 { "" } else { " {sign_of(one)} 1" }}"
    "{name}: {terms} = {outcome(step, whole)}"
  })
}

fn outcome(step: Step, whole: Str) -> Text {
  if step.carry > 0 {
    return "{step.total}. Carry {whole}, and write {step.written}."
  }

  "−{-step.total}. Borrow {whole}, and write {step.written}."
}

// How the columns are corrected for skipped labels.
pub fn correcting(question: Question, sum: Longhand) -> List<Text> {
  rate = question.rate
  if not rate.is_drop_frame() {
    return ["No label is skipped at {rate.title}, so nothing needs correcting."]
  }

  span = span_name(question)
  [
    "The film crosses {sum.film.minutes} new minutes, {skipping(rate, sum.film)}",
    "The {span} has {sum.length.minutes} minutes, {skipping(rate, sum.length)}",
  ] + difference(question, sum)
}

fn skipping(rate: Rate, skips: Skips) -> Text {
  tenths = match skips.tenths {
    0 => "none of them a tenth"
    1 => "1 of them a tenth"
    else => "{skips.tenths} of them tenths"
  }

  "{tenths}, so it skips {skips.minutes - skips.tenths} × {rate.skipped} = {skips.labels} labels."
}

fn difference(question: Question, sum: Longhand) -> List<Text> {
  if sum.correction == 0 {
    return ["The difference is 0, so there’s nothing to add or take off."]
  }

  (film, span) = ("the film’s {sum.film.labels}", "the {span_name(question)}’s {sum.length.labels}")
  reason = if sum.sign > 0 {
    "After adding in columns, add {film} and take off {span}."
  } else {
    "After subtracting in columns, take off {film} and add {span}."
  }

  (rate, amount) = (question.rate, sum.correction.abs())
  columns = "{total_cells(sum)[..3].join(":")}{write_frames(rate, sum.frames.written)}"
  var lines: List<Text> = [
    "{reason} The difference is {amount}, so {if sum.correction > 0 { "add" } else { "take off" }} {amount}.",
    "{columns} {sign_of(sum.correction)} {amount} = {write_label(rate, sum.answer)}",
  ]

  if sum.is_corrected_across_a_minute() {
    lines.push(
      "That ends in another minute than the columns do. The minutes above are counted to that one."
    )
  }

  lines
}
