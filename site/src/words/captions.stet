// The short notes on the filmstrip.
import ../rules/drill { Turn }
import ../rules/notation { write_label }
import ../rules/question { Question }
import ../rules/strip { Reading, Strip }
import ../rules/timecode { Label, label_of }

// The seam is only called the place where someone strayed if a slip there gives their answer.
pub fn seam(turn: Turn) -> Str? {
  stray = turn.stray() else return turn.plan.topic().map(_ => "The boundary")
  if stray.is_made_at_seam() { return "You strayed here" }
  stray.boundary.map(_ => "The boundary")
}

pub fn jump(strip: Strip, frame: Int) -> Text {
  "To the {(strip.flag(frame) else panic("that frame has no flag")).name}"
}

pub fn tally(question: Question, count: Int) -> Text {
  amount = if question.unit == :frames {
    "{count}"
  } else {
    in_columns(question, label_of(question.rate, count))
  }

  if not question.ask.is_move or count == 0 { return amount }
  "{if question.ask.looks_back { "−" } else { "+" }}{amount}"
}

// A length as timecode is written like "3s 12f" here, so that it can't be taken for a label.
fn in_columns(question: Question, length: Label) -> Text {
  rest = "{length.seconds}s {length.frames}f"
  if question.is_programme() and length.hours > 0 {
    return "{length.hours}h {length.minutes}m {rest}"
  }

  minutes = length.minute_of_day()
  if minutes > 0 { "{minutes}m {rest}" } else { rest }
}

pub fn reading(question: Question, reading: Reading) -> Text {
  match reading {
    :label(label) => write_label(question.rate, label)
    :tally(count) => tally(question, count)
    :in_columns(length) | :own_way(_, length) => in_columns(question, length)
    :not_counted => "left it out"
    :their_answer => "chose this"
  }
}
