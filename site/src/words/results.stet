// The words for the end of a round.
import fields
import ../rules/coach { Coach }
import ../rules/drill { Turn }
import ../rules/question { Ask }

pub data Row { number: Int, question: Text, rate: Text, given: Text, right: Text, result: Text }
pub Row is fields.Fields

pub fn rows(turns: [Turn]) -> List<Row> { List.filled_by(turns.size, at => row(at + 1, turns[at])) }

fn row(number: Int, turn: Turn) -> Row {
  rate = turn.question.rate
  Row {
    number,
    question: ask_name(turn.question.ask),
    rate: rate.title,
    given: turn.answer()?.write(rate) else "Shown",
    right: turn.question.right_answer().write(rate),
    result: result_of(turn),
  }
}

fn result_of(turn: Turn) -> Str {
  if turn.is_right() { return "Right" }
  if turn.stray()?.boundary is some(blamed) { return blamed.title }
  if turn.answer() is none { "Not answered" } else { "Miscounted" }
}

table ask_name(ask: Ask) -> Str {
  :next_frame   => "Next frame"
  :last_frame   => "Last frame"
  :length       => "Length"
  :end          => "End"
  :start        => "Start"
  :move_later   => "Move later"
  :move_earlier => "Move earlier"
}

pub fn outlook(coach: Coach) -> Text {
  if coach.troubles.first() is some(trouble) {
    return "The next round works on {trouble.title.lower_ascii()}, with easier questions mixed in."
  }

  if coach.is_wholly_solid() {
    "Every boundary is solid. The next round mixes them all, in programme sums."
  } else {
    "You have no trouble spots. The next round goes on with the boundaries that aren’t solid yet."
  }
}
