// The words of a question, and of what to do when an answer can't be read.
import ../rules/coach { Plan }
import ../rules/notation { Figure, read_count, read_label, read_timecode_length }
import ../rules/question { Ending, Question }
import ../rules/slot { slot_of }

pub fn prompt(question: Question) -> Str {
  match question.ask {
    :next_frame => "What’s the label of the next frame after this clip?"
    :last_frame => "What’s the label of this clip’s last frame?"
    :length if question.unit == :frames => "How many frames long is this clip?"
    :length => "How long is this clip, as timecode?"
    :end => "Where does this clip end?"
    :start => "Where does this clip start?"
    :move_later => "This clip is moved later. Where does it end now?"
    :move_earlier => "This clip is moved earlier. Where does it end now?"
  }
}

pub table ending_meaning(ending: Ending) -> Str {
  :included => "The end label is the clip’s last frame."
  :excluded => "The end label is the first frame after the clip."
}

// Only a programme is long enough for its length to skip labels.
pub fn length_note(question: Question) -> Text? {
  if not question.is_programme() or not question.rate.is_drop_frame() { return none }
  example = question.rate.per_ten_minutes().with_commas()
  "A drop-frame {span_name(question)} is written as the label that its count of frames has, from 00:00:00;00. So {example} frames is 00:10:00;00."
}

pub fn span_name(question: Question) -> Str {
  if question.ask.is_move { "move" } else { "length" }
}

// `frame` is the one that a position names, whose picture goes beside it. A `note` goes below.
pub data Fact { key name: Text, value: Text, frame: Int?, note: Text? }

pub fn facts(question: Question) -> List<Fact> {
  givens = question.givens()
  end_name = if question.ask.is_move { "End before the move" } else { "End" }
  shift_name = if question.ask.looks_back { "Moved earlier by" } else { "Moved later by" }
  [
    fact(question, "Start", givens.start, is_position: true),
    fact(question, end_name, givens.end, is_position: true),
    fact(question, "Length", givens.length, note: slot_note(question)),
    fact(question, shift_name, givens.shift),
  ].filter_map(found => found)
}

fn fact(
  question: Question,
  name: Str,
  given: Figure?,
  is_position: Bool = false,
  note: Text? = none,
) -> Fact? {
  figure = try given
  frame = if is_position { question.count_in(figure) } else { none }
  Fact { name, value: figure.write(question.rate), frame, note }
}

fn slot_note(question: Question) -> Text? {
  minutes = try slot_of(question)
  "{if minutes == 11 { "An" } else { "A" }} {minutes}-minute slot"
}

// A check doesn't name its boundary, since that would give the answer away.
pub fn reason_for(plan: Plan) -> Text? {
  match plan {
    :check(_) => none
    :practice(boundary) => "Practice: {boundary.title.lower_ascii()}"
    :easier => "An easier one"
  }
}

// How an answer has to be typed. `advice` is for someone who has typed something else.
pub table Format | field: Str                 | placeholder: Str | advice: Str {
  label          | "Your answer, as a label"  | "hh:mm:ss:ff"    | "Type all four fields, such as 01:02:03:04, or just their eight digits."
  length         | "Your answer, as timecode" | "hh:mm:ss:ff"    | "Type the length as timecode, such as 00:00:03:12, or 3:12 for short."
  count          | "Your answer, in frames"   | "0"              | "Type a whole number of frames, such as 12."
}

pub fn format_for(question: Question) -> Format {
  if question.ask != :length { return :label }
  if question.unit == :timecode { :length } else { :count }
}

pub fn Format.read(self, text: Str) -> Figure? {
  match self {
    :label => :timecode(try read_label(text))
    :length => :timecode(try read_timecode_length(text))
    :count => :frames(try read_count(text))
  }
}
