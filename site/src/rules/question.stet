// A question about one clip, and how its answer is marked.
import ./notation { Figure, Unit }
import ./rate { Rate }
import ./timecode { count_of, label_of }

// Whether the frame that's labeled as a clip's end is part of the clip.
pub type Ending = included | excluded

// `looks_back` is true if the answer comes before the frame that's given. A move's answer is the
// same under either ending, though its question still says which one applies.
pub table Ask  | looks_back: Bool | is_move: Bool {
  next_frame   | false            | false
  last_frame   | true             | false
  length       | false            | false
  end          | false            | false
  start        | true             | false
  move_later   | false            | true
  move_earlier | true             | true
}

// Every question is about the stretch between two frames, which are kept as counts. So it has no
// way to hold a skipped label, or to run past midnight.
pub data Question { rate: Rate, ask: Ask, ending: Ending, unit: Unit, early: Int, late: Int }
  where is_sound(rate, ask, ending, unit, early, late)

// The longest stretch outside a programme sum, in seconds. Drop-frame's is under a minute, so that
// its length reads the same whether or not labels are skipped in it.
pub fn longest_stretch(rate: Rate) -> Int {
  if rate.is_drop_frame() { 59 } else { 3599 }
}

fn is_sound(rate: Rate, ask: Ask, ending: Ending, unit: Unit, early: Int, late: Int) -> Bool {
  if not (0 <= early < late < rate.per_day()) { return false }
  match ask {
    :next_frame => ending == :included and late - early == 1
    :last_frame => ending == :excluded and late - early == 1
    else => late - early < longest_stretch(rate) * rate.per_second
      or is_programme_length(rate, unit, late - early + end_frames(ask, ending))
  }
}

// A programme's length is written as timecode, and reads at least 6 minutes and under 3 hours.
fn is_programme_length(rate: Rate, unit: Unit, frames: Int) -> Bool {
  unit == :timecode and rate.start_of_minute(6) <= frames < 3 * rate.per_hour()
}

pub fn Question.is_programme(self) -> Bool { is_programme_length(@rate, @unit, @distance()) }

// Whether it's a sum of two timecodes, which can be done in columns.
pub fn Question.has_columns(self) -> Bool {
  @unit == :timecode and @ask is not :next_frame | :last_frame
}

// A length is its end less its start, so it's a subtraction even though it's counted forward.
pub fn Question.subtracts(self) -> Bool { @ask == :length or @ask.looks_back }

// The two things that every question states beside its figures.
pub data Setting { rate: Rate, ending: Ending }

pub fn Question.setting(self) -> Setting { Setting { rate: @rate, ending: @ending } }

// The length of the clip, or else how far the question moves.
pub fn Question.distance(self) -> Int { @late - @early + end_frames(@ask, @ending) }

// It's 1 if the end frame counts toward the distance.
pub fn end_frames(ask: Ask, ending: Ending) -> Int {
  if ask is :length | :end | :start and ending == :included { 1 } else { 0 }
}

// The frame that the counting starts from, and the one that it arrives at.
pub fn Question.origin(self) -> Int {
  if @ask.looks_back { @late } else { @early }
}

pub fn Question.target(self) -> Int {
  if @ask.looks_back { @early } else { @late }
}

// The answer in whole frames, which is a length or else a frame's count.
pub fn Question.right_count(self) -> Int {
  if @ask == :length { @distance() } else { @target() }
}

pub fn Question.answer_unit(self) -> Unit {
  if @ask == :length { @unit } else { :timecode }
}

pub fn Question.right_answer(self) -> Figure {
  claim @is_right(result)

  figure_of(@rate, @answer_unit(), @right_count())
}

// Marking compares whole frame counts, and nothing else.
pub fn Question.is_right(self, answer: Figure) -> Bool { @count_in(answer) == @right_count() }

// The count that an answer stands for, which is none for a label that names no frame.
pub fn Question.count_in(self, answer: Figure) -> Int? {
  match answer {
    :timecode(label) if label.exists(@rate) => count_of(@rate, label)
    :timecode(_) => none
    :frames(count) => count
  }
}

pub fn figure_of(rate: Rate, unit: Unit, count: Int) -> Figure {
  require rate.has_frame(count)

  match unit {
    :timecode => :timecode(label_of(rate, count))
    :frames => :frames(count)
  }
}

// The figures that a question shows. `shift` is how far the clip is moved.
pub data Givens {
  start: Figure? = none,
  end: Figure? = none,
  length: Figure? = none,
  shift: Figure? = none,
}

pub fn Question.givens(self) -> Givens {
  // A skipped label never appears in a question.
  claim can_show(@rate, result.start) and can_show(@rate, result.end)
  claim can_show(@rate, result.length) and can_show(@rate, result.shift)

  early = figure_of(@rate, :timecode, @early)
  late = figure_of(@rate, :timecode, @late)
  distance = figure_of(@rate, @unit, @distance())
  match @ask {
    :next_frame => Givens { end: early }
    :last_frame => Givens { end: late }
    :length => Givens { start: early, end: late }
    :end => Givens { start: early, length: distance }
    :start => Givens { end: late, length: distance }
    :move_later => Givens { end: early, shift: distance }
    :move_earlier => Givens { end: late, shift: distance }
  }
}

spec fn can_show(rate: Rate, given: Figure?) -> Bool {
  if given is some(:timecode(label)) { label.exists(rate) } else { true }
}

// An answer is marked right exactly when it follows from the figures that were shown.
pub proof fn marking_is_fair(question: Question, answer: Figure) {
  claim question.is_right(answer) == follows_at(question.rate, question, answer)
}

// This goes by the length as it's written.
pub proof fn a_programme_reads_from_6_minutes_to_3_hours(question: Question) {
  spec length = label_of(question.rate, question.distance())

  claim question.is_programme()
    == (question.unit == :timecode and 6 <= 60 * length.hours + length.minutes < 180)
}

// Someone can take all the figures for 29.97 drop-frame, and then won't reach the right answer.
pub spec fn drop_frame_gets_it_wrong(question: Question) -> Bool {
  shown = question.givens()
  can_show(:drop_29_97, shown.start)
    and can_show(:drop_29_97, shown.end)
    and can_show(:drop_29_97, shown.length)
    and can_show(:drop_29_97, shown.shift)
    and not follows_at(:drop_29_97, question, question.right_answer())
}

// Whether this is the answer when the figures are counted at this rate. It's written from the
// reader's side, and uses nothing that the question keeps to itself.
spec fn follows_at(rate: Rate, question: Question, answer: Figure) -> Bool {
  shown = question.givens()
  start = frames_in(rate, shown.start)
  end = frames_in(rate, shown.end)
  length = frames_in(rate, shown.length)
  shift = frames_in(rate, shown.shift)
  after_clip = if question.ending == :included { 1 } else { 0 }
  expected = match question.ask {
    :next_frame => end + after_clip
    :last_frame => end + after_clip - 1
    :length => end + after_clip - start
    :end => start + length - after_clip
    :start => end + after_clip - length
    :move_later => end + shift
    :move_earlier => end - shift
  }

  can_show(rate, answer) and frames_in(rate, answer) == expected
}

spec fn frames_in(rate: Rate, figure: Figure?) -> Int {
  match figure {
    some(:timecode(label)) if label.exists(rate) => count_of(rate, label)
    some(:frames(count)) => count
    else => -1
  }
}
