// What the filmstrip shows at each frame: the right count, and beside it the person's own.
import ./boundary { seam_of }
import ./drill { Turn }
import ./question { Question }
import ./slip { Miscount }
import ./timecode { Label, label_of }

// A turn, made ready to draw. `named` is the frame that a wrong answer names, if there is one.
pub data Strip { question: Question, miscount: Miscount?, named: Int? }

pub fn strip_of(turn: Turn) -> Strip {
  claim never panics
  claim result.question == turn.question and result.miscount == turn.stray()?.miscount()

  question = copy turn.question
  named = match turn.answer() {
    some(answer) if question.ask != :length and not turn.is_right() => question.count_in(answer)
    else => none
  }

  Strip { question, miscount: turn.stray()?.miscount(), named }
}

// The seam that the filmstrip opens at. After a right answer, it's the one that was being tested.
pub fn opening_seam(turn: Turn) -> Int {
  claim never panics
  claim turn.question.rate.has_frame(result)
  claim turn.question.early <= result <= turn.question.late + 1
    or (turn.stray()?.boundary is some(:frame_carry | :rollover)
      and (result - turn.question.target()).abs() <= turn.question.rate.per_second)
  claim if turn.stray() is some(stray) and turn.question.rate.has_frame(stray.seam) {
    result == stray.seam
  }

  claim if turn.is_right()
      and turn.plan.topic() is some(topic)
      and seam_of(turn.question, topic) is some(tested) {
    result == tested or tested == turn.question.rate.per_day()
  }

  seam = turn.stray()?.seam else tested_seam(turn) else turn.question.target()

  // A clip that includes the day's last frame has no frame after its edge.
  min(seam, turn.question.rate.per_day() - 1)
}

fn tested_seam(turn: Turn) -> Int? { seam_of(turn.question, try turn.plan.topic()) }

// The frame where the person's count ends, if a misread length takes it away from the answer.
pub fn Strip.own_stop(self) -> Int? {
  miscount = try @miscount
  last = miscount.last_frame(@question)
  is_elsewhere = last != @question.target() and @question.rate.has_frame(last)
  if miscount.slip is :counted_by(_) and is_elsewhere { last } else { none }
}

pub type Flag = start | end | answer

pub fn Strip.flag(self, frame: Int) -> Flag? {
  (ask, early, late) = (@question.ask, @question.early, @question.late)
  if frame != early and frame != late { return none }
  if frame == @question.target() and ask != :length { return :answer }
  if frame == early and ask is :length | :end { :start } else { :end }
}

// Whether a frame is part of the clip, or else one that a move passes over.
pub fn Strip.is_lit(self, frame: Int) -> Bool {
  if @question.ask is :next_frame | :last_frame { return frame < @question.late }
  @question.early <= frame <= last_counted(@question)
}

fn last_counted(question: Question) -> Int {
  if question.ending == :excluded and not question.ask.is_move {
    question.late - 1
  } else {
    question.late
  }
}

// How far the counting has got by this frame. A clip's frames are counted from 1, and a move's
// steps from 0.
pub fn Strip.tally(self, frame: Int) -> Int? {
  claim if result is some(count) { 0 <= count <= @question.distance() }

  if @question.ask is :next_frame | :last_frame or not @is_lit(frame) { return none }
  if @question.ask.is_move { return (frame - @question.origin()).abs() }
  if @question.ask.looks_back {
    last_counted(@question) - frame + 1
  } else {
    frame - @question.early + 1
  }
}

// What the person made of a frame. After a slip `in_columns`, their tally can have too high a
// column, as in 3s 87f, or be a label that's skipped.
// Someone who counts a programme by a habit also writes its length their `own_way`.
pub type Reading =
  | label(Label)
  | tally(Int)
  | in_columns(Label)
  | own_way(count: Int, written: Label)
  | not_counted
  | their_answer

pub fn Strip.reading(self, frame: Int) -> Reading? {
  match @miscount {
    some(Miscount { slip: :other_ending, .. }) if @question.ask is :length | :start =>
      @with_other_ending(frame)
    some(miscount) if not miscount.slip.is_made_at_seam() => none
    some(miscount) if miscount.extra_labels(@question.rate) != 0 => @with_miscount(miscount, frame)
    else => if @named == frame { :their_answer } else { none }
  }
}

// The person counted a clip whose last frame is one out. For a start, its first is one out too.
fn Strip.with_other_ending(self, frame: Int) -> Reading? {
  shift = if @question.ending == :included { -1 } else { 1 }
  last = last_counted(@question) + shift
  first = @question.early + (if @question.ask == :start { shift } else { 0 })
  if not (first <= frame <= last) {
    return if @is_lit(frame) { :not_counted } else { none }
  }

  :tally(if @question.ask == :start { last - frame + 1 } else { frame - first + 1 })
}

fn Strip.with_miscount(self, miscount: Miscount, frame: Int) -> Reading? {
  (origin, last) = (@question.origin(), miscount.last_frame(@question))
  if not (min(origin, last) <= frame <= max(origin, last)) { return none }
  if @question.ask != :length { return :label(try miscount.label_for(@question, frame)) }
  tally = try @tally_to_show(miscount, frame)
  if miscount.overlooks(@question.rate, frame) { return :not_counted }
  extra = miscount.extra_by(@question, frame)
  if miscount.slip is :counted_by(habit) {
    return :own_way(tally + extra, try habit.label_numbered(@question.rate, tally + extra))
  }

  if extra != 0
      and @question.unit == :timecode
      and miscount.length_in_columns(@question.rate, tally) is some(written) {
    return :in_columns(written)
  }

  :tally(tally + extra)
}

// An excluded end can be the very frame after a slip. It has no tally of its own, so the person's
// count would stop without reaching what they typed. In a programme sum, and after a forgotten
// carry in any question, that end shows the length that they reached. For other slips in a shorter
// question, the rule is that it shows nothing, so their count may stop on "left it out".
fn Strip.tally_to_show(self, miscount: Miscount, frame: Int) -> Int? {
  if @tally(frame) is some(tally) { return tally }
  is_just_past = miscount.overlooks(@question.rate, frame - 1)
    or miscount.extra_by(@question, frame) != miscount.extra_by(@question, frame - 1)
  shows_end = @question.is_programme() or miscount.slip is :forgot_carry(_)
  if shows_end and is_just_past { @question.distance() } else { none }
}

pub fn Strip.is_astray(self, frame: Int) -> Bool {
  match @reading(frame) {
    some(:label(label)) => label != label_of(@question.rate, frame)
    some(:tally(count) | :own_way(count, _)) => @tally(frame) != count
    some(:in_columns(_) | :not_counted | :their_answer) => true
    none => false
  }
}
