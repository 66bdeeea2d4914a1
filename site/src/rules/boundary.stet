// The kinds of boundary that people trip on, and where they fall in a question.
//
// A boundary lies at a seam, which is the gap between two frames. A seam goes by the count of the
// frame that follows it.
import ./question { Question }
import ./rate { Rate }
import ./timecode { label_of }

// A new learner meets them in this order.
pub table Boundary | title: Str {
  skipped_labels   | "Skipped labels"
  frame_carry      | "Frame carries"
  end_frame        | "The end frame"
  rollover         | "Minutes and hours"
  tenth_minute     | "Tenth minutes"
}

pub fn Boundary.occurs_at(self, rate: Rate) -> Bool {
  rate.is_drop_frame() or self is not :skipped_labels | :tenth_minute
}

// Where the question crosses this kind of boundary, or none if it doesn't. Of several, it's the one
// nearest the answer, since that's where the carry falls when a sum is done in columns.
pub fn seam_of(question: Question, boundary: Boundary) -> Int? {
  claim if result is some(seam) { question.early < seam <= question.late + 1 }
  claim if result is some(seam) and boundary != :end_frame {
    seam <= question.late and is_at(question.rate, seam, boundary)
  }

  claim if result is some(seam) { is_crossed_at(question, boundary, seam) }
  claim if result is some(seam) and boundary != :end_frame {
    every other in question.early + 1..=question.late {
      if is_at(question.rate, other, boundary) {
        (other - question.target()).abs() >= (seam - question.target()).abs()
      }
    }
  }

  claim if boundary == :end_frame { (result is none) == question.ask.is_move }
  claim if result is none {
    every seam in question.early + 1..=question.late { not is_at(question.rate, seam, boundary) }
  }

  if boundary == :end_frame { return clip_edge(question) }
  (rate, early, late) = (question.rate, question.early, question.late)
  if question.ask.looks_back {
    for seam in early + 1..=late {
      if is_at(rate, seam, boundary) { return seam }
    }
  } else {
    for seam in reverse early + 1..=late {
      if is_at(rate, seam, boundary) { return seam }
    }
  }

  none
}

// This is said in terms of the labels that someone sees on each side of the seam, and so checks
// `is_at`.
pub spec fn is_crossed_at(question: Question, boundary: Boundary, seam: Int) -> Bool {
  rate = question.rate
  if boundary == :end_frame {
    end = if question.ask == :next_frame { question.early } else { question.late }
    return seam == end + (if question.ending == :included { 1 } else { 0 })
  }

  if not (question.early < seam <= question.late) { return false }
  (before, after) = (label_of(rate, seam - 1), label_of(rate, seam))
  ends_second = before.frames == rate.per_second - 1
  ends_minute = ends_second and before.seconds == 59
  match boundary {
    :frame_carry => ends_second
    :skipped_labels => ends_minute and rate.is_drop_frame() and after.frames == rate.skipped
    :tenth_minute => ends_minute and rate.is_drop_frame() and after.frames == 0
    else => ends_minute
  }
}

// A sum's columns can wrap round just outside its film: at the clip's edge, or where the correction
// for skipped labels starts from. That can even be midnight.
pub spec fn is_near_target_at(question: Question, boundary: Boundary, seam: Int) -> Bool {
  rate = question.rate
  if (seam - question.target()).abs() > rate.per_second { return false }
  seam == 0 or seam == rate.per_day() or (rate.has_frame(seam) and is_at(rate, seam, boundary))
}

pub proof fn crosses_one_drop_frame_minute(question: Question, one: Int, other: Int) {
  require question.rate.is_drop_frame() and not question.is_programme()
  require is_crossed_at(question, :rollover, one) and is_crossed_at(question, :rollover, other)
  claim one == other
}

// Whether the labels do at this seam what the boundary's name says. No labels mark an end frame.
pub fn is_at(rate: Rate, seam: Int, boundary: Boundary) -> Bool {
  require seam > 0 and rate.has_frame(seam)

  before = label_of(rate, seam - 1)
  after = label_of(rate, seam)
  is_new_minute = after.minutes != before.minutes
  match boundary {
    :frame_carry => after.seconds != before.seconds
    :rollover => is_new_minute
    :skipped_labels => is_new_minute and after.frames > 0
    :tenth_minute => is_new_minute and rate.is_drop_frame() and after.minutes % 10 == 0
    :end_frame => false
  }
}

// The seam just after the clip's last frame. A move's answer doesn't depend on it.
fn clip_edge(question: Question) -> Int? {
  if question.ask.is_move { return none }
  if question.ask == :next_frame or question.ending == :excluded { return question.late }
  question.late + 1
}
