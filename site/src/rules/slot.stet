// The round lengths that schedules use. A slot goes by its number of minutes.
import ./notation { Figure }
import ./question { Question }
import ./rate { Rate }
import ./timecode { Label, count_of }

pub const slots: List<Int> = [11, 22, 24, 30, 44, 45, 52, 60, 90, 120]

// A slot's length in frames, or none if this rate skips the label that it's written as.
pub fn slot_length(rate: Rate, minutes: Int) -> Int? {
  require 0 <= minutes < 24 * 60

  label = Label { hours: minutes / 60, minutes: minutes % 60, seconds: 0, frames: 0 }
  if label.exists(rate) { count_of(rate, label) } else { none }
}

// The slot that a question gives as its length. It's never stored, so it can't go stale in a save.
pub fn slot_of(question: Question) -> Int? {
  claim never panics
  claim result == slot_written(question.givens().length)

  if question.ask is not :start | :end or question.unit != :timecode { return none }
  slots.first_where(minutes => slot_length(question.rate, minutes) == question.distance())
}

// This goes by the figure that's shown. It's written out, so that it checks the list of slots.
spec fn slot_written(length: Figure?) -> Int? {
  some(:timecode(label)) = length else return none
  minutes = 60 * label.hours + label.minutes
  is_slot = minutes is 11 | 22 | 24 | 30 | 44 | 45 | 52 | 60 | 90 | 120
  if is_slot and label.seconds == 0 and label.frames == 0 { minutes } else { none }
}

// A clip is never a frame longer or shorter than the slot that it's said to fill, as it would be if
// a skipped label were rounded up. Any ten minutes have the same number of frames.
pub proof fn a_clip_fills_its_slot(question: Question) {
  spec frames = question.late - question.early + (if question.ending == :included { 1 } else { 0 })

  claim if slot_of(question) is some(minutes) {
    10 * frames == minutes * question.rate.per_ten_minutes()
  }
}
