// The round lengths that schedules use. A slot goes by its number of minutes.
import ./question { Question }
import ./rate { Rate }
import ./timecode { Label, count_of }

pub const slots: List<Int> = [11, 22, 24, 30, 44, 45, 52, 60, 90, 120]

// A slot's length in frames, or none if this rate skips the label that it's written as.
pub fn slot_length(rate: Rate, minutes: Int) -> Int? {
  require 0 <= minutes < 24 * 60

  label = Label { hours: minutes / 60, minutes: minutes % 60, seconds: 0, frames: 0 }
  if label.exists(rate) { count_of(rate, label) } else { none }
}

// The slot that a question gives as its length. It's never stored, so it can't go stale in a save.
pub fn slot_of(question: Question) -> Int? {
  if question.ask is not :start | :end or question.unit != :timecode { return none }
  slots.first_where(minutes => slot_length(question.rate, minutes) == question.distance())
}
