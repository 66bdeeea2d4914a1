// The habit of skipping two labels at minute after minute, at a rate that skips none.
//
// Someone with the habit believes in fewer frames than there are. Their own numbering of the day
// leaves out the rest, and their sums are right in that numbering.
import ./rate { Rate }

pub type Habit = like_drop_frame | every_minute

pub const skipped_by_habit = 2

pub fn per_minute(rate: Rate) -> Int { 60 * rate.per_second }

// `minute` is counted from midnight.
pub fn Habit.skips_at(self, minute: Int) -> Bool {
  minute > 0 and (self == :every_minute or minute % 10 != 0)
}

pub fn Habit.overlooks(self, rate: Rate, frame: Int) -> Bool {
  @skips_at(frame / per_minute(rate)) and frame % per_minute(rate) < skipped_by_habit
}

// How many of the frames before this one the person believes in.
pub fn Habit.number_of(self, rate: Rate, frame: Int) -> Int {
  require rate.has_frame(frame)

  (minute, place) = (frame / per_minute(rate), frame % per_minute(rate))
  skips = if self == :every_minute { minute } else { minute - minute / 10 }
  yet_to_skip = if @overlooks(rate, frame) { skipped_by_habit - place } else { 0 }
  frame - skips * skipped_by_habit + yet_to_skip
}

// The frame that the person gives this number, or none if that would lie outside the day.
pub fn Habit.frame_numbered(self, rate: Rate, number: Int) -> Int? {
  claim if result is some(frame) {
    rate.has_frame(frame) and not @overlooks(rate, frame) and @number_of(rate, frame) == number
  }

  if not rate.has_frame(number) { return none }
  per_short_minute = per_minute(rate) - skipped_by_habit
  per_ten_minutes = per_minute(rate) + 9 * per_short_minute
  (tens, rest) = if self == :every_minute {
    (0, number)
  } else {
    (number / per_ten_minutes, number % per_ten_minutes)
  }

  skips = 9 * tens + max(rest - skipped_by_habit, 0) / per_short_minute
  frame = number + skips * skipped_by_habit
  if rate.has_frame(frame) { frame } else { none }
}

// The numbering goes up by one at each frame that's believed in, and at no other.
pub proof fn numbers_count_believed_frames(habit: Habit, rate: Rate, frame: Int) {
  require rate.has_frame(frame) and rate.has_frame(frame + 1)
  claim habit.number_of(rate, frame + 1) - habit.number_of(rate, frame)
    == if habit.overlooks(rate, frame) { 0 } else { 1 }
}

pub proof fn believed_frames_number_back(habit: Habit, rate: Rate, frame: Int) {
  require rate.has_frame(frame) and not habit.overlooks(rate, frame)
  claim habit.frame_numbered(rate, habit.number_of(rate, frame)) == frame
}
