// Habits of skipping labels at minute after minute, whatever the rate really does.
//
// Someone with a habit numbers just the labels that they believe in, and their sums are right in
// that numbering. They may believe in a skipped label, so labels go by their places
// (timecode.stet).
import ./rate { Rate }
import ./timecode { Label, label_at_place }

pub table Habit     | skips: Int | spares_tenths: Bool {
  like_drop_frame   | 2          | true
  every_minute      | 2          | false
  never_skips       | 0          | true
  skips_four        | 4          | true
  four_every_minute | 4          | false
}

pub fn is_place(rate: Rate, place: Int) -> Bool { 0 <= place < 24 * 60 * rate.per_minute() }

// `minute` is counted from midnight.
pub fn Habit.skips_at(self, minute: Int) -> Bool {
  minute > 0 and (not @spares_tenths or minute % 10 != 0)
}

pub fn Habit.overlooks(self, rate: Rate, place: Int) -> Bool {
  @skips_at(place / rate.per_minute()) and place % rate.per_minute() < @skips
}

// How many of the places before this one the person believes in.
pub fn Habit.number_of(self, rate: Rate, place: Int) -> Int {
  require is_place(rate, place)

  (minute, rest) = (place / rate.per_minute(), place % rate.per_minute())
  short_minutes = if @spares_tenths { minute - minute / 10 } else { minute }
  yet_to_skip = if @overlooks(rate, place) { @skips - rest } else { 0 }
  place - short_minutes * @skips + yet_to_skip
}

// The place that the person gives this number, or none if that would lie outside the day.
pub fn Habit.place_numbered(self, rate: Rate, number: Int) -> Int? {
  claim if result is some(place) {
    is_place(rate, place) and not @overlooks(rate, place) and @number_of(rate, place) == number
  }

  if not is_place(rate, number) { return none }
  per_short_minute = rate.per_minute() - @skips
  per_ten_minutes = rate.per_minute() + 9 * per_short_minute
  (tens, rest) = if @spares_tenths {
    (number / per_ten_minutes, number % per_ten_minutes)
  } else {
    (0, number)
  }

  short_minutes = 9 * tens + max(rest - @skips, 0) / per_short_minute
  place = number + short_minutes * @skips
  if is_place(rate, place) { place } else { none }
}

// The label that the person writes for this number, as a position or as a length.
pub fn Habit.label_numbered(self, rate: Rate, number: Int) -> Label? {
  label_at_place(rate, try @place_numbered(rate, number))
}

// The numbering goes up by one at each place that's believed in, and at no other.
pub proof fn numbers_count_believed_places(habit: Habit, rate: Rate, place: Int) {
  require is_place(rate, place) and is_place(rate, place + 1)
  claim habit.number_of(rate, place + 1) - habit.number_of(rate, place)
    == if habit.overlooks(rate, place) { 0 } else { 1 }
}

pub proof fn believed_places_number_back(habit: Habit, rate: Rate, place: Int) {
  require is_place(rate, place) and not habit.overlooks(rate, place)
  claim habit.place_numbered(rate, habit.number_of(rate, place)) == place
}

pub proof fn the_days_numbers_have_places(habit: Habit, rate: Rate, number: Int) {
  require 0 <= number <= habit.number_of(rate, 24 * 60 * rate.per_minute() - 1)
  claim habit.place_numbered(rate, number) is not none
}
