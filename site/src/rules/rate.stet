// The frame rates that the drill uses.

// `per_second` is how many labels a second has, and `skipped` is how many of them drop-frame leaves
// out at the start of a minute. A rate that `runs_slow` takes 1.001 s to show a second of labels.
pub table Rate | title: Str             | per_second: Int | skipped: Int | runs_slow: Bool {
  fps_23_976   | "23.976 fps"           | 24              | 0            | true
  fps_24       | "24 fps"               | 24              | 0            | false
  fps_25       | "25 fps"               | 25              | 0            | false
  fps_29_97    | "29.97 fps non-drop"   | 30              | 0            | true
  drop_29_97   | "29.97 fps drop-frame" | 30              | 2            | true
  fps_50       | "50 fps"               | 50              | 0            | false
  drop_59_94   | "59.94 fps drop-frame" | 60              | 4            | true
}

pub fn Rate.is_drop_frame(self) -> Bool { @skipped > 0 }

// The labels in a whole minute, where none are skipped. The longer spans below count frames.
pub fn Rate.per_minute(self) -> Int { 60 * @per_second }

// Drop-frame repeats every ten minutes, of which the first is whole and the other nine are short.
pub fn Rate.per_ten_minutes(self) -> Int { 600 * @per_second - 9 * @skipped }

pub fn Rate.per_hour(self) -> Int { 6 * @per_ten_minutes() }

pub fn Rate.per_day(self) -> Int { 24 * @per_hour() }

// The count of a minute's first frame. `minute` is counted from midnight.
pub fn Rate.start_of_minute(self, minute: Int) -> Int {
  require 0 <= minute <= 24 * 60

  short_minutes = minute - minute.ceil_div(10)
  minute * 60 * @per_second - short_minutes * @skipped
}

// A count says how many frames come before this one, since 00:00:00:00.
pub fn Rate.has_frame(self, count: Int) -> Bool { 0 <= count < @per_day() }
