// Makes up questions. Each is built outward from one seam, so that it has to cross it.
import random { Rng }
import ./boundary { Boundary, is_at, seam_of }
import ./question { Ask, Ending, Question, Setting, longest_stretch }
import ./rate { Rate }
import ./timecode { Label, count_of, first_label_of, label_of }
import ./trap { Trap }

// A short question spans a few frames, a medium one spans much of a second, and a long one has its
// length written as timecode.
pub type Level = short | medium | long

pub spec fn has_level(question: Question, level: Level) -> Bool {
  (frames, second) = (question.distance(), question.rate.per_second)
  match level {
    :short => question.unit == :frames and frames < 10
    :medium => question.unit == :frames and 2 * second <= 5 * frames and frames <= second - 5
    :long => question.unit == :timecode and frames >= 2 * second + 10
  }
}

// The three questions may be at different rates, so "longer" has to hold both ways.
pub proof fn each_level_is_longer(short: Question, medium: Question, long: Question) {
  require has_level(short, :short) and has_level(medium, :medium) and has_level(long, :long)
  claim is_longer(medium, short) and is_longer(long, medium)
}

// Whether one question spans more frames than another, and also takes more time to play.
pub spec fn is_longer(one: Question, other: Question) -> Bool {
  one.distance() > other.distance() and playing_ms(one) > playing_ms(other)
}

spec fn playing_ms(question: Question) -> Int {
  question.distance() * (if question.rate.runs_slow { 1001 } else { 1000 })
    / question.rate.per_second
}

// What a question has to have, beyond its boundary and its level. All else is left to chance.
pub type Focus = free | setting(Setting) | trap(Trap)

pub fn Focus.suits(self, boundary: Boundary, level: Level) -> Bool {
  match self {
    :free => true
    :setting(setting) => boundary.occurs_at(setting.rate)
    :trap(trap) => trap.boundary == boundary and level != :short
  }
}

pub spec fn has_focus(question: Question, focus: Focus) -> Bool {
  match focus {
    :free => true
    :setting(setting) => question.setting() == setting
    :trap(trap) => trap.is_in(question)
  }
}

fn Focus.rate(self) -> Rate? {
  match self {
    :free => none
    :setting(setting) => setting.rate
    :trap(trap) => trap.rate
  }
}

fn Focus.ending(self) -> Ending? {
  match self {
    :free => none
    :setting(setting) => setting.ending
    :trap(trap) => trap.ending
  }
}

pub fn question_about(
  boundary: Boundary,
  level: Level,
  edit rng: Rng,
  focus: Focus = :free,
) -> Question {
  proved require focus.suits(boundary, level)
  claim never panics
  claim seam_of(result, boundary) is not none
  claim has_level(result, level)
  claim has_focus(result, focus)

  rate = focus.rate() else pick_rate(boundary, edit rng)
  ask = pick_ask(boundary, level, edit rng)

  // To tempt a skip at non-drop, a question keeps to drop-frame's short minutes and to its limit.
  tempts_a_skip = focus == :trap(:none_skipped)
  limit = longest_stretch(if tempts_a_skip { :drop_29_97 } else { rate })
  most_seconds = if boundary == :rollover { min(150, (limit - 1) / 2) } else { 9 }

  // The first questions about the end frame have no carry, so that they test one thing.
  seam = if boundary == :end_frame and level == :short {
    pick_mid_second(rate, edit rng)
  } else {
    pick_seam(rate, boundary, tempts_a_skip, edit rng)
  }

  // Each of these asks goes with one ending, so an ending that's fixed decides between them.
  if ask is :next_frame | :last_frame {
    ending = focus.ending() else (if ask == :next_frame { Ending.included } else { :excluded })
    step = if ending == :included { Ask.next_frame } else { :last_frame }
    return Question { rate, ask: step, ending, unit: :frames, early: seam - 1, late: seam }
  }

  Question {
    rate,
    ask,
    ending: focus.ending() else pick_ending(edit rng),
    unit: if level == :long { :timecode } else { :frames },
    early: seam - pick_reach(rate, level, most_seconds, edit rng),
    late: seam + pick_reach(rate, level, most_seconds, edit rng),
  }
}

// A small move inside one second.
pub fn easy_question(edit rng: Rng) -> Question {
  claim never panics
  claim every boundary: Boundary { seam_of(result, boundary) is none }
  claim has_level(result, :short)

  rate = pick(Rate.all, edit rng)
  middle = pick_mid_second(rate, edit rng)
  Question {
    rate,
    ask: pick([Ask.move_later, :move_earlier], edit rng),
    ending: pick_ending(edit rng),
    unit: :frames,
    early: middle - rng.between(1, 4),
    late: middle + rng.between(1, 5),
  }
}

pub fn pick<T: Copy>(choices: [T], edit rng: Rng) -> T {
  require choices.size > 0

  choices[rng.below(choices.size)]
}

pub fn pick_ending(edit rng: Rng) -> Ending { pick(Ending.all, edit rng) }

// A rate that's listed twice comes up more often. The rollovers favor 29.97 non-drop, where it's
// tempting to skip labels.
pub fn pick_rate(boundary: Boundary, edit rng: Rng) -> Rate {
  match boundary {
    :skipped_labels | :tenth_minute => pick([Rate.drop_29_97, :drop_29_97, :drop_59_94], edit rng)
    :rollover =>
      pick([Rate.fps_29_97, :fps_29_97, :fps_23_976, :fps_24, :fps_25, :fps_50], edit rng)
    :frame_carry | :end_frame => pick(Rate.all, edit rng)
  }
}

pub fn pick_ask(boundary: Boundary, level: Level, edit rng: Rng) -> Ask {
  if boundary == :end_frame { return pick([Ask.length, :length, :end, :start], edit rng) }
  if level == :short {
    return pick([Ask.next_frame, :next_frame, :last_frame, :move_later, :move_earlier], edit rng)
  }

  pick([Ask.length, :length, :end, :start, :move_later, :move_earlier], edit rng)
}

// Questions stay well away from midnight. A plain carry stays well inside its minute too.
fn pick_seam(rate: Rate, boundary: Boundary, tempts_a_skip: Bool, edit rng: Rng) -> Int {
  require boundary.occurs_at(rate)
  claim rate.per_hour() <= result < 12 * rate.per_hour()
  claim boundary == :end_frame or is_at(rate, result, boundary)
  claim if boundary == :rollover and tempts_a_skip { label_of(rate, result).minutes % 10 != 0 }

  hours = rng.between(1, 11)
  tens = 10 * rng.below(6)
  (minutes, seconds) = match boundary {
    :frame_carry | :end_frame => (tens + rng.below(10), rng.between(12, 48))
    :skipped_labels => (tens + rng.between(1, 9), 0)
    :tenth_minute => (tens, 0)
    :rollover if tempts_a_skip => (tens + rng.between(1, 9), 0)
    :rollover => (if rng.below(3) == 0 { 0 } else { tens + rng.below(10) }, 0)
  }

  label = first_label_of(rate, hours, minutes, seconds)
  proof timecode.every_label_converts_back(rate, label)
  count_of(rate, label)
}

fn pick_mid_second(rate: Rate, edit rng: Rng) -> Int {
  claim rate.per_hour() <= result < 13 * rate.per_hour()
  claim every seam in result - 4..=result + 5 { not is_at(rate, seam, :frame_carry) }

  label = Label {
    hours: rng.between(1, 11),
    minutes: rng.below(60),
    seconds: rng.between(1, 59),
    frames: rng.between(6, rate.per_second - 7),
  }

  prove every step in -5..=5 {
    label_of(rate, count_of(rate, label) + step).seconds == label.seconds
  } by {
    timecode.steps_within_a_second(rate, label, label.frames + step)
  }

  count_of(rate, label)
}

// How far a question goes on one side of its seam. The odd frames on the two sides come to less
// than a second even with the end frame, so a long sum still needs a carry in its frames column.
fn pick_reach(rate: Rate, level: Level, most_seconds: Int, edit rng: Rng) -> Int {
  if level == :short { return rng.between(1, 4) }

  // A fifth of a second on each side outlasts any short question, even one at the slowest rate.
  frames = rng.between(rate.per_second.ceil_div(5), rate.per_second / 2 - 3)
  if level == :medium { return frames }
  seconds = rng.between(1, most_seconds)
  seconds * rate.per_second + frames
}
