// A model of someone who does a sum in columns and corrects it, as the longhand says, but forgets
// one carry or borrow. It reads the question's figures, and shares no arithmetic with the page.
import random { Rng }
import ../words/captions
import ../words/explaining
import ./compose { pick }
import ./diagnosis { diagnose }
import ./drill { Turn }
import ./question { Ask, Ending }
import ./strip { opening_seam, strip_of }
import ./timecode { count_of }

// Carries are made and undone at the ends of a column, so most fields are drawn from there.
fn pick_field(base: Int, edit rng: Rng) -> Int {
  pick([0, 0, 0, 1, 2, base - 2, base - 1, base - 1, rng.below(base), rng.below(base)], edit rng)
}

fn pick_count(rate: Rate, hours: Int, edit rng: Rng) -> Int? {
  label = Label {
    hours,
    minutes: pick_field(60, edit rng),
    seconds: pick_field(60, edit rng),
    frames: pick_field(rate.per_second, edit rng),
  }

  if label.exists(rate) { count_of(rate, label) } else { none }
}

fn pick_sum(is_programme: Bool, edit rng: Rng) -> Question? {
  rate = pick(Rate.all[..] + [Rate.drop_29_97, :drop_29_97, :drop_59_94], edit rng)
  ask = pick([Ask.length, :end, :start, :move_later, :move_earlier], edit rng)
  ending = pick(Ending.all, edit rng)
  given = try pick_count(rate, pick_field(24, edit rng), edit rng)
  drawn = try pick_count(rate, rng.below(3), edit rng)
  limit = if rate.is_drop_frame() { 59 } else { 300 }
  length = if is_programme { drawn } else { drawn % (limit * rate.per_second) }
  span = length - end_frames(ask, ending)
  (early, late) = if ask.looks_back { (given - span, given) } else { (given, given + span) }
  if not (0 <= early < late < rate.per_day()) { return none }
  if is_programme and length < rate.start_of_minute(6) { return none }
  Question { rate, ask, ending, unit: :timecode, early, late }
}

// That's the order in which a sum is done.
fn fields_from_right(rate: Rate, count: Int) -> List<Int> {
  label = label_of(rate, count)
  [label.frames, label.seconds, label.minutes, label.hours]
}

fn skipped_by(rate: Rate, fields: [Int]) -> Int {
  minutes = 60 * fields[3] + fields[2]
  (minutes - minutes / 10) * rate.skipped
}

// What's typed, and the carry that was forgotten, which is -1 for a borrow. It's none if the sum
// comes to less than nothing.
fn work_out(question: Question, forgotten: Column?) -> (Label, Int)? {
  (rate, ask) = (question.rate, question.ask)
  (early, late) = (fields_from_right(rate, question.early), fields_from_right(rate, question.late))
  length = fields_from_right(rate, question.distance())
  sign = if ask == :length or ask.looks_back { -1 } else { 1 }
  top = if sign == 1 { early } else { late }
  bottom = if ask == :length { early } else { length }
  bases = [rate.per_second, 60, 60]
  var carry = if question.ending == :included and not ask.is_move { -sign } else { 0 }
  var written = List<Int>(), lost = 0
  for at, column in Column.all {
    total = top[at] + sign * bottom[at] + carry
    written.push(total.floor_mod(bases[at]))
    carry = total.floor_div(bases[at])
    if column == forgotten { lost = replace(edit carry, 0) }
  }

  hours = top[3] + sign * bottom[3] + carry
  carry = sign * (skipped_by(rate, late) - skipped_by(rate, early) - skipped_by(rate, length))
  for at, base in bases {
    total = written[at] + carry
    (written[at], carry) = (total.floor_mod(base), total.floor_div(base))
  }

  if hours + carry < 0 { return none }
  (
    Label { hours: hours + carry, minutes: written[2], seconds: written[1], frames: written[0] },
    lost,
  )
}

fn expect_named(turn: Turn, typed: Label, column: Column, carry: Int) {
  question = turn.question
  stray = turn.stray() else panic("that's marked right")

  // These are tried earlier, and `diagnose` claims that they give the very same answer.
  if stray.slip is some(:counted_by(_) | :non_drop_length | :kept_skipping(_)) { return }
  before = ["seconds", "minutes", "hours"][Int(column)]
  expect explaining.cause(question, :timecode(typed), stray)
    == if carry > 0 {
      "You get that by forgetting to carry one to the {before}."
    } else {
      "You get that by borrowing without taking one off the {before}."
    }

  blamed = stray.boundary else panic("no boundary is blamed")
  expect blamed == if column == :frames { :frame_carry } else { :rollover }
  expect explaining.rule(question, blamed, stray.seam).contains("is followed by")
  expect_nearest_wrap(question, column, stray.seam)
  expect opening_seam(turn) == min(stray.seam, question.rate.per_day() - 1)
  expect_count_to_end_on(turn, typed)
}

// The column wraps round at the seam, and nowhere on the film between there and the answer.
fn expect_nearest_wrap(question: Question, column: Column, seam: Int) {
  (rate, target) = (question.rate, question.target())
  (first, last) = (min(seam, target), max(seam - 1, target))
  before = Int(column) + 1
  expect fields_from_right(rate, (seam - 1).floor_mod(rate.per_day()))[before]
    != fields_from_right(rate, seam % rate.per_day())[before]
  expect fields_from_right(rate, first)[before..] == fields_from_right(rate, last)[before..]
  expect (seam - target).abs() <= rate.per_second
    or (column != :frames and question.early < seam <= question.late)
}

// The person is shown a count just if they're told where they strayed, and it ends on their answer.
fn expect_count_to_end_on(turn: Turn, typed: Label) {
  (question, strip) = (turn.question, strip_of(turn))
  last = strip.reading(question.target()) else strip.reading(question.target() - 1)
  if captions.seam(turn) == "You strayed here" {
    expect last == if question.ask == :length { :in_columns(typed) } else { :label(typed) }
  } else {
    expect last is none and strip.reading(question.origin()) is none
  }
}

test "a carry or a borrow that's forgotten in the longhand is named, and opens where it falls" (
  seed: u32,
) {
  var rng = random.new(seed)
  for _ in 0..20 {
    question = pick_sum(true, edit rng) else continue
    expect work_out(question, none) == (label_of(question.rate, question.right_count()), 0)
    for column in Column.all {
      (typed, carry) = work_out(question, column) else continue
      if carry == 0 { continue }
      turn = Turn { plan: :easier, question, reply: :answered(:timecode(typed)) }
      expect_named(turn, typed, column, carry)
    }
  }
}

// That's a carry in a subtraction, or a borrow in an addition.
test "a carry that only the end frame's 1 makes is found in any sum, forgotten or left too high" (
  seed: u32,
  is_programme: Bool,
) {
  var rng = random.new(seed)
  for _ in 0..100 {
    question = pick_sum(is_programme, edit rng) else continue
    against = if question.ask == :length or question.ask.looks_back { 1 } else { -1 }
    for column in Column.all {
      (typed, carry) = work_out(question, column) else continue
      if carry != against { continue }
      turn = Turn { plan: :easier, question, reply: :answered(:timecode(typed)) }
      expect_named(turn, typed, column, carry)
      if column != :frames { continue }
      too_high = Label { ..typed, frames: if carry > 0 { question.rate.per_second } else { 99 } }
      stray = diagnose(question, :end_frame, :timecode(too_high))
      expect stray.boundary == :frame_carry and (stray.seam - question.target()).abs() <= 9
    }
  }
}
