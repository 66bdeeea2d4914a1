// Models of someone who slips, which share no arithmetic with the page. Each answers generated
// questions, and the diagnosis has to say what it did and where.
import random
import ../stepping { Mistake }
import ./compose { Level, question_about }
import ./diagnosis { Stray, diagnose }
import ./drill { Turn }
import ./helpers { count_with }
import ./programme { programme_about }
import ./slip_list { possible_miscounts }
import ./strip { opening_seam, strip_of }

fn sample(boundary: Boundary, level: Level, seed: u32) -> Question {
  var rng = random.new(seed)
  question_about(boundary, level, edit rng)
}

// A label's hours, minutes, seconds and frames.
fn fields_of(rate: Rate, count: Int) -> List<Int> {
  label = label_of(rate, count)
  [label.hours, label.minutes, label.seconds, label.frames]
}

fn label_at(fields: [Int]) -> Label {
  Label { hours: fields[0], minutes: fields[1], seconds: fields[2], frames: fields[3] }
}

// Adds, or with a `sign` of -1 subtracts, from the right. The carry out of column `lost` is
// forgotten.
fn in_columns(from: [Int], sign: Int, amount: [Int], bases: [Int], lost: Int? = none) -> List<Int> {
  var fields = List.filled(4, 0), carry = 0
  for column in reverse 0..4 {
    total = from[column] + sign * amount[column] + carry
    fields[column] = total.floor_mod(bases[column])
    carry = if lost == column { 0 } else { total.floor_div(bases[column]) }
  }

  fields
}

// This person counts from label to label, and is wrong about which are skipped.
data Belief { skips: Int, spares_tenths: Bool }

fn Belief.leaves_out(self, fields: [Int]) -> Bool {
  fields[2] == 0 and fields[3] < @skips and not (@spares_tenths and fields[1] % 10 == 0)
}

fn Belief.step(self, rate: Rate, from: [Int], sign: Int) -> List<Int> {
  next = in_columns(from, sign, [0, 0, 0, 1], [24, 60, 60, rate.per_second])
  if @leaves_out(next) { @step(rate, next, sign) } else { next }
}

fn wrong_beliefs(rate: Rate) -> List<Belief> {
  beliefs: List<(Int, Bool)> = match rate {
    :drop_29_97 => [(0, true), (4, true), (2, false)]
    :drop_59_94 => [(0, true), (2, true), (4, false)]
    :fps_29_97 | :fps_23_976 => [(2, true), (2, false)]
    else => []
  }

  beliefs.map(((skips, spares_tenths)) => Belief { skips, spares_tenths })
}

type Minute = Boundary where it is :skipped_labels | :tenth_minute | :rollover

test "someone who's wrong about skips is shown their own count, from the minute where it strayed" (
  seed: u32,
  boundary: Minute,
  level: Level,
) {
  question = sample(boundary, level, seed)
  if question.ask == :length { return }
  (rate, sign) = (question.rate, if question.ask.looks_back { -1 } else { 1 })
  for belief in wrong_beliefs(rate) {
    var counted = [fields_of(rate, question.origin())].list()
    if belief.leaves_out(counted[0]) { continue }
    for step in 0..question.late - question.early {
      counted.push(belief.step(rate, counted[step], sign))
    }

    frames = List.filled_by(counted.size, step => question.origin() + sign * step)
    astray = frames.find_where(
      frame => counted[(frame - question.origin()).abs()] != fields_of(rate, frame)
    ) else continue

    turn = Turn {
      plan: :easier,
      question,
      reply: :answered(:timecode(label_at(counted[counted.size - 1]))),
    }

    strip = strip_of(turn)
    expect turn.stray()?.boundary == boundary
    expect opening_seam(turn) == start_of_minute_near(rate, frames[astray])
    for step, frame in frames {
      expect strip.reading(frame) == :label(label_at(counted[step]))
    }
  }
}

// Counting back, someone goes wrong on one side of a minute's start or the other.
fn start_of_minute_near(rate: Rate, frame: Int) -> Int {
  var start = frame + 1
  while fields_of(rate, start)[1] == fields_of(rate, start - 1)[1] { start -= 1 }
  start
}

test "someone who's wrong about skips has their length explained" (
  seed: u32,
  boundary: Minute,
  level: Level,
) {
  question = Question { ..sample(boundary, level, seed), ask: :length }
  rate = question.rate
  for belief in wrong_beliefs(rate) {
    var fields = fields_of(rate, question.early), steps = 0, astray: Int? = none
    end = fields_of(rate, question.late)
    if belief.leaves_out(fields) or belief.leaves_out(end) { continue }
    while fields != end {
      fields = belief.step(rate, fields, 1)
      steps += 1
      if astray is none and fields != fields_of(rate, question.early + steps) {
        astray = question.early + steps
      }
    }

    seam = astray else continue
    length = steps + (if question.ending == :included { 1 } else { 0 })
    stray = diagnose(question, none, figure_of(rate, question.unit, length))
    expect stray.slip is some(:skipped(_) | :kept_skipping(_))
    expect stray.boundary == boundary and stray.seam == seam
  }
}

fn slips_in(column: Column, question: Question) -> List<Slip> {
  rate = question.rate
  bases: List<Int> = if column == :frames {
    [100, 24, 25, 30, 50, 60, rate.per_second - 1, rate.per_second + 1]
  } else {
    [100]
  }

  carry = ForgottenCarry { column, is_borrow: terms_of(question).1 < 0, lapse: :in_counting }
  [Slip.forgot_carry(carry)] + bases.map(base => Slip.wrong_base(column, base))
}

fn blamed_for(column: Column) -> Boundary {
  if column == :frames { :frame_carry } else { :rollover }
}

// The column, from the left, whose carry is forgotten in counting. forgotten_carry.tests has the
// model for the other two lapses.
fn carry_lost_by(slip: Slip?) -> Int? {
  some(:forgot_carry(carry)) = slip else return none
  if carry.lapse == :in_counting { 3 - Int(carry.column) } else { none }
}

fn is_modeled(slip: Slip) -> Bool { slip is :wrong_base(_, _) or carry_lost_by(slip) is not none }

fn bases_with(slip: Slip?, rate: Rate) -> List<Int> {
  var bases: List<Int> = [24, 60, 60, rate.per_second]
  if slip is some(:wrong_base(column, base)) { bases[3 - Int(column)] = base }
  bases
}

// The figure that a sum starts from, its sign, and the figure that's added or taken away.
fn terms_of(question: Question) -> (List<Int>, Int, List<Int>) {
  rate = question.rate
  if question.ask == :length {
    return (fields_of(rate, question.late), -1, fields_of(rate, question.early))
  }

  (
    fields_of(rate, question.origin()),
    if question.ask.looks_back { -1 } else { 1 },
    fields_of(rate, question.late - question.early),
  )
}

// This person does the sum in columns, and knows which labels are skipped. Going forward, they only
// allow for those if their sum has reached a new minute.
fn written_with(slip: Slip?, question: Question) -> List<Int> {
  (from, sign, amount) = terms_of(question)
  bases = bases_with(slip, question.rate)
  lost = carry_lost_by(slip)
  plain = in_columns(from, sign, amount, bases, lost)
  if sign == 1 and plain[..2] == from[..2] { return plain }

  (early, late) =
    (fields_of(question.rate, question.early), fields_of(question.rate, question.late))
  skips = if late[1] != early[1] and late[1] % 10 != 0 { question.rate.skipped } else { 0 }
  counts_end = if question.ask == :length and question.ending == :included { 1 } else { 0 }
  in_columns(from, sign, amount[..3] + [amount[3] + skips - counts_end], bases, lost)
}

// It's none if the figures would show the person their slip.
fn sum_with(slip: Slip?, question: Question) -> List<Int>? {
  (from, _, amount) = terms_of(question)
  if max(from[3], amount[3]) >= bases_with(slip, question.rate)[3] { return none }
  written_with(slip, question)
}

// Where the column wraps round, nearest the answer. It's none if the question has no such seam.
fn carry_seam(question: Question, column: Column) -> Int? {
  (rate, before) = (question.rate, 2 - Int(column))
  seams = List
    .filled_by(question.late - question.early, step => question.early + 1 + step)
    .filter(seam => fields_of(rate, seam)[before] != fields_of(rate, seam - 1)[before])
  if question.ask.looks_back { seams.first() } else { seams.last() }
}

// Whether the diagnosis may name a likelier slip that gives the same answer, which is `error`
// frames out.
fn is_tie(named: Slip?, made: Slip, question: Question, written: [Int], error: Int?) -> Bool {
  match named {
    some(:other_ending) => error is some(1 | -1)
    some(:kept_skipping(_)) => made == :wrong_base(:frames, 24) and question.rate == :fps_29_97
    some(:wrong_base(:frames, _)) =>
      made is :wrong_base(:frames, _) and written[3] >= question.rate.per_second
    else => false
  }
}

test "each slip in columns that the page could name gives just the answer that it says" (
  seed: u32,
  boundary: Boundary,
) {
  for level in Level.all {
    question = sample(boundary, level, seed)
    for miscount in possible_miscounts(question) {
      if not is_modeled(miscount.slip) { continue }
      written = written_with(miscount.slip, question)
      bases = bases_with(miscount.slip, question.rate)
      expect miscount.answer(question) == match question.answer_unit() {
        :timecode => Figure.timecode(label_at(written))
        :frames => :frames(
          ((written[0] * bases[1] + written[1]) * bases[2] + written[2]) * bases[3] + written[3]
        )
      }
    }
  }
}

test "a slip in any column of a sum is named, at that column's carry" (
  seed: u32,
  boundary: Boundary,
  level: Level,
) {
  question = sample(boundary, level, seed)
  if question.ask == :length { return }
  right = fields_of(question.rate, question.target())
  expect sum_with(none, question) == right
  for column in Column.all {
    seam = carry_seam(question, column) else continue
    for slip in slips_in(column, question) {
      written = sum_with(slip, question) else continue
      if written == right { continue }
      answer = Figure.timecode(label_at(written))
      stray = diagnose(question, none, answer)
      error = question.count_in(answer).map(count => count - question.target())
      expect stray == Stray { boundary: blamed_for(column), seam, slip }
        or is_tie(stray.slip, slip, question, written, error)
    }
  }
}

test "a slip in any column of a length is put at that column's borrow" (
  seed: u32,
  boundary: Boundary,
) {
  question = Question { ..sample(boundary, :long, seed), ask: :length, ending: :excluded }
  right = fields_of(question.rate, question.distance())
  expect sum_with(none, question) == right
  for column in Column.all {
    seam = carry_seam(question, column) else continue
    for slip in slips_in(column, question) {
      written = sum_with(slip, question) else continue
      if written == right { continue }
      answer = Figure.timecode(label_at(written))
      stray = diagnose(question, none, answer)
      error = question.count_in(answer).map(count => count - question.distance())
      expect stray == Stray { boundary: blamed_for(column), seam, slip }
        or is_tie(stray.slip, slip, question, written, error)
    }
  }
}

// This person does a programme sum in columns, and allows for just the labels that are skipped. As
// above, a slip that keeps them out of the last minute keeps them from its skip.
fn programme_with(slip: Slip?, question: Question) -> List<Int> {
  (rate, is_length) = (question.rate, question.ask == :length)
  (early, late) = (fields_of(rate, question.early), fields_of(rate, question.late))
  length = fields_of(rate, question.distance())
  skips =
    rate.skipped * (short_minutes_to(late) - short_minutes_to(early) - short_minutes_to(length))
  counts_end = if question.ending == :included and not question.ask.is_move { 1 } else { 0 }
  (from, sign, amount) = if is_length {
    (late, -1, early)
  } else if question.ask.looks_back {
    (late, -1, length)
  } else {
    (early, 1, length)
  }

  lost = carry_lost_by(slip)
  bases = bases_with(slip, rate)
  correction = skips - counts_end
  last_skip = if late[1] % 10 != 0 { rate.skipped } else { 0 }
  short = in_columns(from, sign, amount[..3] + [amount[3] + correction - last_skip], bases, lost)
  if sign == 1 and short[..2] == [late[0], late[1] - 1] { return short }
  in_columns(from, sign, amount[..3] + [amount[3] + correction], bases, lost)
}

fn short_minutes_to(fields: [Int]) -> Int {
  List.filled_by(60 * fields[0] + fields[1], before => before + 1).count(minute => minute % 10 != 0)
}

test "each slip in a programme sum's columns gives just the answer that the page says" (
  seed: u32,
  boundary: Boundary,
) {
  var rng = random.new(seed)
  question = programme_about(boundary, edit rng)
  expect question.is_right(:timecode(label_at(programme_with(none, question))))
  for miscount in possible_miscounts(question) {
    if not is_modeled(miscount.slip) { continue }
    expect miscount.answer(question) == :timecode(label_at(programme_with(miscount.slip, question)))
  }
}

// The mistakes that run through a programme, in the order that they're tried, and what's to blame.
fn programme_mistakes(rate: Rate) -> List<(Mistake, Boundary)> {
  if rate == :fps_29_97 { return [(Mistake { skips: 2 }, :rollover)] }
  if not rate.is_drop_frame() { return [] }
  [
    (Mistake { skips: 0 }, :skipped_labels),
    (Mistake { skips_tenths: true }, :tenth_minute),
    (Mistake { skips: if rate == :drop_59_94 { 2 } else { 4 } }, :skipped_labels),
    (Mistake { has_non_drop_lengths: true }, :skipped_labels),
  ]
}

// Walks from the given frame to the first new minute that's a tenth, or that isn't.
fn walk_to_minute(question: Question, is_tenth: Bool) -> Int {
  (rate, looks_back) = (question.rate, question.ask.looks_back)
  var seam = if looks_back { question.late } else { question.early + 1 }
  loop {
    minutes = label_of(rate, seam).minutes
    if minutes != label_of(rate, seam - 1).minutes and (minutes % 10 == 0) == is_tenth {
      return seam
    }

    seam += if looks_back { -1 } else { 1 }
  }
}

test "a mistake that's counted right through a programme is named, unless an earlier one fits" (
  seed: u32,
  boundary: Minute,
) {
  var rng = random.new(seed)
  question = programme_about(boundary, edit rng)
  var taken = [question.right_answer()].list()
  for (mistake, blamed) in programme_mistakes(question.rate) {
    answer = count_with(question, mistake) else continue
    if taken.has(answer) { continue }
    taken.push(answer)
    stray = diagnose(question, none, answer)
    expect stray.boundary == blamed and stray.seam == walk_to_minute(question, mistake.skips_tenths)
    expect stray.slip is some(:non_drop_length | :counted_by(_))
    expect (stray.slip == :non_drop_length) == mistake.has_non_drop_lengths
  }
}
