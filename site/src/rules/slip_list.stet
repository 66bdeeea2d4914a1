// Lists the slips that could be made in a question, each at its seam, in the order that they're
// tried.
import ./boundary { crosses_one_drop_frame_minute, is_crossed_at, is_near_target_at, seam_of }
import ./column { Column, the_column_wraps_on_each_side, the_wraps_enclose_a_cycle }
import ./forgotten_carry { ForgottenCarry, a_carry_is_crossed_or_near }
import ./habit { Habit }
import ./longhand { longhand_of }
import ./question { Question }
import ./rate { Rate }
import ./slip { Miscount, Slip }
import ./timecode { Field, label_of, minute_starts_at, place_follows_label, place_of }

// The slips that could be made in a question, with the likelier ones first.
pub fn possible_miscounts(question: Question) -> List<Miscount> {
  claim every miscount in result { can_be_made(miscount, question) }
  claim every miscount in result { not miscount.overlooks(question.rate, question.origin()) }
  claim every miscount in result {
    question.ask != :length or not miscount.overlooks(question.rate, question.late)
  }

  claim starts_in_order(result, question)
  claim has_each_columns_carry(result, question)

  listed = usual_miscounts(question)
  prove if not question.is_programme() and seam_of(question, :skipped_labels) is some(seam) {
    not overlooks_given(Miscount { slip: :skipped(0), seam }, question)
  }

  that_fit_the_figures(listed, question)
}

fn that_fit_the_figures(listed: [Miscount], question: Question) -> List<Miscount> {
  claim every miscount in result {
    listed.has(miscount) and not overlooks_given(miscount, question)
  }

  claim every miscount in listed { result.has(miscount) or overlooks_given(miscount, question) }
  claim starts_alike(result, listed, question)

  var kept = List<Miscount>()
  for at, miscount in listed {
    invariant every earlier in kept {
      listed.has(earlier) and not overlooks_given(earlier, question)
    }

    invariant every seen in listed[..at] { kept.has(seen) or overlooks_given(seen, question) }
    invariant kept.size <= at and starts_alike(kept, listed[..at], question)

    if not overlooks_given(miscount, question) { kept.push(miscount) }
  }

  kept
}

spec fn starts_alike(kept: [Miscount], listed: [Miscount], question: Question) -> Bool {
  if listed.is_empty() or overlooks_given(listed[0], question) { return true }
  kept.get(0) == listed[0]
    and (listed.size < 2 or overlooks_given(listed[1], question) or kept.get(1) == listed[1])
}

// The end frame comes first, and skips that are ignored come next.
spec fn starts_in_order(miscounts: [Miscount], question: Question) -> Bool {
  next = miscounts.get(if question.ask.is_move { 0 } else { 1 })
  (question.ask.is_move or miscounts.first()?.slip == :other_ending)
    and if question.is_programme() {
      not question.rate.is_drop_frame() or next?.slip == :counted_by(:never_skips)
    } else if seam_of(question, :skipped_labels) is some(seam) {
      next == Miscount { slip: :skipped(0), seam }
    } else {
      true
    }
}

fn usual_miscounts(question: Question) -> List<Miscount> {
  claim every miscount in result { can_be_made(miscount, question) }
  claim starts_in_order(result, question)
  claim has_each_columns_carry(result, question)

  var found = List<Miscount>()
  if seam_of(question, :end_frame) is some(seam) {
    found.push(Miscount { slip: :other_ending, seam })
  }

  found += slips_over_programme(question)
  if seam_of(question, :rollover) is some(seam) {
    proof if not question.is_programme() and seam_of(question, :skipped_labels) is some(skip) {
      crosses_one_drop_frame_minute(question, seam, skip)
    }

    found += habits_over_minutes(question) + slips_at_minute(question, seam)
  }

  found += slips_at_hour(question)
  if seam_of(question, :frame_carry) is some(seam) { found += slips_at_second(question, seam) }
  found += carries_forgotten_in_columns(question)

  first_step = if question.ask.looks_back { question.late } else { question.early + 1 }
  if question.ask.is_move {
    found.push(Miscount { slip: :counted_origin, seam: first_step })
  }

  if question.ask != :length { found.push(Miscount { slip: :wrong_way, seam: first_step }) }
  found
}

// Each slip is put at a seam where it could be made.
pub spec fn can_be_made(miscount: Miscount, question: Question) -> Bool {
  (rate, seam) = (question.rate, miscount.seam)
  is_first_step = seam == if question.ask.looks_back { question.late } else { question.early + 1 }
  match miscount.slip {
    :other_ending => not question.ask.is_move and is_crossed_at(question, :end_frame, seam)
    :counted_origin => question.ask.is_move and is_first_step
    :wrong_way => question.ask != :length and is_first_step
    :skipped(labels) => is_crossed_at(question, :rollover, seam)
      and labels <= 4
      and labels != label_of(rate, seam).frames
    :kept_skipping(habit) => is_crossed_at(question, :rollover, seam)
      and habit.skips == 2
      and is_first_skip(habit, question, seam)
    :counted_by(habit) => question.is_programme()
      and is_wrong_at(rate, habit)
      and is_first_minute(question, not habit.spares_tenths, seam)
    :non_drop_length =>
      question.is_programme() and rate.is_drop_frame() and is_first_minute(question, false, seam)
    :forgot_carry(carry) if miscount.slip.is_off_film() =>
      is_near_target_at(question, carry.column.boundary(), seam)
    :forgot_carry(carry) => wraps_at(question, carry.column, seam)
      and carry.is_borrow == (question.ask == :length or question.ask.looks_back)
    :wrong_base(column, base) => wraps_at(question, column, seam)
      and base != column.base(rate)
      and (base == 100 or (column == :frames and 23 <= base <= 61))
  }
}

spec fn wraps_at(question: Question, column: Column, seam: Int) -> Bool {
  is_crossed_at(question, column.boundary(), seam)
    and (column != :minutes or label_of(question.rate, seam).minutes == 0)
}

// A habit that spares the nearest minute skips at the one beyond it.
spec fn is_first_skip(habit: Habit, question: Question, seam: Int) -> Bool {
  length = question.rate.per_minute()
  minute = seam / length
  nearest = if question.ask.looks_back {
    question.late / length
  } else {
    question.early / length + 1
  }

  not question.rate.is_drop_frame()
    and seam % length == 0
    and habit.skips_at(minute)
    and (minute == nearest or ((minute - nearest).abs() == 1 and not habit.skips_at(nearest)))
}

// A habit is wrong about the tenth minutes, or else about all the others.
spec fn is_wrong_at(rate: Rate, habit: Habit) -> Bool {
  if not rate.is_drop_frame() { return rate == :fps_29_97 and habit == :like_drop_frame }
  (habit.skips == rate.skipped) != habit.spares_tenths
}

// Counting from the question's origin, the seam starts the first minute that's a tenth, or else the
// first that isn't.
spec fn is_first_minute(question: Question, is_tenth: Bool, seam: Int) -> Bool {
  if not is_crossed_at(question, :rollover, seam) { return false }
  rate = question.rate
  minute = place_of(rate, seam) / rate.per_minute()
  given = place_of(rate, question.origin()) / rate.per_minute()
  nearest = if question.ask.looks_back { given } else { given + 1 }
  passed = (minute - nearest).abs()
  if is_tenth { return minute % 10 == 0 and passed < 10 }
  minute % 10 != 0 and passed == if nearest % 10 == 0 { 1 } else { 0 }
}

// Nobody skips a label that the question itself shows.
fn overlooks_given(miscount: Miscount, question: Question) -> Bool {
  claim result or not miscount.overlooks(question.rate, question.origin())
  claim result or question.ask != :length or not miscount.overlooks(question.rate, question.late)
  claim if miscount.slip is :other_ending | :counted_by(:never_skips) { not result }
  claim if miscount.slip is :forgot_carry(_) { not result }

  rate = question.rate
  miscount.overlooks(rate, question.origin())
    or if question.ask == :length {
      miscount.overlooks(rate, question.target())
    } else {
      miscount.slip is :counted_by(_) and miscount.overlooks(rate, question.distance())
    }
}

// The slips that run right through a programme, in the order that they're tried.
table programme_slips(rate: Rate) -> List<Slip> {
  :drop_29_97 => [:counted_by(:never_skips), :counted_by(:every_minute), :counted_by(:skips_four), :non_drop_length]
  :drop_59_94 => [:counted_by(:never_skips), :counted_by(:four_every_minute), :counted_by(:like_drop_frame), :non_drop_length]
  :fps_29_97  => [:counted_by(:like_drop_frame)]
  else        => []
}

fn slips_over_programme(question: Question) -> List<Miscount> {
  claim every miscount in result { can_be_made(miscount, question) }
  claim question.is_programme() or result.is_empty()
  claim if question.is_programme() and question.rate.is_drop_frame() {
    result.first()?.slip == :counted_by(:never_skips)
  }

  if not question.is_programme() { return [] }
  programme_slips(question.rate).filter_map(slip => {
    is_tenth = slip is :counted_by(habit) and not habit.spares_tenths
    Miscount { slip, seam: try first_minute(question, is_tenth) }
  })
}

fn first_minute(question: Question, is_tenth: Bool) -> Int? {
  claim if result is some(seam) { is_first_minute(question, is_tenth, seam) }
  claim if question.is_programme() and not is_tenth { result is not none }

  rate = question.rate
  first = place_of(rate, question.early) / rate.per_minute() + 1
  last = place_of(rate, question.late) / rate.per_minute()
  minute = match (question.ask.looks_back, is_tenth) {
    (false, false) => if first % 10 == 0 { first + 1 } else { first }
    (true, false) => if last % 10 == 0 { last - 1 } else { last }
    (false, true) => first.ceil_div(10) * 10
    (true, true) => last / 10 * 10
  }

  proof {
    place_follows_label(rate, question.early)
    place_follows_label(rate, question.late)
  }

  if not (first <= minute <= last) { return none }
  proof {
    minute_starts_at(rate, minute)
    place_follows_label(rate, rate.start_of_minute(minute))
  }

  prove question.early < rate.start_of_minute(minute) <= question.late
  prove place_of(rate, rate.start_of_minute(minute)) / rate.per_minute() == minute
  rate.start_of_minute(minute)
}

// Only a slow rate is mistaken for drop-frame. Over a single minute, a habit is just one skip.
fn habits_over_minutes(question: Question) -> List<Miscount> {
  claim if question.rate.is_drop_frame() { result.is_empty() }
  claim every miscount in result { can_be_made(miscount, question) }

  rate = question.rate
  (first, last) = (question.early / rate.per_minute() + 1, question.late / rate.per_minute())
  if rate.is_drop_frame() or not rate.runs_slow or last <= first { return [] }
  (nearest, next) = if question.ask.looks_back { (last, last - 1) } else { (first, first + 1) }
  [Habit.like_drop_frame, :every_minute].map(habit => Miscount {
    slip: :kept_skipping(habit),
    seam: (if habit.skips_at(nearest) { nearest } else { next }) * rate.per_minute(),
  })
}

fn slips_at_minute(question: Question, seam: Int) -> List<Miscount> {
  proved require is_crossed_at(question, :rollover, seam)
  claim every miscount in result { can_be_made(miscount, question) }
  claim if is_crossed_at(question, :skipped_labels, seam) {
    result.first() == Miscount { slip: :skipped(0), seam }
  }

  rate = question.rate
  after = label_of(rate, seam)
  skips: List<Field> = if rate.is_drop_frame() {
    [0, 2, 4]
  } else if rate.runs_slow {
    [2]
  } else {
    []
  }

  var slips = skips.filter(labels => labels != after.frames).map(labels => Slip.skipped(labels))
  if Column.seconds.needs_carry(question) {
    slips += [forgotten_in_counting(question, :seconds), :wrong_base(:seconds, 100)]
  }

  slips.map(slip => Miscount { slip, seam })
}

// The hour that's nearest the answer needn't be the minute that's nearest it.
fn slips_at_hour(question: Question) -> List<Miscount> {
  claim every miscount in result { can_be_made(miscount, question) }

  if not Column.minutes.needs_carry(question) { return [] }
  hour = question.rate.per_hour()
  seam = hour
    * if question.ask.looks_back { question.early / hour + 1 } else { question.late / hour }
  proof {
    place_follows_label(question.rate, question.early)
    place_follows_label(question.rate, question.late)
  }

  prove question.early / hour < question.late / hour
  prove question.early < seam <= question.late
  proof minute_starts_at(question.rate, seam / hour * 60)
  slips = [forgotten_in_counting(question, :minutes), :wrong_base(:minutes, 100)]
  slips.map(slip => Miscount { slip, seam })
}

fn slips_at_second(question: Question, seam: Int) -> List<Miscount> {
  proved require is_crossed_at(question, :frame_carry, seam)
  claim every miscount in result { can_be_made(miscount, question) }

  if not Column.frames.needs_carry(question) { return [] }
  right = question.rate.per_second
  shown = highest_frames_shown(question)
  bases = [right + 1, 100, 30, 25, 24, 60, 50, right - 1].filter(
    base => base != right and base > shown and not carries_twice(question, base)
  )
  slips =
    [forgotten_in_counting(question, :frames)] + bases.map(base => Slip.wrong_base(:frames, base))
  slips.map(slip => Miscount { slip, seam })
}

fn forgotten_in_counting(question: Question, column: Column) -> Slip {
  :forgot_carry(ForgottenCarry { column, is_borrow: question.subtracts(), lapse: :in_counting })
}

fn carries_forgotten_in_columns(question: Question) -> List<Miscount> {
  claim every miscount in result { can_be_made(miscount, question) }
  claim has_each_columns_carry(result, question)

  var found = List<Miscount>()
  if carry_forgotten_in_column(question, :minutes) is some(miscount) { found.push(miscount) }
  if carry_forgotten_in_column(question, :seconds) is some(miscount) { found.push(miscount) }
  if carry_forgotten_in_column(question, :frames) is some(miscount) { found.push(miscount) }
  found
}

spec fn has_each_columns_carry(miscounts: [Miscount], question: Question) -> Bool {
  every column: Column {
    if carry_forgotten_in_column(question, column) is some(miscount) { miscounts.has(miscount) }
  }
}

// Forgetting what this column carries or borrows, when two timecodes are added or subtracted.
pub fn carry_forgotten_in_column(question: Question, column: Column) -> Miscount? {
  claim if result is some(miscount) { can_be_made(miscount, question) }

  if not question.has_columns() { return none }
  sum = longhand_of(question)
  carry = sum.carry_from(column)

  // Only the end frame's 1 makes a carry against the sum's sign. A shorter sum is shown no longhand
  // to follow, so its other carries can only be forgotten in counting.
  if carry == 0 or (carry == sum.sign and not question.is_programme()) { return none }
  target = question.target()
  (before, after) = column.wraps_around(question.rate, target)
  proof {
    the_column_wraps_on_each_side(column, question.rate, target)
    the_wraps_enclose_a_cycle(column, question.rate, target, question.origin())
    a_carry_is_crossed_or_near(question, column, carry)
  }

  // The film doesn't make the end frame's carry, or one that the correction undoes. For frames, the
  // film's last new second is still near enough to count from.
  is_undone = column != :frames and question.ask != :length and column.extra_wraps_in(question) < 1
  forgotten = ForgottenCarry { column, is_borrow: carry < 0, lapse: :in_longhand }
  if carry != sum.sign or is_undone {
    seam = if after - target <= target - before { after } else { before }
    return Miscount { slip: :forgot_carry(ForgottenCarry { ..forgotten, lapse: :off_film }), seam }
  }

  Miscount {
    slip: :forgot_carry(forgotten),
    seam: if question.ask.looks_back { after } else { before },
  }
}

// Nobody takes a second to have 25 frames if the question shows a frame numbered :28. The rule is
// to look at the frame that the counting starts from, and only in a programme sum at the length or
// the move too. So at 50 fps, a length of 00:10:03:32 rules out 30 frames to a second, and one of
// 00:00:03:32 doesn't.
fn highest_frames_shown(question: Question) -> Int {
  given = label_of(question.rate, question.origin()).frames
  if question.ask == :length or not question.is_programme() { return given }
  max(given, label_of(question.rate, question.distance()).frames)
}

// With too few frames to a second, a sum can carry two seconds, which isn't a slip at one seam.
// The rule is that this never rules out a slip when a shorter question asks for a length. Its
// columns borrow at most once, since its start's frames are below the base. A skip can still take
// the answer into another second, and then the slip is named all the same.
fn carries_twice(question: Question, base: Int) -> Bool {
  if question.ask == :length and not question.is_programme() { return false }
  reached = label_of(question.rate, question.right_count()).frames
  missing = question.rate.per_second - base
  if question.subtracts() { reached < missing } else { reached + missing >= base }
}

// A move has no clip's edge to cross, though counting its origin is practiced with the end frame.
pub proof fn blames_a_crossed_boundary(miscount: Miscount, question: Question) {
  require can_be_made(miscount, question) and not miscount.slip.is_off_film()
  claim question.early <= miscount.seam <= question.late + 1
  claim if miscount.slip != :counted_origin and miscount.boundary(question.rate) is some(boundary) {
    is_crossed_at(question, boundary, miscount.seam)
  }
}
