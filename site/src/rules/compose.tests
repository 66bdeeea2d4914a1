fn sample(boundary: Boundary, level: Level, focus: Focus = :free) -> List<Question> {
  var rng = random.new(7)
  List.filled_by(300, _ => question_about(boundary, level, edit rng, focus: focus))
}

test "a question about a carry or the end frame has no new minute to distract from it" {
  for question in sample(each(Boundary.frame_carry, :end_frame), each(Level.all)) {
    expect seam_of(question, :rollover) is none
  }
}

test "a long question needs a carry in its frames column" {
  for question in sample(each(Boundary.all), :long) {
    expect label_of(question.rate, question.late).frames
      < label_of(question.rate, question.early).frames
  }
}

table rates_for(boundary: Boundary) -> List<Rate> {
  :skipped_labels or :tenth_minute => [:drop_29_97, :drop_59_94]
  :rollover                        => [:fps_23_976, :fps_24, :fps_25, :fps_29_97, :fps_50]
  :frame_carry or :end_frame       => [:fps_23_976, :fps_24, :fps_25, :fps_29_97, :drop_29_97, :fps_50, :drop_59_94]
}

fn asks_for(boundary: Boundary, level: Level) -> List<Ask> {
  if boundary == :end_frame { return [:length, :end, :start] }
  if level == :short {
    return [:next_frame, :last_frame, :move_later, :move_earlier]
  }

  [:length, :end, :start, :move_later, :move_earlier]
}

test "each boundary is met at all of its rates, with each ask and ending, at every level" {
  (boundary, level) = (each(Boundary.all), each(Level.all))
  questions = sample(boundary, level)
  expect Rate.all.filter(rate => questions.any(question => question.rate == rate))
    == rates_for(boundary)
  expect Ask.all.filter(ask => questions.any(question => question.ask == ask))
    == asks_for(boundary, level)
  for ask in asks_for(boundary, level) {
    if ask is :next_frame | :last_frame { continue }
    expect Ending.all.all(
      ending => questions.any(question => question.ask == ask and question.ending == ending)
    )
  }
}

test "a question at a slip's rate and ending still has each ask that goes with that ending" {
  (boundary, level, ending) = (each(Boundary.all), each(Level.all), each(Ending.all))
  questions = sample(boundary, level, focus: :setting(Setting { rate: :drop_59_94, ending }))
  unsound = if ending == :included { Ask.last_frame } else { :next_frame }
  expect Ask.all.filter(ask => questions.any(question => question.ask == ask))
    == asks_for(boundary, level).filter(ask => ask != unsound)
}

test "a long rollover in drop-frame is under a minute, and still needs a carry in its frames" {
  (rate, ending) = (each(Rate.drop_29_97, :drop_59_94), each(Ending.all))
  for question in sample(:rollover, :long, focus: :setting(Setting { rate, ending })) {
    expect running_ms(question) < 60_000
    expect label_of(rate, question.late).frames < label_of(rate, question.early).frames
  }
}

test "a question that's made for a trap still has each ask" {
  (trap, level) = (each(Trap.all), each(Level.medium, :long))
  questions = sample(trap.boundary, level, focus: :trap(trap))
  expect Ask.all.filter(ask => questions.any(question => question.ask == ask))
    == asks_for(trap.boundary, level)
}

// The labels just after the seams that a boundary's questions are built on.
fn seam_labels(boundary: Boundary, level: Level) -> List<Label> {
  sample(boundary, level).map(
    question => label_of(question.rate, seam_of(question, boundary) else panic("it isn't crossed"))
  )
}

test "labels are skipped by twos and by fours, at each of the nine short minutes" {
  labels = seam_labels(:skipped_labels, each(Level.all))
  expect Set.of(labels.map(label => label.frames)) == Set.of([2, 4])
  expect Set.of(labels.map(label => label.minutes % 10)) == Set.of([1, 2, 3, 4, 5, 6, 7, 8, 9])
}

test "every tenth minute comes up, and a rollover is sometimes a new hour" {
  level = each(Level.all)
  expect Set.of(seam_labels(:tenth_minute, level).map(label => label.minutes))
    == Set.of([0, 10, 20, 30, 40, 50])
  new_hours = seam_labels(:rollover, level).count(label => label.minutes == 0)
  expect 30 <= new_hours <= 150
}

test "easier questions come at every rate, in both directions" {
  var rng = random.new(7)
  questions = List.filled_by(300, _ => easy_question(edit rng))
  expect Rate.all.all(rate => questions.any(question => question.rate == rate))
  expect Set.of(questions.map(question => question.ask)) == Set.of([Ask.move_later, :move_earlier])
}

fn running_ms(question: Question) -> Int {
  question.distance() * (if question.rate.runs_slow { 1001 } else { 1000 })
    / question.rate.per_second
}

test "the shortest question at a level is longer than any at the one before, whatever their rates" {
  boundary = each(Boundary.all)
  (lower, higher) = each((Level.short, Level.medium), (:medium, :long))
  (before, after) = (sample(boundary, lower), sample(boundary, higher))
  longest = before.map(question => question.distance()).max() else panic("there's no sample")
  slowest = before.map(running_ms).max() else panic("there's no sample")
  expect after.all(question => question.distance() > longest)
  expect after.all(question => running_ms(question) > slowest)
}

test "the first question about the end frame has no carry, and the later ones do" {
  level = each(Level.all)
  for question in sample(:end_frame, level) {
    expect (seam_of(question, :frame_carry) is none) == (level == :short)
  }
}

test "a long rollover can span several minutes" {
  expect sample(:rollover, :long)
    .any(question => question.distance() > 3 * 60 * question.rate.per_second)
}
