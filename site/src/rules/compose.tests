fn sample(boundary: Boundary, level: Level) -> List<Question> {
  var rng = random.new(7)
  List.filled_by(300, _ => question_about(boundary, level, edit rng))
}

test "a question about a carry or the end frame has no new minute to distract from it" {
  for question in sample(each(Boundary.frame_carry, :end_frame), each(Level.all)) {
    expect seam_of(question, :rollover) is none
  }
}

test "a long question needs a carry in its frames column" {
  for question in sample(each(Boundary.all), :long) {
    expect label_of(question.rate, question.late).frames
      < label_of(question.rate, question.early).frames
  }
}

test "the questions cover every rate, every ask and both endings" {
  questions = sample(:frame_carry, :short) + sample(:frame_carry, :long)
  expect Rate.all.all(rate => questions.any(question => question.rate == rate))
  expect Ask.all.all(ask => questions.any(question => question.ask == ask))
  lengths = questions.filter(question => question.ask == :length)
  expect Ending.all.all(ending => lengths.any(question => question.ending == ending))
}

test "each level reaches further than the one before" {
  boundary = each(Boundary.all)
  expect sample(boundary, :short).all(question => question.distance() < 10)
  expect sample(boundary, :medium).all(question => question.distance() < question.rate.per_second)
  expect sample(boundary, :long).all(question => question.distance() > question.rate.per_second)
}

fn running_ms(question: Question) -> Int {
  question.distance() * (if question.rate.runs_slow { 1001 } else { 1000 })
    / question.rate.per_second
}

test "the shortest question at a level is longer than any at the one before, whatever their rates" {
  boundary = each(Boundary.all)
  (lower, higher) = each((Level.short, Level.medium), (:medium, :long))
  (before, after) = (sample(boundary, lower), sample(boundary, higher))
  longest = before.map(question => question.distance()).max() else panic("there's no sample")
  slowest = before.map(running_ms).max() else panic("there's no sample")
  expect after.all(question => question.distance() > longest)
  expect after.all(question => running_ms(question) > slowest)
}
