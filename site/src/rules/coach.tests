import ./helpers { drop_frame_step }

// Answers this many questions rightly, and returns why each was asked.
fn get_right(edit coach: Coach, count: Int) -> List<Plan> {
  var rng = random.new(1), plans = List<Plan>()
  for _ in 0..count {
    plan = coach.plan_next(edit rng)
    if plan.topic() is some(boundary) { coach.note_right(boundary) }
    plans.push(plan)
  }

  plans
}

test "someone who never slips meets every boundary at every level" {
  var coach = Coach()
  expect get_right(edit coach, 5) == Boundary.all.map(boundary => Plan.check(boundary))
  _ = get_right(edit coach, 10)
  expect Boundary.all.all(boundary => coach.skill(boundary) == Skill { streak: 3, right: 3 })
}

test "a slip brings three questions on its boundary, with an easier one among them" {
  var coach = Coach()
  coach.note_slip(:rollover, drop_frame_step())
  practice = Plan.practice(:rollover)
  expect get_right(edit coach, 5)
    == [practice, practice, :easier, practice, :check(:skipped_labels)]
}

test "the latest trouble comes first, and an earlier one is taken up afterward" {
  var coach = Coach()
  for boundary in [Boundary.end_frame, :rollover, :end_frame] {
    coach.note_slip(boundary, drop_frame_step())
  }

  expect coach.troubles == [:end_frame, :rollover]
  topics = get_right(edit coach, 8).filter_map(plan => plan.topic())
  expect topics == [:end_frame, :end_frame, :end_frame, :rollover, :rollover, :rollover]
  expect coach.troubles.is_empty()
}

test "the level rises with the streak, and a slip starts it again" {
  var coach = Coach(), rng = random.new(1)
  for level in Level.all {
    expect coach.level_for(:rollover, edit rng) == level
    coach.note_right(:rollover)
  }

  coach.note_slip(:rollover, drop_frame_step())
  expect coach.level_for(:rollover, edit rng) == :short
  expect coach.skill(:rollover)
    == Skill { streak: 0, right: 3, slips: 1, slipped_on: drop_frame_step().setting() }
}

test "a boundary is only solid after its third right answer" {
  var coach = Coach()
  for standing in [Standing.untried, :building, :building, :solid] {
    expect coach.standing(:rollover) == standing
    coach.note_right(:rollover)
  }
}

test "once every boundary is solid, any may be checked next, and mostly in a long sum" {
  var coach = Coach(), rng = random.new(1)
  _ = get_right(edit coach, 15)
  plans = get_right(edit coach, 100)
  expect Boundary.all.all(boundary => plans.has(:check(boundary)))
  levels = List.filled_by(300, _ => coach.level_for(:rollover, edit rng))
  expect levels.count(level => level == :long) > 150 and levels.has(:medium)
}
