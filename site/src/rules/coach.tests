import ./compose { question_about }
import ./helpers { between, drop_frame_step }

fn get_one_right(edit coach: Coach, boundary: Boundary, edit rng: Rng) -> Question {
  level = coach.level_for(boundary)
  question = question_about(boundary, level, edit rng, focus: coach.skill(boundary).focus())
  coach.note_right(boundary, question)
  question
}

// Answers this many questions rightly, and returns why each was asked.
fn get_right(edit coach: Coach, count: Int) -> List<Plan> {
  var rng = random.new(1), plans = List<Plan>()
  for _ in 0..count {
    plan = coach.plan_next(edit rng)
    if plan.topic() is some(boundary) { _ = get_one_right(edit coach, boundary, edit rng) }
    plans.push(plan)
  }

  plans
}

test "someone who never slips meets every boundary at every level" {
  var coach = Coach()
  expect get_right(edit coach, 5) == Boundary.all.map(boundary => Plan.check(boundary))
  _ = get_right(edit coach, 10)
  expect Boundary.all.all(boundary => coach.skill(boundary) == Skill { streak: 3, right: 3 })
}

test "a slip brings three questions on its boundary, with an easier one among them" {
  var coach = Coach()
  coach.note_slip(:rollover, drop_frame_step())
  practice = Plan.practice(:rollover)
  expect get_right(edit coach, 5)
    == [practice, practice, :easier, practice, :check(:skipped_labels)]
}

test "the latest trouble comes first, and an earlier one is taken up afterward" {
  var coach = Coach()
  for boundary in [Boundary.end_frame, :rollover, :end_frame] {
    coach.note_slip(boundary, drop_frame_step())
  }

  expect coach.troubles == [:end_frame, :rollover]
  topics = get_right(edit coach, 8).filter_map(plan => plan.topic())
  expect topics == [:end_frame, :end_frame, :end_frame, :rollover, :rollover, :rollover]
  expect coach.troubles.is_empty()
}

test "the level rises with the streak, and a slip starts it again" {
  var coach = Coach()
  for level in Level.all {
    expect coach.level_for(:rollover) == level
    coach.note_right(:rollover, drop_frame_step())
  }

  coach.note_slip(:rollover, drop_frame_step())
  expect coach.level_for(:rollover) == :short
  expect coach.skill(:rollover)
    == Skill { streak: 0, right: 3, slips: 1, slipped_on: drop_frame_step().setting() }
}

// The three in a row on a boundary that each of many people is asked, after this slip if there is
// one.
fn rows_on(boundary: Boundary, slip: Question? = none) -> List<List<Question>> {
  var rng = random.new(7)
  List.filled_by(300, _ => {
    var coach = Coach()
    if slip is some(question) { coach.note_slip(boundary, question) }
    List.filled_by(3, _ => get_one_right(edit coach, boundary, edit rng))
  })
}

fn rates_at(rows: [List<Question>], at: Int) -> Int { Set.of(rows.map(row => row[at].rate)).size }

fn endings_at(rows: [List<Question>], at: Int) -> Int {
  Set.of(rows.map(row => row[at].ending)).size
}

test "with no slip, a pair of traps comes in each of the six orders that has both" {
  rates = Set.of(rows_on(:skipped_labels).map(row => row.map(question => question.rate)))
  endings = Set.of(rows_on(:end_frame).map(row => row.map(question => question.ending)))
  expect rates.size == 6 and endings.size == 6
}

test "with no slip, each of the three comes at all of its boundary's rates and with both endings" {
  (boundary, rates) = each(
    (Boundary.skipped_labels, 2),
    (:frame_carry, 7),
    (:end_frame, 7),
    (:rollover, 5),
    (:tenth_minute, 2),
  )
  rows = rows_on(boundary)
  for at in 0..3 {
    expect rates_at(rows, at) == rates and endings_at(rows, at) == 2
  }
}

test "after a slip, the second of the three varies in all that its trap leaves free" {
  (boundary, rates, endings) = each(
    (Boundary.skipped_labels, 1, 2),
    (:frame_carry, 7, 2),
    (:end_frame, 7, 1),
    (:rollover, 1, 2),
    (:tenth_minute, 2, 2),
  )
  rows = rows_on(boundary, slip: drop_frame_step())
  expect rates_at(rows, 1) == rates and endings_at(rows, 1) == endings
}

test "after a slip at 29.97 non-drop, the first can meet the trap and leave the second free" {
  slip = between(:fps_29_97, :next_frame, "00:00:59:29", "00:01:00:00")
  expect rates_at(rows_on(:rollover, slip: slip), 1) == 5
}

test "a boundary is only solid after its third right answer" {
  var coach = Coach()
  for standing in [Standing.untried, :building, :building, :solid] {
    expect coach.standing(:rollover) == standing
    coach.note_right(:rollover, drop_frame_step())
  }
}

test "once every boundary is solid, any may be checked next, and in a programme sum" {
  var coach = Coach()
  _ = get_right(edit coach, 14)
  expect not Boundary.all.any(boundary => coach.is_programme_due(boundary))
  _ = get_right(edit coach, 1)
  plans = get_right(edit coach, 100)
  expect Boundary.all.all(
    boundary => plans.has(:check(boundary)) and coach.is_programme_due(boundary)
  )
}
