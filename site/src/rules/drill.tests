import ./coach { Score, Skill }
import ./helpers { answer_rightly, between, drop_frame_step, episode, go_on, label }

test "a round ends after twelve questions, and the next keeps what the coach has learned" {
  var drill = Drill(), rng = random.new(1)
  for _ in 0..12 {
    expect not drill.is_round_over
    answer_rightly(edit drill)
    drill.move_on(edit rng)
  }

  expect drill.is_round_over and drill.score() == 12
  drill.start_next_round(edit rng)
  expect drill.round == 2 and drill.turns().size == 1 and not drill.is_round_over
  expect Boundary.all.sum(boundary => drill.coach.skill(boundary).right) == 12
}

test "fifteen right answers make all five boundaries solid" (seed: u32) {
  var drill = Drill(), rng = random.new(seed)
  for _ in 0..15 {
    answer_rightly(edit drill)
    go_on(edit drill, edit rng)
  }

  expect Boundary.all.all(boundary => drill.coach.standing(boundary) == :solid)
}

test "a slip is charged to the boundary where it strayed, and not to the question's topic" {
  var drill = Drill()
  drill.reply(Drill().current.question, :answered(label("00:00:59;30")))
  expect drill.coach.troubles == [:frame_carry]
  expect drill.coach.skill(:skipped_labels) == Skill {}
}

test "a slip is worked off by a few frames, then part of a second, then a sum in timecode" (
  seed: u32,
  trouble: Boundary,
) {
  var drill = Drill(), rng = random.new(seed)
  drill.current.reply = :asked_to_see
  drill.coach.note_slip(trouble, drop_frame_step())
  for _ in 0..5 {
    drill.move_on(edit rng)
    answer_rightly(edit drill)
  }

  [_, short, medium, easier, long, after] = drill.turns() else panic("there should be six turns")
  expect [short, medium, long].all(turn => turn.plan == :practice(trouble))
  expect easier.plan == :easier and after.plan is :check(_)
  expect short.question.distance()
    < 10
    <= medium.question.distance()
    < medium.question.rate.per_second
  expect long.question.distance() > 2 * long.question.rate.per_second
    and long.question.unit == :timecode
}

test "a wrong answer in practice that's blamed elsewhere breaks the row, and leaves its slip kept" {
  question = between(:drop_29_97, :move_later, "00:00:59;28", "00:01:00;05")
  (typed, troubles): (Text, List<Boundary>) = each(
    ("00:00:59;23", [:skipped_labels]),  // This goes the wrong way, which is no boundary's fault.
    ("00:00:59;03", [:frame_carry, :skipped_labels]),
  )

  slip = between(:drop_59_94, :last_frame, "00:00:59;59", "00:01:00;04", ending: :excluded)
  var coach = Coach()
  coach.note_slip(:skipped_labels, slip)
  for _ in 0..2 { coach.note_right(:skipped_labels, question) }
  var drill = Drill { current: Turn { plan: :practice(:skipped_labels), question }, coach }
  drill.reply(question, :answered(label(typed)))
  expect drill.coach.troubles == troubles
  expect drill.coach.skill(:skipped_labels)
    == Skill { streak: 0, right: 2, slips: 1, slipped_on: slip.setting() }
}

test "each trouble spot keeps its own slip into the next round, until it clears" (seed: u32) {
  carry = between(:fps_50, :move_later, "00:00:10:48", "00:00:11:02", ending: :excluded)
  clip = between(:fps_24, :length, "00:00:10:20", "00:00:11:05")
  var drill = Drill(), rng = random.new(seed)
  drill.current.reply = :asked_to_see
  drill.is_round_over = true
  drill.coach.note_slip(:frame_carry, carry)
  drill.coach.note_slip(:end_frame, clip)
  drill.start_next_round(edit rng)
  for _ in 0..8 {
    answer_rightly(edit drill)
    drill.move_on(edit rng)
  }

  for (trouble, slip) in [(Boundary.end_frame, clip), (Boundary.frame_carry, carry)] {
    asked = drill.earlier.filter(turn => turn.plan == :practice(trouble))
    expect asked.size == 3 and drill.coach.skill(trouble).slipped_on is none
    expect [asked[0], asked[2]].all(turn => turn.question.setting() == slip.setting())
  }
}

test "a wrong answer to a check breaks the three in a row too" {
  question = between(:drop_29_97, :move_later, "00:00:59;28", "00:01:00;05")
  typed = each("00:00:59;23", "00:00:59;03")  // One is no boundary's fault, and one is a carry's.

  var coach = Coach()
  for _ in 0..each(2, 3) { coach.note_right(:skipped_labels, question) }
  var drill = Drill { current: Turn { plan: :check(:skipped_labels), question }, coach }
  drill.reply(question, :answered(label(typed)))
  expect drill.coach.skill(:skipped_labels).streak == 0
  expect drill.coach.standing(:skipped_labels) == :building
}

type Step = right | wrong(Figure) | see | move_on | next_round

test "whatever is done, the drill reads back as it was saved" (seed: u32, steps: List<Step>) {
  var drill = Drill(), rng = random.new(seed)
  for step in steps {
    question = copy drill.current.question
    match step {
      :right => answer_rightly(edit drill)
      :wrong(figure) => drill.reply(question, :answered(figure))
      :see => drill.reply(question, :asked_to_see)
      :move_on => drill.move_on(edit rng)
      :next_round => drill.start_next_round(edit rng)
    }

    expect drill.earlier.all(turn => turn.reply != :waiting)
  }

  expect json.decode<Drill>(json.encode(drill)) == drill
}

test "a saved question that breaks the rules isn't loaded" {
  saved = json.encode(Drill())
  expect json.try_decode<Drill>(saved) is not none
  expect json.try_decode<Drill>(saved.replace("1799", "-1")) is none
  expect json.try_decode<Drill>(saved.replace("included", "excluded")) is none
}

test "a saved slip isn't loaded if its boundary can't be asked at its rate" {
  var drill = Drill()
  drill.coach.note_slip(
    each(Boundary.skipped_labels, :tenth_minute),
    between(:drop_59_94, :next_frame, "00:00:59;59", "00:01:00;04"),
  )
  saved = json.encode(drill)
  expect json.try_decode<Drill>(saved) == drill
  expect json.try_decode<Drill>(saved.replace("drop_59_94", "fps_25")) is none
}

test "a saved trap isn't loaded if it's another boundary's" {
  var drill = Drill()
  answer_rightly(edit drill)
  saved = json.encode(drill)
  expect json.try_decode<Drill>(saved) == drill
  expect json.try_decode<Drill>(saved.replace("four_skipped", "none_skipped")) is none
}

test "of two tabs that answer at once, only the first counts, even after the drill has moved on" {
  var drill = Drill(), rng = random.new(1)
  on_both_screens = copy drill.current.question
  answer_rightly(edit drill)
  drill.reply(on_both_screens, :asked_to_see)
  drill.move_on(edit rng)
  drill.reply(on_both_screens, :asked_to_see)
  drill.move_on(edit rng)
  expect drill.score() == 1 and drill.turns().size == 2 and drill.current.reply == :waiting
  expect drill.coach.troubles.is_empty()
}

test "a saved answer that's a negative count isn't loaded, since nobody can type one" {
  var drill = Drill()
  drill.reply(Drill().current.question, :answered(:frames(4242)))
  saved = json.encode(drill)
  expect json.try_decode<Drill>(saved) is not none
  expect json.try_decode<Drill>(saved.replace("4242", "-9223372036854775808")) is none
}

test "someone who's always right gets fifteen shorter questions, and then programme sums" (
  seed: u32,
) {
  var drill = Drill(), rng = random.new(seed)
  for number in 1..=24 {
    expect drill.current.question.is_programme() == (number > 15)
      and drill.current.plan is :check(_)
    answer_rightly(edit drill)
    go_on(edit drill, edit rng)
  }

  expect drill.coach.programmes == Score { right: 9, asked: 9 }
}

// Someone who's wholly solid, and is being asked the episode's length.
fn solid_at_episode(topic: Boundary, edit rng: Rng) -> Drill {
  var drill = Drill()
  for _ in 0..15 {
    answer_rightly(edit drill)
    go_on(edit drill, edit rng)
  }

  drill.current = Turn { plan: :check(topic), question: episode() }
  drill
}

// Gets everything right until all five are solid, and returns the questions on this boundary.
fn work_back(edit drill: Drill, boundary: Boundary, edit rng: Rng) -> List<Question> {
  var asked = List<Question>()
  while not drill.coach.is_wholly_solid() {
    go_on(edit drill, edit rng)
    if drill.current.plan.topic() == boundary { asked.push(drill.current.question) }
    answer_rightly(edit drill)
  }

  asked
}

test "Show me on a programme sum makes the third on its boundary one, at the same rate and ending" (
  seed: u32,
  topic: Boundary,
) {
  var rng = random.new(seed), drill = solid_at_episode(topic, edit rng)
  drill.reply(episode(), :asked_to_see)
  asked = work_back(edit drill, topic, edit rng)
  expect asked.map(question => question.is_programme()) == [false, false, true]
  expect asked[2].setting() == episode().setting()
  expect drill.coach.programmes == Score { right: 1, asked: 2 }

  // Once it has cleared, a slip in a shorter question is worked off as it always was.
  drill.coach.note_slip(topic, drop_frame_step())
  expect not work_back(edit drill, topic, edit rng).any(question => question.is_programme())
}

test "a later slip changes the rate and ending of the third, which is still a programme sum" (
  seed: u32,
) {
  slip = between(:drop_59_94, :next_frame, "00:00:59;59", "00:01:00;04")
  var rng = random.new(seed), drill = solid_at_episode(:skipped_labels, edit rng)
  drill.reply(episode(), :asked_to_see)
  drill.coach.note_slip(:skipped_labels, slip)
  third = work_back(edit drill, :skipped_labels, edit rng)[2]
  expect third.is_programme() and third.setting() == slip.setting()
}

test "a boundary that a programme sum tested, but wasn't blamed on, is made solid by shorter ones" (
  seed: u32,
) {
  var rng = random.new(seed), drill = solid_at_episode(:frame_carry, edit rng)
  drill.reply(episode(), :answered(label("00:22:30;10")))
  expect drill.coach.troubles == [:skipped_labels]
    and drill.coach.standing(:frame_carry) == :building
  asked = work_back(edit drill, :frame_carry, edit rng)
  expect asked.map(question => question.is_programme()) == [false, false, false]
}

test "a save isn't loaded if it needs a programme sum with no slip, or has more right than asked" {
  var drill = Drill()
  answer_rightly(edit drill)
  saved = json.encode(drill)
  (sound, damaged) = each(
    (`"needs_programme":false`, `"needs_programme":true`),
    (`"right":0,"asked":0`, `"right":1,"asked":0`),
  )

  expect saved.contains(sound) and json.try_decode<Drill>(saved.replace(sound, damaged)) is none
}
