// Rules about several questions in a row. A claim can't make a call that edits, so each rule is a
// function that plays the drill with the same calls as the page's buttons, and any replies at all.
// The page never calls these.
import random { Rng }
import ./boundary { Boundary, seam_of }
import ./coach { Skill }
import ./compose { Level, has_level, is_longer }
import ./drill { Drill, Reply, Turn, has_learned, suits_plan }
import ./question { Question, drop_frame_gets_it_wrong }
import ./trap { Trap }

type Given = Reply where it != :waiting

// Goes on to the next question, through the round's results if they come first, and replies to it.
fn play_turn(edit drill: Drill, reply: Given, edit rng: Rng) -> Turn {
  proved require not drill.is_round_over
  claim result == drill.current and result.reply == reply and not drill.is_round_over
  claim every boundary: Boundary { has_learned(result, boundary, old drill.coach, drill.coach) }
  claim if old drill.current.reply == :waiting {
    result == Turn { ..old drill.current, reply }
  } else {
    suits_plan(result, old drill.coach)
  }

  drill.move_on(edit rng)
  drill.start_next_round(edit rng)
  question = copy drill.current.question
  drill.reply(question, reply)
  drill.current
}

// Of any three questions in a row that are asked while there's trouble, one is easier, and the
// other two practice what was then the latest trouble.
pub fn one_in_three_is_easier(take drill: Drill, replies: [Given; 3], edit rng: Rng) -> Bool {
  require drill.current.reply != :waiting and not drill.is_round_over
  claim result

  var easier = 0, practiced = 0
  for reply in replies {
    latest = drill.coach.troubles.first() else return true
    plan = play_turn(edit drill, reply, edit rng).plan
    if plan == :easier { easier += 1 }
    if plan == :practice(latest) { practiced += 1 }
  }

  easier == 1 and practiced == 2
}

// The page shows a streak as so many "in a row". It's never more than the questions on its boundary
// that have been right since the last wrong one, whatever they were asked for.
pub fn a_streak_is_in_a_row(
  take drill: Drill,
  boundary: Boundary,
  replies: [Given],
  edit rng: Rng,
) -> Bool {
  require drill.current.reply != :waiting and not drill.is_round_over
  claim result

  var in_a_row: Int = drill.coach.skill(boundary).streak
  for reply in replies {
    invariant drill.current.reply != :waiting and not drill.is_round_over
    invariant drill.coach.skill(boundary).streak <= in_a_row

    turn = play_turn(edit drill, reply, edit rng)
    if turn.plan.topic() == boundary {
      in_a_row = if turn.is_right() { in_a_row + 1 } else { 0 }
    }
  }

  drill.coach.skill(boundary).streak <= in_a_row
}

// However long it takes after a slip, and whatever else is asked in between, the last three
// questions on a trouble spot before it clears were all answered rightly, and each was longer than
// the last.
pub fn three_in_a_row_clear_trouble(
  take drill: Drill,
  trouble: Boundary,
  replies: [Given],
  edit rng: Rng,
) -> ProofOnly<Bool> {
  require drill.current.reply != :waiting and not drill.is_round_over
  require drill.coach.troubles.has(trouble) and drill.coach.skill(trouble).streak == 0
  claim result

  var asked = List<Turn>()
  for reply in replies {
    invariant drill.current.reply != :waiting and not drill.is_round_over
    invariant drill.coach.troubles.has(trouble)
    invariant ends_with_streak(asked, drill.coach.skill(trouble).streak)

    turn = play_turn(edit drill, reply, edit rng)
    if turn.plan.topic() == trouble { asked.push(turn) }
    if not drill.coach.troubles.has(trouble) { return proof_only(ends_with_three_rising(asked)) }
  }

  proof_only(true)
}

spec fn ends_with_three_rising(asked: [Turn]) -> Bool {
  if asked.size < 3 { return false }
  (first, second, third) = (asked[asked.size - 3], asked[asked.size - 2], asked[asked.size - 1])
  first.is_right()
    and second.is_right()
    and third.is_right()
    and is_longer(second.question, first.question)
    and is_longer(third.question, second.question)
}

// An unfinished streak stands for the latest questions, one at each level so far.
spec fn ends_with_streak(asked: [Turn], streak: Int) -> Bool {
  from = asked.size - streak
  from >= 0
    and streak < 3
    and (streak < 1 or is_right_at(asked[from], :short))
    and (streak < 2 or is_right_at(asked[from + 1], :medium))
}

spec fn is_right_at(turn: Turn, level: Level) -> Bool {
  turn.is_right() and has_level(turn.question, level)
}

// A trouble spot never clears until the first and the third of its three in a row were right at the
// rate, and with the ending, of the latest question that was blamed on it. That question may have
// been asked for any reason, and anything may happen in between.
pub fn practice_goes_back_to_the_slip(
  take drill: Drill,
  trouble: Boundary,
  replies: [Given],
  edit rng: Rng,
) -> ProofOnly<Bool> {
  require not drill.is_round_over
  claim result

  var slipped: Question? = none, asked = List<Turn>()
  for reply in replies {
    invariant if slipped is some(slip) {
      streak = drill.coach.skill(trouble).streak
      drill.current.reply != :waiting
        and drill.coach.troubles.has(trouble)
        and drill.coach.skill(trouble).slipped_on == slip.setting()
        and streak < 3
        and streak <= asked.size
        and (streak == 0 or makes_up_for(asked[asked.size - streak], slip))
    }

    turn = play_turn(edit drill, reply, edit rng)
    if turn.stray()?.boundary == trouble {
      slipped = turn.question
      asked.clear()
    } else if turn.plan.topic() == trouble {
      asked.push(turn)
    }

    if slipped is some(slip) and not drill.coach.troubles.has(trouble) {
      return proof_only(
        asked.size >= 3
          and makes_up_for(asked[asked.size - 3], slip)
          and makes_up_for(asked[asked.size - 1], slip)
      )
    }
  }

  proof_only(true)
}

spec fn makes_up_for(turn: Turn, slip: Question) -> Bool {
  turn.is_right() and turn.question.rate == slip.rate and turn.question.ending == slip.ending
}

// Once a programme sum is blamed on a boundary, its trouble spot only clears on a right answer to a
// programme sum on it. Anything may happen in between.
pub fn only_a_programme_sum_clears_one(
  take drill: Drill,
  trouble: Boundary,
  replies: [Given],
  edit rng: Rng,
) -> Bool {
  require not drill.is_round_over
  claim result

  var was_blamed = false
  for reply in replies {
    invariant if was_blamed {
      skill = drill.coach.skill(trouble)
      drill.current.reply != :waiting
        and drill.coach.troubles.has(trouble)
        and skill.needs_programme
        and skill.streak < 3
    }

    turn = play_turn(edit drill, reply, edit rng)
    if turn.question.is_programme() and turn.stray()?.boundary == trouble { was_blamed = true }
    if was_blamed and not drill.coach.troubles.has(trouble) {
      return turn.question.is_programme() and turn.is_right() and turn.plan.topic() == trouble
    }
  }

  true
}

// While all five boundaries are solid, the next question is a programme sum that doesn't name its
// boundary. Otherwise it can only be one as the third on a boundary that needs it.
pub fn programme_sums_come_when_all_is_solid(take drill: Drill, edit rng: Rng) -> Bool {
  require drill.current.reply != :waiting and not drill.is_round_over
  claim result

  before = copy drill.coach
  is_solid = Boundary.all.all(boundary => before.standing(boundary) == :solid)
  drill.move_on(edit rng)
  drill.start_next_round(edit rng)
  turn = drill.current
  if is_solid {
    return turn.question.is_programme() and turn.plan is :check(_)
  }

  not turn.question.is_programme()
    or (turn.plan.topic() is some(topic)
      and before.skill(topic).needs_programme
      and before.skill(topic).streak == 2)
}

// From wherever a row starts afresh, with a slip or without, its boundary doesn't become solid
// until three questions on it in a row were right and met its traps. The first may be on the screen
// already, as it is in a new drill.
pub fn solid_means_the_traps_were_met(
  take drill: Drill,
  boundary: Boundary,
  replies: [Given],
  edit rng: Rng,
) -> ProofOnly<Bool> {
  require drill.coach.skill(boundary).streak == 0
  require not drill.is_round_over and is_on_topic(drill.current)
  claim result

  var row = List<Question>()
  for reply in replies {
    invariant not drill.is_round_over and is_on_topic(drill.current)
    invariant row.size == drill.coach.skill(boundary).streak < 3
    invariant row.is_empty() or drill.current.reply != :waiting
    invariant row.is_empty() or is_on_course(row, boundary, drill.coach.skill(boundary))

    turn = play_turn(edit drill, reply, edit rng)
    if turn.is_right() {
      if turn.plan.topic() == boundary { row.push(turn.question) }
    } else if turn.plan.topic() == boundary or turn.stray()?.boundary == boundary {
      row.clear()
    }

    if drill.coach.standing(boundary) == :solid {
      return proof_only(row.size == 3 and meets_the_traps(row, boundary))
    }

    if row.size == 3 { return proof_only(false) }
  }

  proof_only(true)
}

fn is_on_topic(turn: Turn) -> Bool {
  if turn.plan.topic() is some(topic) { seam_of(turn.question, topic) is not none } else { true }
}

// A row that has begun has met every trap but the one that it owes, and has a question left for
// that.
spec fn is_on_course(row: [Question], boundary: Boundary, skill: Skill) -> Bool {
  (row.size < 2 or skill.owed is none or skill.slipped_on is none) and every trap: Trap {
    trap.boundary != boundary
      or skill.owed == trap
      or trap.is_in(row[0])
      or (row.size > 1 and trap.is_in(row[1]))
  }
}

spec fn meets_the_traps(row: [Question], boundary: Boundary) -> Bool {
  match boundary {
    :skipped_labels => (any question in row { question.rate == :drop_29_97 })
      and (any question in row { question.rate == :drop_59_94 })
    :end_frame => (any question in row { question.ending == :included })
      and (any question in row { question.ending == :excluded })
    :rollover => any question in row {
      question.rate == :fps_29_97 and drop_frame_gets_it_wrong(question)
    }
    :frame_carry | :tenth_minute => true
  }
}
