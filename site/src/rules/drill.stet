// A drill in progress: the round's questions, what was answered, and what the coach has learned.
import json { Json }
import random { Rng }
import ./boundary { Boundary, seam_of }
import ./coach { Coach, Plan }
import ./compose { easy_question, has_focus, has_level, question_about }
import ./diagnosis { Stray, diagnose }
import ./notation { Figure }
import ./programme { programme_about }
import ./question { Question }
import ./trap { trap_left_out }

pub const round_length = 12

pub type Reply = waiting | answered(Figure) | asked_to_see

pub data Turn { plan: Plan, question: Question, reply: Reply = :waiting }
pub Turn is Json

pub fn Turn.answer(self) -> Figure? {
  if @reply is :answered(figure) { figure } else { none }
}

pub fn Turn.is_right(self) -> Bool {
  claim result == (@reply is :answered(typed) and @question.is_right(typed))

  @answer() is some(figure) and @question.is_right(figure)
}

// Where the answer strayed, or none if it's right or hasn't been given.
pub fn Turn.stray(self) -> Stray? {
  claim never panics
  claim (result is none) == (@reply == :waiting or @is_right())
  claim if @reply is :answered(typed) and result is some(stray) {
    stray == diagnose(@question, @plan.topic(), typed)
  }

  if @reply == :waiting or @is_right() { return none }
  diagnose(@question, @plan.topic(), @answer())
}

// `earlier` has the round's turns before the current one.
pub type Drill {
  pub readonly round: Size = 1,
  pub readonly earlier: List<Turn> = [],
  pub readonly current: Turn,
  pub readonly is_round_over: Bool = false,
  pub readonly coach: Coach = Coach(),
} where earlier.size < round_length

pub Drill is Json

// Everyone begins with the frame after 00:00:59;29, which is the one that catches most people out.
pub fn Drill.new() -> Drill {
  question = Question {
    rate: :drop_29_97,
    ask: :next_frame,
    ending: :included,
    unit: :frames,
    early: 1799,
    late: 1800,
  }

  Drill { current: Turn { plan: :check(:skipped_labels), question } }
}

pub fn Drill.turns(self) -> List<Turn> { @earlier + [@current] }

pub fn Drill.score(self) -> Int { @turns().count(turn => turn.is_right()) }

// `question` is the one that the person was looking at, since another tab may have moved on.
pub fn Drill.reply(edit self, question: Question, reply: Reply) {
  // Each question takes one reply, and it can't be changed.
  spec is_open = old @current.reply == :waiting and old @current.question == question
  claim if not is_open { identical(self, old self) }
  claim if is_open { @current == Turn { ..old @current, reply } }
  claim identical(self, Drill { ..old self, current: @current, coach: @coach })
  claim @coach.practiced_since_easier() == (old @coach).practiced_since_easier()

  // The boundary where an answer strayed goes to the front of the queue.
  claim if is_open and @current.stray()?.boundary is some(boundary) {
    @coach.troubles.first() == boundary
  }

  // Otherwise, the trouble that was at the front stays there until it's cleared.
  claim if @current.stray()?.boundary is none and (old @coach.troubles).first() is some(latest) {
    @coach.troubles.first() == latest or not @coach.troubles.has(latest)
  }

  claim if is_open {
    every boundary: Boundary { has_learned(@current, boundary, old @coach, @coach) }
  }

  // Each programme sum is counted once, and as right only if it was.
  spec is_counted = is_open and reply != :waiting and question.is_programme()
  claim @coach.programmes.asked == old @coach.programmes.asked + (if is_counted { 1 } else { 0 })
  claim @coach.programmes.right
    == old @coach.programmes.right + (if is_counted and @current.is_right() { 1 } else { 0 })

  if @current.reply != :waiting or @current.question != question { return }
  @current.reply = reply
  if question.is_programme() and reply != :waiting { @coach.note_programme(@current.is_right()) }
  if @current.stray() is some(stray) {
    if @current.plan.topic() is some(topic) { @coach.break_streak(topic) }
    if stray.boundary is some(boundary) { @coach.note_slip(boundary, question) }
  } else if @current.is_right() and @current.plan.topic() is some(boundary) {
    @coach.note_right(boundary, question)
  }
}

// What a reply does to one boundary's streak, to the slip that it keeps, and to whether it's a
// trouble spot. So only a right answer on that very boundary can clear it, and only by completing
// its streak.
pub spec fn has_learned(turn: Turn, boundary: Boundary, before: Coach, after: Coach) -> Bool {
  is_blamed = turn.stray()?.boundary == boundary
  is_missed = turn.stray() is not none and turn.plan.topic() == boundary
  is_earned = turn.is_right() and turn.plan.topic() == boundary
  earlier = before.skill(boundary).streak
  streak = if is_blamed or is_missed {
    0
  } else if is_earned {
    min(earlier + 1, 3)
  } else {
    earlier
  }

  is_cleared = is_earned and streak == 3
  slipped_on = if is_blamed {
    some(turn.question.setting())
  } else if is_cleared {
    none
  } else {
    before.skill(boundary).slipped_on
  }

  owed = before.skill(boundary).owed
  still_owed = if is_blamed or is_missed {
    none
  } else if is_earned and earlier == 0 {
    trap_left_out(boundary, turn.question)
  } else if is_earned and owed is some(trap) and trap.is_in(turn.question) {
    none
  } else {
    owed
  }

  needs_programme = (is_blamed and turn.question.is_programme())
    or (before.skill(boundary).needs_programme and not is_cleared)

  after.skill(boundary).streak == streak
    and after.skill(boundary).needs_programme == needs_programme
    and after.skill(boundary).owed == still_owed
    and after.skill(boundary).slipped_on == slipped_on
    and after.troubles.has(boundary)
      == (is_blamed or (before.troubles.has(boundary) and not is_cleared))
}

// Goes on to the next question, or after the last one to the round's results.
pub fn Drill.move_on(edit self, edit rng: Rng) {
  spec is_answered = old @current.reply != :waiting
  spec is_last = old @earlier.size + 1 == round_length
  claim if not is_answered { identical(self, old self) }
  claim if is_answered and is_last { identical(self, Drill { ..old self, is_round_over: true }) }
  claim if is_answered and not is_last {
    @earlier == old @earlier + [old @current] and is_coached(@current, old @coach, @coach)
  }

  claim @round == old @round and (is_last or @is_round_over == old @is_round_over)

  if @current.reply == :waiting { return }
  if @earlier.size + 1 == round_length {
    @is_round_over = true
  } else {
    @earlier.push(replace(edit @current, next_turn(edit @coach, edit rng)))
  }
}

pub fn Drill.start_next_round(edit self, edit rng: Rng) {
  claim if not old @is_round_over { identical(self, old self) }
  claim if old @is_round_over {
    @round == old @round + 1
      and @earlier.is_empty()
      and not @is_round_over
      and is_coached(@current, old @coach, @coach)
  }

  if not @is_round_over { return }
  current = next_turn(edit @coach, edit rng)
  self = Drill { round: @round + 1, current, coach: @coach }
}

fn next_turn(edit coach: Coach, edit rng: Rng) -> Turn {
  claim is_coached(result, old coach, coach)

  plan = coach.plan_next(edit rng)
  question = match plan.topic() {
    some(topic) if coach.is_programme_due(topic) =>
      programme_about(topic, edit rng, setting: coach.skill(topic).slipped_on)
    some(topic) =>
      question_about(topic, coach.level_for(topic), edit rng, focus: coach.skill(topic).focus())
    none => easy_question(edit rng)
  }

  Turn { plan, question }
}

// All that a new turn owes to the coach, who is given as it was before and after choosing the turn.
spec fn is_coached(turn: Turn, before: Coach, after: Coach) -> Bool {
  turn.reply == :waiting
    and keeps_pattern(turn.plan, before, after)
    and suits_plan(turn, before)
    and after.troubles == before.troubles
    and after.programmes == before.programmes
    and every boundary: Boundary { after.skill(boundary) == before.skill(boundary) }
}

// While there's trouble, two questions practice the latest, and then one is easier.
spec fn keeps_pattern(plan: Plan, before: Coach, after: Coach) -> Bool {
  (run, next_run) = (before.practiced_since_easier(), after.practiced_since_easier())
  latest = before.troubles.first() else return plan is :check(_) and next_run == 0
  if run < 2 {
    plan == :practice(latest) and next_run == run + 1
  } else {
    plan == :easier and next_run == 0
  }
}

// An easier question is short and crosses no boundary. Any other crosses its own, at the level that
// the streak there has earned, and with the focus that's due. A programme sum counts as long.
pub spec fn suits_plan(turn: Turn, coach: Coach) -> Bool {
  question = turn.question
  topic = turn.plan.topic()
    else return has_level(question, :short)
      and every boundary: Boundary { seam_of(question, boundary) is none }

  skill = coach.skill(topic)
  seam_of(question, topic) is not none
    and has_focus(question, skill.focus())
    and question.is_programme() == coach.is_programme_due(topic)
    and match skill.streak {
      0 => has_level(question, :short)
      1 => has_level(question, :medium)
      else => has_level(question, :long)
    }
}
