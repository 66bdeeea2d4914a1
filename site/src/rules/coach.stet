// Keeps track of what someone finds hard, and chooses what to ask them next.
import json { Json }
import random { Rng }
import ./boundary { Boundary }
import ./compose { Focus, Level }
import ./question { Question, Setting }
import ./trap { Trap, trap_left_out }

// This many right answers in a row, one at each level, make a skill solid.
pub const solid_streak = 3

// This many questions on a trouble spot are followed by an easier one.
const practice_run = 2

pub type Streak = Int where 0 <= it <= solid_streak

// While its boundary is a trouble spot, `slipped_on` has the setting of the latest question that
// was blamed on it. `owed` is the trap that a row which has begun has yet to meet. The page's first
// version saved neither, so a row that it began owes nothing. A trouble spot `needs_programme` once
// a programme sum has been blamed on it.
pub data Skill {
  streak: Streak = 0,
  right: Size = 0,
  slips: Size = 0,
  slipped_on: Setting? = none,
  owed: Trap? = none,
  needs_programme: Bool = false,
}

pub data Score { right: Size = 0, asked: Size = 0 } where right <= asked

// Whether what's kept can be asked on this boundary, as it might not be in a damaged save.
fn Skill.suits(self, boundary: Boundary) -> Bool {
  if @owed is some(trap) and trap.boundary != boundary { return false }
  if @slipped_on is some(setting) { boundary.occurs_at(setting.rate) } else { not @needs_programme }
}

// The first and the third of three in a row go back to the slip. A trap is left to chance until the
// last question that's free to meet it, so that it can come anywhere in the row.
pub fn Skill.focus(self) -> Focus {
  if @streak != 1 and @slipped_on is some(setting) { return :setting(setting) }
  last_chance = if @slipped_on is none { 2 } else { 1 }
  if @streak == last_chance and @owed is some(trap) { :trap(trap) } else { :free }
}

// Why a question is asked. A `check` looks for trouble, and `practice` works on trouble that's
// been found.
pub type Plan = check(Boundary) | practice(Boundary) | easier

pub fn Plan.topic(self) -> Boundary? {
  match self {
    :check(boundary) | :practice(boundary) => boundary
    :easier => none
  }
}

// `troubles` has the latest first. `run` counts the practice questions since the last easier one.
pub type Coach {
  skills: Map<Boundary, Skill> = Map(),
  pub readonly troubles: List<Boundary> = [],
  run: Int = 0,
  pub readonly programmes: Score = Score {},
} where 0 <= run <= practice_run and skills.all((boundary, skill) => skill.suits(boundary))

pub Coach is Json

pub fn Coach.new() -> Coach { Coach {} }

pub fn Coach.skill(self, boundary: Boundary) -> Skill { @skills.get(boundary) else Skill {} }

pub spec fn Coach.practiced_since_easier(self) -> Int { @run }

pub table Standing | title: Str {
  untried          | "Not tried yet"
  trouble          | "Trouble spot"
  building         | "On the way"
  solid            | "Solid"
}

pub fn Coach.standing(self, boundary: Boundary) -> Standing {
  if @troubles.has(boundary) { return :trouble }
  if not @skills.has(boundary) { return :untried }
  if @skill(boundary).streak == solid_streak { :solid } else { :building }
}

pub fn Coach.is_wholly_solid(self) -> Bool {
  Boundary.all.all(boundary => @standing(boundary) == :solid)
}

// Whether the next question on this boundary is a programme sum.
pub fn Coach.is_programme_due(self, boundary: Boundary) -> Bool {
  skill = @skill(boundary)
  @is_wholly_solid() or (skill.needs_programme and skill.streak == solid_streak - 1)
}

pub fn Coach.note_programme(edit self, is_right: Bool) {
  @programmes = Score {
    right: @programmes.right + (if is_right { 1 } else { 0 }),
    asked: @programmes.asked + 1,
  }
}

pub fn Coach.note_slip(edit self, boundary: Boundary, question: Question) {
  proved require boundary.occurs_at(question.rate)
  claim @troubles.first() == boundary and @skill(boundary).streak == 0
  claim every other in old @troubles { @troubles.has(other) }
  claim @run == old @run

  skill = @skill(boundary)
  @skills[boundary] = Skill {
    ..skill,
    streak: 0,
    slips: skill.slips + 1,
    slipped_on: question.setting(),
    owed: none,
    needs_programme: skill.needs_programme or question.is_programme(),
  }

  @troubles = [boundary] + @troubles.filter(other => other != boundary)
}

// A wrong answer ends a row of right ones, even if the slip belongs to another boundary or to none.
// A boundary that's untried stays so, and will be checked again.
pub fn Coach.break_streak(edit self, boundary: Boundary) {
  if edit @skills.get(boundary) is some(skill) { skill = Skill { ..skill, streak: 0, owed: none } }
}

pub fn Coach.note_right(edit self, boundary: Boundary, question: Question) {
  // Trouble is only forgotten once its own streak is complete.
  claim @skill(boundary).streak == min(old @skill(boundary).streak + 1, solid_streak)
  claim every other: Boundary {
    spec is_cleared = other == boundary and @skill(boundary).streak == solid_streak
    @troubles.has(other) == ((old @troubles).has(other) and not is_cleared)
  }

  claim @run == old @run

  skill = @skill(boundary)
  streak = min(skill.streak + 1, solid_streak)
  slipped_on = if streak == solid_streak { none } else { skill.slipped_on }
  owed = if skill.streak == 0 {
    trap_left_out(boundary, question)
  } else if skill.owed is some(trap) and not trap.is_in(question) {
    trap
  } else {
    none
  }

  needs_programme = skill.needs_programme and streak < solid_streak
  @skills[boundary] = Skill {
    ..skill,
    streak,
    right: skill.right + 1,
    slipped_on,
    owed,
    needs_programme,
  }

  if streak == solid_streak { @troubles = @troubles.filter(other => other != boundary) }
}

pub fn Coach.plan_next(edit self, edit rng: Rng) -> Plan {
  claim @troubles == old @troubles
  claim (result is :check(_)) == @troubles.is_empty()
  claim if result is :practice(boundary) { @troubles.first() == boundary }

  trouble = @troubles.first() else {
    @run = 0
    return :check(@least_proven(edit rng))
  }

  if @run == practice_run {
    @run = 0
    return :easier
  }

  @run += 1
  :practice(trouble)
}

// Boundaries that have never been tried come first, in order. After that the order is random, so
// that a tenth minute can't be told from any other by when it's asked.
fn Coach.least_proven(self, edit rng: Rng) -> Boundary {
  if Boundary.all.first_where(boundary => not @skills.has(boundary)) is some(untried) {
    return untried
  }

  var shuffled = Boundary.all.map(boundary => boundary)
  rng.shuffle(edit shuffled)
  shuffled.min_by(boundary => @skill(boundary).streak) else panic("there are no boundaries")
}

pub fn Coach.level_for(self, boundary: Boundary) -> Level {
  match @skill(boundary).streak {
    0 => :short
    1 => :medium
    else => :long
  }
}
