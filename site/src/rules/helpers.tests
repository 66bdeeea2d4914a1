// What tests share that needs no page: questions that are written as timecode, sample sums, and
// steps that answer a question or play the drill.
import random { Rng }
import ../stepping { Mistake }
import ../words/asking
import ./drill { Drill }
import ./notation { Figure, Unit, read_label }
import ./question { Ask, Ending, Question }
import ./rate { Rate }
import ./timecode { count_of }

pub fn frame(rate: Rate, text: Str) -> Int {
  count_of(rate, read_label(text) else panic("that isn't a label"))
}

pub fn label(text: Str) -> Figure { :timecode(read_label(text) else panic("that isn't a label")) }

// Any kind of boundary can be practiced at this question's rate.
pub fn drop_frame_step() -> Question {
  between(:drop_29_97, :next_frame, "00:00:59;29", "00:01:00;02")
}

// A question about the stretch from one label to another. Its length is in frames by default.
pub fn between(
  rate: Rate,
  ask: Ask,
  early: Str,
  late: Str,
  ending: Ending = :included,
  unit: Unit = :frames,
) -> Question {
  Question { rate, ask, ending, unit, early: frame(rate, early), late: frame(rate, late) }
}

// The same with its length in timecode, which is a programme sum from 6 minutes up to 3 hours.
pub fn long_sum(rate: Rate, ask: Ask, early: Str, late: Str, ending: Ending) -> Question {
  between(rate, ask, early, late, ending: ending, unit: :timecode)
}

// A drop-frame length whose columns need a correction of -2, so that never skipping gets it wrong.
pub fn episode() -> Question {
  long_sum(:drop_29_97, :length, "01:00:40;10", "01:23:10;20", :excluded)
}

// An included end whose film and length skip equally, so it needs no correction. Its film has one
// more tenth minute than its length, so skipping at tenths gets it wrong.
pub fn act() -> Question {
  long_sum(:drop_59_94, :end, "01:08:45;20", "01:22:15;29", :included)
}

// Counts back to a start, over more than an hour. It crosses an hour with no borrow from the hours.
pub fn film() -> Question {
  long_sum(:drop_59_94, :start, "01:02:40;16", "02:47:10;30", :excluded)
}

// A move, which has no end frame to count. Its columns come to a skipped label, 01:07:00;00.
pub fn long_move() -> Question {
  long_sum(:drop_29_97, :move_later, "01:00:30;00", "01:07:00;02", :included)
}

// A length that looks like 22 minutes, but 00:22:00;00 is skipped, so it's 00:22:00;02.
pub fn round_episode() -> Question {
  long_sum(:drop_29_97, :length, "01:00:00;00", "01:21:59;29", :included)
}

// The episode's labels at 29.97 non-drop, where counting in drop-frame gets it wrong.
pub fn non_drop_episode() -> Question {
  long_sum(:fps_29_97, :end, "01:00:40:10", "01:23:10:20", :excluded)
}

// A length that borrows in every column, and needs no correction.
pub fn film_at_25() -> Question {
  long_sum(:fps_25, :length, "09:58:30:20", "12:04:10:05", :included)
}

// A slot with no carry at all, so that only its included end frame can go wrong.
pub fn slot_22() -> Question {
  long_sum(:fps_25, :end, "10:02:17:09", "10:24:17:08", :included)
}

// A slot in which only the end frame's 1 makes the frames carry. It also borrows an hour.
pub fn slot_45() -> Question {
  long_sum(:fps_23_976, :start, "02:25:06:00", "03:10:05:23", :included)
}

// A drop-frame slot, which skips just as many labels as its film.
pub fn slot_30() -> Question {
  long_sum(:drop_29_97, :end, "01:04:12;15", "01:34:12;15", :excluded)
}

// A slot of over an hour, whose length is written 01:30:00:00 but named in minutes.
pub fn slot_90() -> Question {
  long_sum(:fps_50, :start, "09:45:40:31", "11:15:40:31", :excluded)
}

// Works out the answer from a question's words alone, by stepping from label to label. A mistaken
// person goes by their own `ending` or `skips`, whatever the question says.
pub fn count_out(question: Question, ending: Ending? = none, skips: Int? = none) -> Figure {
  count_with(question, Mistake { skips }, ending: ending) else panic("a figure is a skipped label")
}

// It's none if the question shows a figure that doesn't exist for this person.
pub fn count_with(question: Question, mistake: Mistake, ending: Ending? = none) -> Figure? {
  var slate = Map.of(asking.facts(question), shown => (shown.name, shown.value))
  slate["Rate"] = question.rate.title
  slate["End frame"] = (ending else question.ending).name
  if not stepping.can_read(slate, mistake) { return none }
  typed = stepping.solve(asking.prompt(question), slate, mistake: mistake)
  asking.format_for(question).read(typed) else panic("{typed} can't be read")
}

// The page saved this, wholly solid, before it had programme sums.
pub const solid_save: Str = embed "../solid_save.json"

pub fn answer_rightly(edit drill: Drill) {
  question = copy drill.current.question
  drill.reply(question, :answered(question.right_answer()))
}

// Goes on to the next question, through the round's results if they come first.
pub fn go_on(edit drill: Drill, edit rng: Rng) {
  drill.move_on(edit rng)
  drill.start_next_round(edit rng)
}
