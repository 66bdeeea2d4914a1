// Lets tests write their questions and answers as timecode.
import ./notation { Figure, Unit, read_label }
import ./question { Ask, Ending, Question }
import ./rate { Rate }
import ./timecode { count_of }

pub fn frame(rate: Rate, text: Str) -> Int {
  count_of(rate, read_label(text) else panic("that isn't a label"))
}

pub fn label(text: Str) -> Figure { :timecode(read_label(text) else panic("that isn't a label")) }

// Any kind of boundary can be practiced at this question's rate.
pub fn drop_frame_step() -> Question {
  between(:drop_29_97, :next_frame, "00:00:59;29", "00:01:00;02")
}

pub fn between(
  rate: Rate,
  ask: Ask,
  early: Str,
  late: Str,
  ending: Ending = :included,
  unit: Unit = :frames,
) -> Question {
  Question { rate, ask, ending, unit, early: frame(rate, early), late: frame(rate, late) }
}
