// The cases that someone can always get wrong, while they get the rest of a boundary right. Three
// in a row have to meet each of their boundary's.
import ./boundary { Boundary }
import ./question { Ending, Question, drop_frame_gets_it_wrong, longest_stretch }
import ./rate { Rate }
import ./timecode { label_of }

// A trap with no rate, or no ending, can be met at any.
pub table Trap | boundary: Boundary | rate: Rate? | ending: Ending? {
  two_skipped  | :skipped_labels    | :drop_29_97 | none
  four_skipped | :skipped_labels    | :drop_59_94 | none
  end_included | :end_frame         | none        | :included
  end_excluded | :end_frame         | none        | :excluded
  none_skipped | :rollover          | :fps_29_97  | none
}

// `question` is one on the trap's boundary.
pub fn Trap.is_in(self, question: Question) -> Bool {
  (@rate is none or @rate == question.rate)
    and (@ending is none or @ending == question.ending)
    and (self != :none_skipped or tempts_a_skip(question))
}

// Any question meets one of a pair of traps, so it leaves out at most one.
pub fn trap_left_out(boundary: Boundary, question: Question) -> Trap? {
  Trap.all.first_where(trap => trap.boundary == boundary and not trap.is_in(question))
}

// Whether the question crosses a minute where drop-frame would skip. It has to be under a minute
// long, since reading a longer length as drop-frame can cancel the skip. Nor can it show a label
// that drop-frame lacks, which gives the game away.
fn tempts_a_skip(question: Question) -> Bool {
  claim if result and question.rate == :fps_29_97 { drop_frame_gets_it_wrong(question) }

  rate = question.rate
  (early, late) = (label_of(rate, question.early), label_of(rate, question.late))
  shows_late = question.ask.looks_back or question.ask == :length
  question.late - question.early < longest_stretch(:drop_29_97) * rate.per_second
    and late.minutes != early.minutes
    and late.minutes % 10 != 0
    and (late.exists(:drop_29_97) or not shows_late)
}
