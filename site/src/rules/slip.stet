// The usual ways to miscount, and the boundary that each is blamed on.
//
// slip_list.stet says which of them a question allows. This module's two parts say what a slip
// does: slip_answer.stet gives the answer that it leads to, and slip_count.stet counts along the
// film.
import ./boundary { Boundary }
import ./column { Column }
import ./forgotten_carry { ForgottenCarry }
import ./habit { Habit }
import ./notation { Figure }
import ./question { Question, figure_of }
import ./rate { Rate }
import ./timecode { Field, Label, label_at_place, label_of, place_of }

part slip_answer
part slip_count

pub type Slip =
  | other_ending                   // Took an included end frame as excluded, or the reverse.
  | counted_origin                 // Counted the frame that a move starts from as its first step.
  | skipped(labels: Field)         // Skipped this many labels at a new minute.
  | kept_skipping(Habit)           // Skipped labels at several non-drop minutes.
  | counted_by(Habit)              // Counted a whole programme by this habit, and its length too.
  | non_drop_length                // Counted a programme rightly, but took its length for non-drop.
  | forgot_carry(ForgottenCarry)   // Wrapped a column round, but left the one before it unchanged.
  | wrong_base(Column, base: Int)  // Wrapped the column round at this number.
  | wrong_way

// Whether it's a carry that the film doesn't make, so that its seam can be outside the question.
pub fn Slip.is_off_film(self) -> Bool { self is :forgot_carry(carry) and carry.lapse == :off_film }

// Whether the filmstrip can say that the person strayed at the seam, and show their own count.
// Someone who takes a length for non-drop has a seam on the film, but counts the film rightly.
pub fn Slip.is_made_at_seam(self) -> Bool { self != :non_drop_length and not @is_off_film() }

// A slip, at the seam where it's made. For one that's repeated, that's the first.
pub data Miscount { slip: Slip, seam: Int }

pub fn Miscount.habit(self) -> Habit? {
  if @slip is :kept_skipping(habit) | :counted_by(habit) { habit } else { none }
}

// The kind of boundary that needs practice after this miscount. Someone who skips labels at a
// non-drop rate needs more non-drop minutes, and not more drop-frame.
pub fn Miscount.boundary(self, rate: Rate) -> Boundary? {
  match @slip {
    :other_ending | :counted_origin => :end_frame
    :kept_skipping(_) => :rollover
    :skipped(_) | :counted_by(_) if not rate.is_drop_frame() => :rollover
    :counted_by(habit) => if habit.spares_tenths { :skipped_labels } else { :tenth_minute }
    :non_drop_length => :skipped_labels
    :skipped(_) => if label_of(rate, @seam).frames > 0 { :skipped_labels } else { :tenth_minute }
    :forgot_carry(carry) => carry.column.boundary()
    :wrong_base(column, _) => column.boundary()
    :wrong_way => none
  }
}
