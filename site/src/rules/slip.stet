// The usual ways to miscount, and the boundary that each is blamed on.
//
// slip_list.stet says which of them a question allows. This module's two parts say what a slip
// does: slip_answer.stet gives the answer that it leads to, and slip_count.stet counts along the
// film.
import ./boundary { Boundary }
import ./column { Column }
import ./habit { Habit }
import ./notation { Figure }
import ./question { Question, figure_of }
import ./rate { Rate }
import ./timecode { Field, Label, label_at_place, label_of, place_of }

part slip_answer
part slip_count

pub type Slip =
  | other_ending  // Took an included end frame as excluded, or the reverse.
  | counted_origin  // Counted the frame that a move starts from as its first step.
  | skipped(labels: Field)  // Skipped this many labels at a new minute.
  | kept_skipping(Habit)  // Skipped labels at several non-drop minutes.
  | counted_by(Habit)  // Counted a whole programme by this habit, and its length too.
  | non_drop_length  // Counted a programme rightly, but took its length for non-drop.
  | lost_carry(Column)  // Wrapped the column round, but left the one before it unchanged.
  | lost_in_working(Column)  // Did that too, but went on to allow for every skipped label.
  | lost_off_film(Column, carry: Int)  // The same, for a carry that no count along the film makes.
  | wrong_base(Column, base: Int)  // Wrapped the column round at this number.
  | wrong_way

pub fn Slip.is_forgotten_carry(self) -> Bool {
  self is :lost_carry(_) | :lost_in_working(_) | :lost_off_film(_, _)
}

// Whether it's made at a frame of the film, so that the person's own count can be followed.
pub fn Slip.is_on_film(self) -> Bool { self is not :non_drop_length | :lost_off_film(_, _) }

// A slip, at the seam where it's made. For one that's repeated, that's the first.
pub data Miscount { slip: Slip, seam: Int }

pub fn Miscount.habit(self) -> Habit? {
  if @slip is :kept_skipping(habit) | :counted_by(habit) { habit } else { none }
}

// The kind of boundary that needs practice after this miscount. Someone who skips labels at a
// non-drop rate needs more non-drop minutes, and not more drop-frame.
pub fn Miscount.boundary(self, rate: Rate) -> Boundary? {
  match @slip {
    :other_ending | :counted_origin => :end_frame
    :kept_skipping(_) => :rollover
    :skipped(_) | :counted_by(_) if not rate.is_drop_frame() => :rollover
    :counted_by(habit) => if habit.spares_tenths { :skipped_labels } else { :tenth_minute }
    :non_drop_length => :skipped_labels
    :skipped(_) => if label_of(rate, @seam).frames > 0 { :skipped_labels } else { :tenth_minute }
    :lost_carry(column)
      | :lost_in_working(column)
      | :lost_off_film(column, _)
      | :wrong_base(column, _) => column.boundary()
    :wrong_way => none
  }
}
