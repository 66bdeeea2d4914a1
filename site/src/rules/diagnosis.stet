// Works out where a wrong answer strayed.
import ./boundary { Boundary, is_crossed_at, is_near_target_at, seam_of }
import ./column { Column }
import ./habit_answer { a_habit_gives_its_answer, counted_with }
import ./notation { Figure }
import ./question { Question }
import ./slip { Miscount, Slip }
import ./slip_list { blames_a_crossed_boundary, carry_forgotten_in_column, possible_miscounts }
import ./timecode { Flaw }

// `slip` is none if no usual slip gives the answer, and `boundary` is none if no kind of boundary
// is to blame. The filmstrip opens at `seam` either way.
pub data Stray { boundary: Boundary?, seam: Int, slip: Slip? }

pub fn Stray.miscount(self) -> Miscount? { Miscount { slip: try @slip, seam: @seam } }

pub fn Stray.is_made_at_seam(self) -> Bool { @slip is some(slip) and slip.is_made_at_seam() }

// `topic` is the boundary that the question was made to test, which takes the blame if the answer
// points to no other. Someone who asked to be shown has no answer.
pub fn diagnose(question: Question, topic: Boundary?, answer: Figure?) -> Stray {
  claim never panics

  // A slip is only named if making it gives exactly the answer that was typed.
  claim if result.miscount() is some(miscount) {
    answer is not none and miscount.answer(question) == answer
  }

  // If any of the usual slips gives that answer, the likeliest is named.
  claim if answer is some(given) {
    result.miscount()
      == possible_miscounts(question).first_where(miscount => miscount.answer(question) == given)
  }

  claim if explains(:other_ending, :end_frame, question, answer) { result.slip == :other_ending }
  claim if not question.is_programme()
      and explains(:skipped(0), :skipped_labels, question, answer)
      and result.slip != :other_ending {
    result.slip == :skipped(0) and seam_of(question, :skipped_labels) == result.seam
  }

  claim if never_skipping_explains(question, answer) and result.slip != :other_ending {
    result.slip == :counted_by(:never_skips)
  }

  claim every column: Column {
    if forgetting_explains(column, question, answer) { result.slip is not none }
  }

  claim if result.miscount() is some(miscount) {
    result.boundary == miscount.boundary(question.rate)
  }

  claim if result.slip is none { is_best_guess(result, question, topic, answer) }

  // The question really has the boundary that's blamed, at the seam that's given. A carry that
  // the film doesn't make is within a second of the answer, or of the end for a length.
  spec opened_for = result.miscount() else carry_behind_high_frames(question, answer)
  spec is_off_film = opened_for is some(opened) and opened.slip.is_off_film()
  claim if result.boundary is some(boundary) {
    if is_off_film {
      is_near_target_at(question, boundary, result.seam)
    } else {
      result.slip == :counted_origin or is_crossed_at(question, boundary, result.seam)
    }
  }

  claim is_off_film or question.early <= result.seam <= question.late + 1

  if answer is some(given) {
    listed = possible_miscounts(question)
    proof if question.is_programme() and question.rate.is_drop_frame() {
      a_habit_gives_its_answer(
        question,
        listed[if question.ask.is_move { 0 } else { 1 }],
        :never_skips,
      )
    }

    for miscount in listed {
      if miscount.answer(question) == given {
        proof if not miscount.slip.is_off_film() { blames_a_crossed_boundary(miscount, question) }

        return Stray {
          boundary: miscount.boundary(question.rate),
          seam: miscount.seam,
          slip: miscount.slip,
        }
      }
    }

    if carry_behind_high_frames(question, given) is some(carry) {
      return Stray { boundary: :frame_carry, seam: carry.seam, slip: none }
    }

    if at_boundary(question, boundary_behind_flaw(question, given)) is some(stray) { return stray }
  }

  at_boundary(question, topic) else Stray { boundary: none, seam: question.target(), slip: none }
}

// Whether making this slip, where the question crosses this boundary, gives the answer.
spec fn explains(slip: Slip, boundary: Boundary, question: Question, answer: Figure?) -> Bool {
  seam = seam_of(question, boundary) else return false
  answer is not none and Miscount { slip, seam }.answer(question) == answer
}

spec fn never_skipping_explains(question: Question, answer: Figure?) -> Bool {
  some(:timecode(typed)) = answer else return false
  question.is_programme()
    and question.rate.is_drop_frame()
    and counted_with(:never_skips, question) == typed
}

spec fn forgetting_explains(column: Column, question: Question, answer: Figure?) -> Bool {
  miscount = carry_forgotten_in_column(question, column) else return false
  answer is not none and miscount.answer(question) == answer
}

// With no slip to go by, the blame goes to the boundary that an impossible label points to, or else
// to the topic, provided that the question crosses it.
spec fn is_best_guess(stray: Stray, question: Question, topic: Boundary?, answer: Figure?) -> Bool {
  if carry_behind_high_frames(question, answer) is some(carry) {
    return stray.boundary == :frame_carry and stray.seam == carry.seam
  }

  flaw = if answer is some(:timecode(label)) { label.flaw(question.rate) } else { none }
  suspect: Boundary? = match flaw {
    some(:frames_too_high) => :frame_carry
    some(:clock_too_high) => :rollover
    some(:skipped) => :skipped_labels
    else => none
  }

  blamed = if suspect is some(boundary) and seam_of(question, boundary) is not none {
    suspect
  } else {
    topic
  }

  if blamed is some(boundary) and seam_of(question, boundary) is some(seam) {
    stray.boundary == blamed and stray.seam == seam
  } else {
    stray.boundary is none and stray.seam == question.target()
  }
}

fn at_boundary(question: Question, boundary: Boundary?) -> Stray? {
  Stray { boundary, seam: try seam_of(question, try boundary), slip: none }
}

// Frames that are too high were never carried. If the sum's carry is off the film, that's where to
// open, and not at a second that the film crosses.
fn carry_behind_high_frames(question: Question, answer: Figure?) -> Miscount? {
  if boundary_behind_flaw(question, try answer) != :frame_carry { return none }
  miscount = try carry_forgotten_in_column(question, :frames)
  if miscount.slip.is_off_film() { miscount } else { none }
}

// A label that doesn't exist gives away the boundary that was missed, even if the rest is wrong
// too.
fn boundary_behind_flaw(question: Question, answer: Figure) -> Boundary? {
  :timecode(label) = answer else return none
  match try label.flaw(question.rate) {
    :frames_too_high => :frame_carry
    :clock_too_high => :rollover
    :skipped => :skipped_labels
    :past_midnight => none
  }
}
