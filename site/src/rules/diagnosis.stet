// Works out where a wrong answer strayed.
import ./boundary { Boundary, seam_of }
import ./notation { Figure }
import ./question { Question }
import ./slip { Miscount, Slip, possible_miscounts }
import ./timecode { Flaw }

// `slip` is none if no usual slip gives the answer, and `boundary` is none if no kind of boundary
// is to blame. The filmstrip opens at `seam` either way.
pub data Stray { boundary: Boundary?, seam: Int, slip: Slip? }

pub fn Stray.miscount(self) -> Miscount? { Miscount { slip: try @slip, seam: @seam } }

// `topic` is the boundary that the question was made to test, which takes the blame if the answer
// points to no other. Someone who asked to be shown has no answer.
pub fn diagnose(question: Question, topic: Boundary?, answer: Figure?) -> Stray {
  // A slip is only named if making it gives exactly the answer that was typed.
  claim if result.miscount() is some(miscount) {
    answer is not none and miscount.answer(question) == answer
  }

  claim question.early <= result.seam <= question.late + 1

  if answer is some(given) {
    for miscount in possible_miscounts(question) {
      if miscount.answer(question) == given {
        return Stray {
          boundary: miscount.boundary(question.rate),
          seam: miscount.seam,
          slip: miscount.slip,
        }
      }
    }

    if at_boundary(question, boundary_behind_flaw(question, given)) is some(stray) { return stray }
  }

  at_boundary(question, topic) else Stray { boundary: none, seam: question.target(), slip: none }
}

fn at_boundary(question: Question, boundary: Boundary?) -> Stray? {
  Stray { boundary, seam: try seam_of(question, try boundary), slip: none }
}

// A label that doesn't exist gives away the boundary that was missed, even if the rest is wrong
// too.
fn boundary_behind_flaw(question: Question, answer: Figure) -> Boundary? {
  :timecode(label) = answer else return none
  match try label.flaw(question.rate) {
    :frames_too_high => :frame_carry
    :clock_too_high => :rollover
    :skipped => :skipped_labels
    :past_midnight => none
  }
}
