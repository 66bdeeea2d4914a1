import random
import ../rules/boundary { Boundary }
import ../rules/compose { Focus, Level, easy_question, question_about }
import ../rules/helpers { count_out }
import ../rules/programme { programme_about }

fn is_solved_by_hand(question: Question) -> Bool { question.is_right(count_out(question)) }

test "an answer that's counted out by hand from a question's words is marked right" (
  seed: u32,
  boundary: Boundary,
  level: Level,
  focus: Focus,
) {
  var rng = random.new(seed)
  expect is_solved_by_hand(question_about(boundary, level, edit rng))
  expect is_solved_by_hand(easy_question(edit rng))
  if focus.suits(boundary, level) {
    expect is_solved_by_hand(question_about(boundary, level, edit rng, focus: focus))
  }
}

test "a programme sum that's counted out by hand from its words is marked right" (
  seed: u32,
  boundary: Boundary,
) {
  var rng = random.new(seed)
  expect is_solved_by_hand(programme_about(boundary, edit rng))
}
