import random
import ../rules/boundary { Boundary }
import ../rules/compose { Focus, Level, easy_question, question_about }
import ../rules/helpers { count_out }
import ../rules/programme { programme_about }

fn is_counted_out(question: Question) -> Bool { question.is_right(count_out(question)) }

test "an answer that's counted out from a question's words is marked right" (
  seed: u32,
  boundary: Boundary,
  level: Level,
  focus: Focus,
) {
  var rng = random.new(seed)
  expect is_counted_out(question_about(boundary, level, edit rng))
  expect is_counted_out(easy_question(edit rng))
  if focus.suits(boundary, level) {
    expect is_counted_out(question_about(boundary, level, edit rng, focus: focus))
  }
}

test "a programme sum that's counted out from its words is marked right" (
  seed: u32,
  boundary: Boundary,
) {
  var rng = random.new(seed)
  expect is_counted_out(programme_about(boundary, edit rng))
}
