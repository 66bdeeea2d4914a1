// People who make one mistake wherever they can, get all else right, and never learn.
import random
import ./rules/boundary { Boundary }
import ./rules/drill { Drill, round_length }
import ./rules/helpers { count_out, count_with, go_on }
import ./rules/notation { Figure }
import ./rules/question { Question }
import ./stepping { Mistake }

table Learner        | weak_on: Boundary {
  skips_two_at_59_94 | :skipped_labels
  always_includes    | :end_frame
  always_excludes    | :end_frame
  drops_non_drop     | :rollover
}

fn Learner.answer(self, question: Question) -> Figure {
  match self {
    :skips_two_at_59_94 if question.rate == :drop_59_94 => count_out(question, skips: 2)
    :always_includes => count_out(question, ending: :included)
    :always_excludes => count_out(question, ending: :excluded)
    :drops_non_drop if question.rate == :fps_29_97 and could_be_drop_frame(question) =>
      count_out(question, skips: 2)
    else => question.right_answer()
  }
}

// Nobody counts in drop-frame from a label that it skips.
fn could_be_drop_frame(question: Question) -> Bool {
  shown = question.givens()
  not [shown.start, shown.end, shown.length, shown.shift].any(
    given => given is some(:timecode(label)) and not label.exists(:drop_29_97)
  )
}

test "someone who keeps making a mistake never sees Solid on its boundary" (
  seed: u32,
  learner: Learner,
) {
  var drill = Drill(), rng = random.new(seed)
  for _ in 0..10 * round_length {
    question = copy drill.current.question
    drill.reply(question, :answered(learner.answer(question)))
    expect drill.coach.standing(learner.weak_on) != :solid
    go_on(edit drill, edit rng)
  }

  expect drill.round == 11 and drill.coach.troubles == [learner.weak_on]
}

// These people get every shorter question right.
table Crammer      | weak_on: Boundary | mistake: Mistake {
  never_skips      | :skipped_labels   | Mistake { skips: 0 }
  skips_tenths     | :tenth_minute     | Mistake { skips_tenths: true }
  drops_programmes | :rollover         | Mistake { skips: 2 }
}

fn Crammer.answer(self, question: Question) -> Figure {
  is_tempted = if self == :drops_programmes {
    question.rate == :fps_29_97
  } else {
    question.rate.is_drop_frame()
  }

  if not is_tempted or not question.is_programme() { return question.right_answer() }
  count_with(question, @mistake) else question.right_answer()
}

test "once a programme sum has found someone's mistake, they never see Solid on its boundary again" (
  seed: u32,
  crammer: Crammer,
) {
  var drill = Drill(), rng = random.new(seed), is_found = false
  for _ in 0..10 * round_length {
    question = copy drill.current.question
    drill.reply(question, :answered(crammer.answer(question)))
    is_found = is_found or drill.coach.troubles.has(crammer.weak_on)
    expect not is_found or drill.coach.standing(crammer.weak_on) == :trouble
    go_on(edit drill, edit rng)
  }

  expect is_found or crammer != :never_skips
}
