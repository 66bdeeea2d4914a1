// Proves that the page gives a habit the answer that someone with that habit would reach.
import ./habit { Habit, is_place }
import ./notation { Figure }
import ./question { Question, end_frames }
import ./rate { Rate }
import ./slip { Miscount }
import ./timecode { Label, label_of, place_follows_label, place_of }

// What someone with this habit makes of a programme sum. It's written from their side, and uses
// just the figures that are shown.
pub spec fn counted_with(habit: Habit, question: Question) -> Label? {
  (rate, shown) = (question.rate, question.givens())
  (start, end) = (number_in(habit, rate, shown.start), number_in(habit, rate, shown.end))
  (length, shift) = (number_in(habit, rate, shown.length), number_in(habit, rate, shown.shift))
  after_clip = if question.ending == :included { 1 } else { 0 }
  number = match question.ask {
    :length => end + after_clip - start
    :end => start + length - after_clip
    :start => end + after_clip - length
    :move_later => end + shift
    :move_earlier => end - shift
    :next_frame | :last_frame => -1
  }

  if is_place(rate, number) { habit.label_numbered(rate, number) } else { none }
}

spec fn number_in(habit: Habit, rate: Rate, figure: Figure?) -> Int {
  some(:timecode(label)) = figure else return 0
  place = ((60 * label.hours + label.minutes) * 60 + label.seconds) * rate.per_second + label.frames
  if is_place(rate, place) { habit.number_of(rate, place) } else { 0 }
}

pub proof fn a_habit_gives_its_answer(question: Question, miscount: Miscount, habit: Habit) {
  require question.is_programme() and miscount.slip == :counted_by(habit)
  claim miscount.answer(question)
    == counted_with(habit, question).map(label => Figure.timecode(label))

  a_label_has_its_number(habit, question.rate, question.early)
  a_label_has_its_number(habit, question.rate, question.late)
  a_label_has_its_number(habit, question.rate, question.distance())
  rate = question.rate
  early = habit.number_of(rate, place_of(rate, question.early))
  late = habit.number_of(rate, place_of(rate, question.late))
  length = habit.number_of(rate, place_of(rate, question.distance()))
  ends = end_frames(question.ask, question.ending)
  number = if question.ask == :length {
    late - early + ends
  } else if question.ask.looks_back {
    late - length + ends
  } else {
    early + length - ends
  }

  prove question.has_columns()

  // The person adds or subtracts the figures' numbers, and writes the label that the result has.
  prove counted_with(habit, question) == habit.label_numbered(rate, number)

  // The page gets there by counting along the film.
  prove miscount.answer(question)
    == habit.label_numbered(rate, number).map(label => Figure.timecode(label))
}

proof fn a_label_has_its_number(habit: Habit, rate: Rate, frame: Int) {
  require rate.has_frame(frame)
  claim number_in(habit, rate, :timecode(label_of(rate, frame)))
    == habit.number_of(rate, place_of(rate, frame))

  place_follows_label(rate, frame)
}
