import json
import random
import ./drill { Drill }
import ./helpers { answer_rightly, go_on, solid_save }
import ./question { Question }
import ./timecode { label_of }

// What someone who's wholly solid is asked, if they get everything right.
fn programme_sums(count: Int, seed: Int) -> List<Question> {
  var drill = json.decode<Drill>(solid_save), rng = random.new(seed), asked = List<Question>()
  while asked.size < count {
    if drill.current.question.is_programme() { asked.push(drill.current.question) }
    answer_rightly(edit drill)
    go_on(edit drill, edit rng)
  }

  asked
}

test "of 5,000 programme sums, a tenth to a third of the starts and ends are slots, of every kind" {
  set_time_limit(120s)
  asked = programme_sums(5000, each(1, 2))
  starts_and_ends = asked.count(question => question.ask is :start | :end)
  sums = asked.filter(question => slot_of(question) is not none)
  expect 3 * sums.size <= starts_and_ends <= 10 * sums.size
  expect Set.of(sums.filter_map(slot_of)) == Set.of([11, 22, 24, 30, 44, 45, 52, 60, 90, 120])
  expect Set.of(sums.map(question => (question.rate, question.ending, question.ask))).size == 7 * 4

  // The other six slots would be skipped labels.
  at_drop_frame = sums.filter(question => question.rate.is_drop_frame())
  expect Set.of(at_drop_frame.filter_map(slot_of)) == Set.of([30, 60, 90, 120])

  // The start or end that's given is still ragged.
  given = sums.map(question => label_of(question.rate, question.origin()))
  expect Set.of(given.map(label => label.seconds)).size > 50
  expect 10 * given.count(label => label.frames == 0) < given.size
}
