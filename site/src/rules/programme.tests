import random
import ./question { Ask, Ending }
import ./timecode { label_of }

fn sample(boundary: Boundary, setting: Setting? = none) -> List<Question> {
  var rng = random.new(7)
  List.filled_by(200, _ => programme_about(boundary, edit rng, setting: setting))
}

fn minutes_in(question: Question) -> Int {
  length = label_of(question.rate, question.distance())
  60 * length.hours + length.minutes
}

test "each boundary has acts, episodes and films, at all of its rates, with each ask and ending" {
  (boundary, rates, asks) = each(
    (Boundary.skipped_labels, 2, 5),
    (:frame_carry, 7, 5),
    (:end_frame, 7, 3),
    (:rollover, 5, 5),
    (:tenth_minute, 2, 5),
  )

  questions = sample(boundary)
  expect Set.of(questions.map(question => question.rate)).size == rates
  expect Set.of(questions.map(question => (question.ask, question.ending))).size == 2 * asks
  expect questions.all(question => 6 <= minutes_in(question) < 180)
  for (least, most) in [(6, 10), (20, 45), (150, 180)] {
    expect questions.any(question => least <= minutes_in(question) < most)
  }
}

test "a programme sum can be made on any boundary at any rate and ending that it could keep" (
  seed: u32,
  boundary: Boundary,
  setting: Setting,
) {
  var rng = random.new(seed)
  if boundary.occurs_at(setting.rate) {
    expect programme_about(boundary, edit rng, setting: setting).setting() == setting
  }
}

// The start's field and the length's come to something other than the end's, but for a carry.
test "a programme sum on a carry needs one in its columns" {
  boundary = each(Boundary.frame_carry, :rollover)
  for question in sample(boundary) {
    [early, length, late] = [question.early, question.distance(), question.late].map(
      count => label_of(question.rate, count)
    ) else panic("there are three")
    expect if boundary == :frame_carry {
      (early.seconds + length.seconds + 1) % 60 == late.seconds
    } else {
      early.minutes + length.minutes != late.minutes
    }
  }
}
