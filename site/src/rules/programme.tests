import random
import ../stepping { Mistake }
import ./helpers { count_with }
import ./longhand { longhand_of }
import ./question { Ask, Ending }
import ./timecode { label_of }

fn sample(boundary: Boundary, setting: Setting? = none) -> List<Question> {
  var rng = random.new(7)
  List.filled_by(200, _ => programme_about(boundary, edit rng, setting: setting))
}

fn minutes_in(question: Question) -> Int {
  length = label_of(question.rate, question.distance())
  60 * length.hours + length.minutes
}

test "each boundary has acts, episodes and films, at all of its rates, with each ask and ending" {
  (boundary, rates, asks) = each(
    (Boundary.skipped_labels, 2, 5),
    (:frame_carry, 7, 5),
    (:end_frame, 7, 3),
    (:rollover, 5, 5),
    (:tenth_minute, 2, 5),
  )

  questions = sample(boundary)
  expect Set.of(questions.map(question => question.rate)).size == rates
  expect Set.of(questions.map(question => (question.ask, question.ending))).size == 2 * asks
  expect questions.all(question => 6 <= minutes_in(question) < 180)
  for (least, most) in [(6, 10), (20, 45), (150, 180)] {
    expect questions.any(question => least <= minutes_in(question) < most)
  }
}

test "a programme sum can be made on any boundary at any rate and ending that it could keep" (
  seed: u32,
  boundary: Boundary,
  setting: Setting,
) {
  var rng = random.new(seed)
  if boundary.occurs_at(setting.rate) {
    expect programme_about(boundary, edit rng, setting: setting).setting() == setting
  }
}

// The start's field and the length's come to something other than the end's, but for a carry.
test "a programme sum on a carry needs one in its columns" {
  boundary = each(Boundary.frame_carry, :rollover)
  for question in sample(boundary) {
    [early, length, late] = [question.early, question.distance(), question.late].map(
      count => label_of(question.rate, count)
    ) else panic("there are three")
    expect if boundary == :frame_carry {
      (early.seconds + length.seconds + 1) % 60 == late.seconds
    } else {
      early.minutes + length.minutes != late.minutes
    }
  }
}

test "someone who counts with a boundary's mistake gets its programme sum wrong, and is told why" (
  seed: u32,
  ending: Ending,
) {
  var rng = random.new(seed)
  for (boundary, rate, mistake) in [
    (Boundary.skipped_labels, Rate.drop_29_97, Mistake { skips: 0 }),
    (Boundary.skipped_labels, Rate.drop_59_94, Mistake { skips: 0 }),
    (Boundary.tenth_minute, Rate.drop_29_97, Mistake { skips_tenths: true }),
    (Boundary.tenth_minute, Rate.drop_59_94, Mistake { skips_tenths: true }),
    (Boundary.rollover, Rate.fps_29_97, Mistake { skips: 2 }),
  ] {
    question = programme_about(boundary, edit rng, setting: Setting { rate, ending })
    answer = count_with(question, mistake) else panic("a figure gives the mistake away")
    stray = diagnose(question, none, answer)
    expect not question.is_right(answer)
    expect stray.boundary == boundary and stray.slip is some(:counted_by(_))
  }
}

test "a programme sum on skipped labels can be corrected either way" {
  corrections = sample(:skipped_labels).map(question => longhand_of(question).correction)
  expect Set.of(corrections) == Set.of([-4, -2, 2, 4])
}
