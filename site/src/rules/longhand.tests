import random
import ./boundary { Boundary }
import ./helpers { label, long_sum }
import ./programme { programme_about }
import ./timecode { labels_skipped_at }

// Looks at every frame on the way.
fn skips_seen(rate: Rate, from: Int, to: Int) -> Skips {
  var seen = Skips { minutes: 0, tenths: 0, labels: 0 }, minutes = label_of(rate, from).minutes
  for frame in from + 1..=to {
    if label_of(rate, frame).minutes == minutes { continue }
    minutes = label_of(rate, frame).minutes
    seen.minutes += 1
    if minutes % 10 == 0 { seen.tenths += 1 }
    seen.labels += labels_skipped_at(rate, frame).size
  }

  seen
}

test "the longhand has the skips that are seen along the film, and ends on the right answer" (
  seed: u32,
  boundary: Boundary,
) {
  var rng = random.new(seed)
  question = programme_about(boundary, edit rng)
  sum = longhand_of(question)
  expect sum.film == skips_seen(question.rate, question.early, question.late)
  expect sum.length == skips_seen(question.rate, 0, question.distance())
  expect question.right_answer() == :timecode(sum.answer)
}

test "the columns can fall before midnight, and are corrected back into the day" {
  sum = longhand_of(long_sum(:drop_29_97, :start, "00:00:00;00", "00:21:59;29", :included))
  expect sum.hours == -1 and label("00:00:00;00") == :timecode(sum.answer)
}

test "the correction can undo a column's carry, so that the answer needs none" {
  end = long_sum(:drop_29_97, :end, "04:28:13;16", "04:42:35;28", :excluded)
  expect end.givens().length == label("00:14:22;14")
  expect longhand_of(end).carry_from(:frames) == 1 and not Column.frames.needs_carry(end)
}
