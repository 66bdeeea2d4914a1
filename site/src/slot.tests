// Slot sums, as they're read off the page.
import test_tabs { BrowserTab, css }
import ./page_helpers { answer, finish_round, get_right, open_with, text_of }
import ./rules/helpers { long_sum, slot_22, slot_30, slot_45, slot_90 }
import ./rules/question { Question }

with test_tabs

fn slot_11() -> Question {
  long_sum(:fps_29_97, :end, "01:04:12:15", "01:15:12:15", :excluded)
}

fn slot_120() -> Question {
  long_sum(:drop_59_94, :end, "01:04:12;15", "03:04:12;14", :included)
}

test "a slot sum names its slot under its length, and is marked and counted like any other" {
  (question, figures, right) = each(
    (slot_22(), "10:02:17:09 | 00:22:00:00 A 22-minute slot", "10:24:17:08"),
    (slot_45(), "03:10:05:23 | 00:45:00:00 A 45-minute slot", "02:25:06:00"),
    (slot_30(), "01:04:12;15 | 00:30:00;00 A 30-minute slot", "01:34:12;15"),
    (slot_90(), "11:15:40:31 | 01:30:00:00 A 90-minute slot", "09:45:40:31"),
    (slot_11(), "01:04:12:15 | 00:11:00:00 An 11-minute slot", "01:15:12:15"),
    (slot_120(), "01:04:12;15 | 02:00:00;00 A 120-minute slot", "03:04:12;14"),
  )

  tab = open_with(question)
  expect text_of(tab, ".figure dd") == figures
  tab.reload()
  expect text_of(tab, ".figure dd") == figures
  get_right(tab)
  expect text_of(tab, "#verdict") == "Right. It’s {right}."
  expect text_of(tab, ".programmes b") == "1 right of 1"
}

test "no other question speaks of a slot, before its answer or after" {
  (question, figures) = each(
    (long_sum(:fps_25, :end, "10:02:17:09", "10:24:17:09", :included), "10:02:17:09 | 00:22:00:01"),
    (long_sum(:fps_25, :end, "10:02:17:09", "10:25:17:08", :included), "10:02:17:09 | 00:23:00:00"),
    (
      long_sum(:fps_25, :move_later, "10:02:17:09", "10:24:17:09", :included),
      "10:02:17:09 | 00:22:00:00",
    ),
    (Question { ..slot_22(), ask: :length }, "10:02:17:09 | 10:24:17:08"),
    (Question { ..slot_22(), unit: :frames }, "10:02:17:09 | 33,000 frames"),
    (
      long_sum(:drop_29_97, :end, "01:00:00;00", "01:21:59;29", :included),
      "01:00:00;00 | 00:22:00;02",
    ),
  )

  tab = open_with(question)
  expect text_of(tab, ".figure dd") == figures and not tab.screen().contains("slot")
  tab.click("Show me")
  expect not tab.screen().contains("slot")
}

test "a slot sum's slips are named" {
  (question, typed, cause) = each(
    (slot_22(), "10:24:17:09", "You get that by taking the end frame as excluded."),
    (
      slot_30(),
      "01:34:14;09",
      "You get that by counting the film rightly, but reading the length as non-drop. That makes the length 54,000 frames, when it’s 53,946.",
    ),
  )

  tab = open_with(question)
  answer(tab, typed)
  expect text_of(tab, ".why strong") == cause
}

fn steps_for(question: Question) -> List<Text> {
  tab = open_with(question)
  tab.click("Show me")
  tab.texts(css(".steps p"))
}

test "a slot's longhand can carry its end frame, and borrow an hour" {
  expect steps_for(slot_45()) == [
    "Frames: 23 − 0 + 1 = 24. Carry a second of 24 frames, and write 0.",
    "Minutes: 10 − 45 = −35. Borrow an hour, and write 25.",
    "No label is skipped at 23.976 fps, so nothing needs correcting.",
    "Answer: 02:25:06:00",
  ]
}

test "a drop-frame slot skips as many labels as its film" {
  expect steps_for(slot_30()) == [
    "The film crosses 30 new minutes, 3 of them tenths, so it skips 27 × 2 = 54 labels.",
    "The length has 30 minutes, 3 of them tenths, so it skips 27 × 2 = 54 labels.",
    "The difference is 0, so there’s nothing to add or take off.",
    "Answer: 01:34:12;15",
  ]
}

// The slot's words are in full-sized type, inside the screen and below the line with the length.
fn expect_legible(tab: BrowserTab, slate: Str) {
  (length, words) =
    (tab.bounding_box(css("{slate} dd:has(.slot)")), tab.bounding_box(css("{slate} .slot")))

  expect words.y >= length.y + 20.0 and words.height >= 18.0 and words.x + words.width <= 320.0
  expect not tab.overflows_horizontally(css("{slate} .slot"))
  expect not tab.overflows_horizontally(css(slate)) and not tab.overflows_horizontally(css("html"))
}

test "a slot is named in its replay too, and both are legible on a phone" {
  set_time_limit(120s)
  (question, words) = each((slot_90(), "A 90-minute slot"), (slot_120(), "A 120-minute slot"))
  tab = open_with(question)
  tab.resize(320, 740)
  expect_legible(tab, ".slate")
  finish_round(tab, _ => get_right(tab))
  tab.reload()
  tab.click("Filmstrip for question 1")
  expect text_of(tab, "dialog .slot") == words
  expect_legible(tab, "dialog .slate")
}
