// Forgotten carries and borrows, as they're read off the page.
import test_tabs { BrowserTab, css }
import ./page_helpers { answer, from_middle, middle, open_with, text_of }
import ./rules/helpers { long_sum, slot_45 }

with test_tabs

// What the page says was done, what it practices, and the labels on each side of where it opens.
fn diagnosis(tab: BrowserTab) -> List<Text> {
  [text_of(tab, ".why strong"), text_of(tab, ".is-trouble h3"), middle(tab)]
}

test "a forgotten carry into the minutes is named at drop-frame, with the last skip or without" {
  at_59 = long_sum(:drop_59_94, :end, "02:05:53;14", "02:32:19;33", :included)
  at_29 = long_sum(:drop_29_97, :end, "11:41:28;25", "12:23:23;19", :included)
  (question, figures, typed, seam) = each(
    (at_59, "02:05:53;14 | 00:26:26;20", "02:31:19;33", "02:31:59;59 02:32:00;04"),
    (at_59, "02:05:53;14 | 00:26:26;20", "02:31:19;29", "02:31:59;59 02:32:00;04"),
    (at_29, "11:41:28;25 | 00:41:54;23", "12:22:23;19", "12:22:59;29 12:23:00;02"),
  )

  tab = open_with(question, plan: :check(:tenth_minute))
  expect text_of(tab, ".figure dd") == figures
  answer(tab, typed)
  expect diagnosis(tab)
    == ["You get that by forgetting to carry one to the minutes.", "Minutes and hours", seam]
  tab.click("To the answer")
  expect tab.texts(css(".reading")).last() == "You {typed}"
}

test "a shorter drop-frame sum's forgotten carry is only named if its skip is missed too" {
  (typed, cause, blamed, caption) = each(
    (
      "01:00:10;10",
      "You get that by forgetting to carry one to the minutes.",
      "Minutes and hours",
      "You strayed here",
    ),
    (
      "01:00:10;12",
      "That’s 1,798 frames too early, and none of the usual slips gives it.",
      "Skipped labels",
      "The boundary",
    ),
  )

  move = long_sum(:drop_29_97, :move_later, "01:00:50;10", "01:01:10;12", :included)
  tab = open_with(move, plan: :check(:skipped_labels))
  expect text_of(tab, ".figure dd") == "01:00:50;10 | 00:00:20;00"
  answer(tab, typed)
  expect diagnosis(tab) == [cause, blamed, "01:00:59;29 01:01:00;02"]
  expect text_of(tab, ".seam") == caption
}

test "a borrow that's never taken off the hours opens at the hour, and is counted back from there" {
  tab = open_with(long_sum(:drop_29_97, :move_earlier, "02:23:10;05", "03:05:20;10", :included))
  expect text_of(tab, ".figure dd") == "03:05:20;10 | 00:42:10;05"
  answer(tab, "03:23:10;05")
  expect diagnosis(tab) == [
    "You get that by borrowing without taking one off the hours.",
    "Minutes and hours",
    "02:59:59;29 03:00:00;00",
  ]

  tab.click("To the answer")
  expect text_of(tab, "li:has(.flag-answer) .reading") == "You 03:23:10;05"
}

test "a carry that the correction goes back across opens just past the answer, with no count" {
  tab = open_with(long_sum(:drop_59_94, :end, "01:05:30;00", "01:11:59;56", :excluded))
  answer(tab, "01:10:59;56")
  expect tab.has_text(css(".steps"), "01:12:00;00 − 4 = 01:11:59;56")
  opened = diagnosis(tab)
  expect opened == [
    "You get that by forgetting to carry one to the minutes.",
    "Minutes and hours",
    "01:11:59;59 01:12:00;04",
  ]

  expect text_of(tab, ".seam") == "The boundary" and tab.count(css(".reading")) == 0
  tab.click("Back a frame")
  tab.click("Forward a frame")
  expect diagnosis(tab) == opened
}

test "a carry can be forgotten at either end of the day" {
  first = long_sum(:drop_29_97, :start, "00:00:00;00", "00:21:59;29", :included)
  last = long_sum(:fps_25, :length, "22:00:00:00", "23:59:59:24", :included)
  (question, typed, rule) = each(
    (first, "01:00:00;00", "So 23:59:59;29 is followed by 00:00:00;00."),
    (last, "01:00:00:00", "So 23:59:59:24 is followed by 00:00:00:00."),
  )

  tab = open_with(question)
  answer(tab, typed)
  expect text_of(tab, ".why strong").ends_with(" the hours.")
    and text_of(tab, ".why").ends_with(rule)
  expect tab.count(css(".flag")) == 1 and tab.count(css(".reading")) == 0
}

const forgot_carry = "You get that by forgetting to carry one to the seconds."
const forgot_borrow = "You get that by borrowing without taking one off the seconds."

test "a carry that only the end frame's 1 makes is named, and opens at the clip's edge with no count" {
  end = long_sum(:fps_24, :end, "01:47:16:00", "02:09:15:23", :included)
  length = long_sum(:fps_25, :length, "01:00:10:00", "01:20:30:24", :included)
  short = long_sum(:fps_25, :length, "01:00:10:00", "01:00:13:24", :included)
  (question, typed, cause, seam) = each(
    (slot_45(), "02:25:05:00", forgot_carry, "02:25:05:23 02:25:06:00"),
    (end, "02:09:16:23", forgot_borrow, "02:09:15:23 02:09:16:00"),
    (length, "00:20:20:00", forgot_carry, "01:20:30:24 01:20:31:00"),
    (short, "00:00:03:00", forgot_carry, "01:00:13:24 01:00:14:00"),
  )

  tab = open_with(question, plan: :check(:end_frame))
  answer(tab, typed)
  expect diagnosis(tab) == [cause, "Frame carries", seam]
  expect text_of(tab, ".seam") == "The boundary" and tab.count(css(".reading")) == 0
}

test "frames that the end frame's 1 leaves too high open at the clip's edge too" {
  tab = open_with(slot_45(), plan: :check(:end_frame))
  answer(tab, "02:25:05:24")
  expect diagnosis(tab)[1..] == ["Frame carries", "02:25:05:23 02:25:06:00"]
  expect text_of(tab, ".why")
    == "There’s no such timecode at 23.976 fps. At 23.976 fps, a second’s frames run from :00 to :23. So 02:25:05:23 is followed by 02:25:06:00."
}

test "leaving that 1 out is still the other end frame" {
  tab = open_with(slot_45(), plan: :check(:frame_carry))
  answer(tab, "02:25:05:23")
  expect diagnosis(tab)[..2]
    == ["You get that by taking the end frame as excluded.", "The end frame"]
}

test "a carry of the frames is named though the correction goes back across its second" {
  end = long_sum(:drop_29_97, :end, "04:28:13;16", "04:42:35;28", :excluded)
  start = long_sum(:drop_59_94, :start, "03:32:03;00", "04:31:05;13", :excluded)
  (question, length, typed, cause, seam) = each(
    (end, "00:14:22;14", "04:42:34;28", forgot_carry, "04:42:34;29 04:42:35;00"),
    (start, "00:59:02;17", "03:32:04;00", forgot_borrow, "03:32:03;59 03:32:04;00"),
  )

  tab = open_with(question, plan: :check(:skipped_labels))
  expect text_of(tab, ".figure dd").ends_with(length)
  answer(tab, typed)
  expect diagnosis(tab) == [cause, "Frame carries", seam]
  tab.click("To the answer")
  expect text_of(tab, "li:has(.flag-answer) .reading") == "You {typed}"
}

test "a count ends on what was typed, though the borrow falls just before an excluded end" {
  tab = open_with(long_sum(:fps_25, :length, "01:00:10:05", "01:00:13:00", :excluded))
  answer(tab, "3:20")
  expect diagnosis(tab) == [forgot_borrow, "Frame carries", "01:00:12:24 01:00:13:00"]
  expect from_middle(tab, ".reading") == ["You 2s 20f", "You 3s 20f"]
}
