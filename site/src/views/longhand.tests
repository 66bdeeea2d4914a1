import test_tabs { BrowserTab, css }
import ../page_helpers { answer, open_with, text_of }
import ../rules/helpers {
  act, drop_frame_step, episode, film, film_at_25, long_move, long_sum, round_episode,
}
import ../rules/question { Question }

with test_tabs

fn shown(question: Question) -> BrowserTab {
  tab = open_with(question)
  tab.click("Show me")
  tab
}

// An empty cell is a dot.
fn columns(tab: BrowserTab) -> List<Text> {
  cells = tab.texts(css(".longhand tbody :is(th, td)"))
  cells
    .map(cell => if cell.is_empty() { "." } else { cell })
    .chunks(6)
    .list()
    .map(row => row.join(" "))
}

test "a length is worked in columns, and the difference in skips is taken off" {
  tab = shown(episode())
  expect columns(tab)
    == ["Borrow . . −1 . .", "End . 01 23 10 20", "Start − 01 00 40 10", "Columns = 00 22 30 10"]
  expect tab.texts(css(".steps p")) == [
    "Seconds: 10 − 40 = −30. Borrow a minute, and write 30.",
    "The film crosses 23 new minutes, 2 of them tenths, so it skips 21 × 2 = 42 labels.",
    "The length has 22 minutes, 2 of them tenths, so it skips 20 × 2 = 40 labels.",
    "After subtracting in columns, take off the film’s 42 and add the length’s 40. The difference is 2, so take off 2.",
    "00:22:30;10 − 2 = 00:22:30;08",
    "Answer: 00:22:30;08",
  ]
  expect tab.texts(css(".whole-frames li"))[2..]
    == ["149,570 − 109,102 = 40,468", "which is 00:22:30;08"]
}

test "an included end takes off its 1, and equal skips need no correction" {
  tab = shown(act())
  expect columns(tab) == [
    "Carry . . +1 . .",
    "Start . 01 08 45 20",
    "Length + 00 13 30 10",
    "End frame − . . . 1",
    "Columns = 01 22 15 29",
  ]
  expect tab.texts(css(".steps p")) == [
    "Seconds: 45 + 30 = 75. Carry a minute, and write 15.",
    "The film crosses 14 new minutes, 2 of them tenths, so it skips 12 × 4 = 48 labels.",
    "The length has 13 minutes, 1 of them a tenth, so it skips 12 × 4 = 48 labels.",
    "The difference is 0, so there’s nothing to add or take off.",
    "Answer: 01:22:15;29",
  ]
}

test "a start, a move and a length are each corrected the right way" {
  (question, reason, conclusion) = each(
    (
      film(),
      "After subtracting in columns, take off the film’s 380 and add the length’s 376. The difference is 4, so take off 4.",
      "01:02:40;20 − 4 = 01:02:40;16",
    ),
    (
      long_move(),
      "After adding in columns, add the film’s 14 and take off the move’s 12. The difference is 2, so add 2.",
      "01:07:00;00 + 2 = 01:07:00;02",
    ),
    (
      round_episode(),
      "After subtracting in columns, take off the film’s 38 and add the length’s 40. The difference is 2, so add 2.",
      "00:22:00;00 + 2 = 00:22:00;02",
    ),
  )

  tab = shown(question)
  expect tab.texts(css(".correcting"))[2..] == [reason, conclusion]
  expect conclusion.ends_with(" = {text_of(tab, ".conclusion b")}")
}

test "at 25 fps, each column borrows, the end frame adds its 1, and nothing needs correcting" {
  tab = shown(film_at_25())
  expect columns(tab) == [
    "Borrow . −1 −1 −1 .",
    "End . 12 04 10 05",
    "Start − 09 58 30 20",
    "End frame + . . . 1",
    "Columns = 02 05 39 11",
  ]
  expect tab.texts(css(".steps p")) == [
    "Frames: 5 − 20 + 1 = −14. Borrow a second of 25 frames, and write 11.",
    "Seconds: 10 − 30 − 1 = −21. Borrow a minute, and write 39.",
    "Minutes: 4 − 58 − 1 = −55. Borrow an hour, and write 5.",
    "No label is skipped at 25 fps, so nothing needs correcting.",
    "Answer: 02:05:39:11",
  ]
}

test "the end frame's 1 can make a carry in one column, while another borrows" {
  tab = shown(long_sum(:fps_25, :length, "01:00:40:00", "01:20:10:24", :included))
  expect columns(tab)[0] == "Carry, borrow . . −1 +1 ."
}

test "a correction that crosses a minute says which minutes were counted" {
  tab = shown(long_sum(:drop_29_97, :length, "01:08:40;02", "01:19:40;02", :excluded))
  expect tab.texts(css(".steps p")) == [
    "The film crosses 11 new minutes, 1 of them a tenth, so it skips 10 × 2 = 20 labels.",
    "The length has 10 minutes, 1 of them a tenth, so it skips 9 × 2 = 18 labels.",
    "After subtracting in columns, take off the film’s 20 and add the length’s 18. The difference is 2, so take off 2.",
    "00:11:00;00 − 2 = 00:10:59;28",
    "That ends in another minute than the columns do. The minutes above are counted to that one.",
    "Answer: 00:10:59;28",
  ]
}

test "the longhand comes above the whole frames, after a right answer too, and only for a programme" {
  (question, right, captions) = each(
    (episode(), "00:22:30;08", "By hand | In whole frames"),
    (drop_frame_step(), "00:01:00;02", ""),
  )

  tab = open_with(question)
  expect tab.count(css(".longhand")) == 0
  answer(tab, right)
  expect text_of(tab, ":is(.longhand, .whole-frames) .caption") == captions
  expect tab.count(css(".filmstrip")) == 0
  tab.click("Filmstrip")
  expect tab.count(css(".whole-frames")) == 1 and tab.count(css(".filmstrip")) == 1
  expect tab.count(css(".longhand")) == if captions.is_empty() { 0 } else { 1 }
}

test "on a phone, the columns line up and nothing overflows" {
  tab = open_with(Question { ..film(), ending: :included })
  tab.resize(320, 740)
  tab.click("Show me")
  expect not tab.overflows_horizontally(css("html"))
    and not tab.overflows_horizontally(css(".longhand"))
  for column in 3..=6 {
    total = tab.bounding_box(css(".is-total > :nth-child({column})"))
    expect tab.bounding_box(css(".longhand tbody tr:first-child > :nth-child({column})")).x
      == total.x
  }
}
