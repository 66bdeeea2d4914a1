import test_tabs { BrowserTab, css, open_tab }
import ../page_helpers { answer, from_middle, middle, open_with, text_of }
import ../rules/helpers {
  act, between, episode, film, long_move, long_sum, non_drop_episode, round_episode,
}

with test_tabs

fn label_under(tab: BrowserTab, mark: Str) -> Text { text_of(tab, "li:has({mark}) .label") }

test "a skipped label opens the strip at the skip, with what was typed under the right frame" {
  tab = open_tab("/")
  expect tab.count(css(".filmstrip")) == 0
  answer(tab, "00:01:00;00")
  expect middle(tab) == "00:00:59;29 00:01:00;02"
  expect text_of(tab, ".seam") == "You strayed here" and label_under(tab, ".seam") == "00:01:00;02"
  expect text_of(tab, ".skipped").trim() == "Skipped ;00 ;01"
    and label_under(tab, ".skipped") == "00:01:00;02"
  expect label_under(tab, ".flag-end") == "00:00:59;29"
    and label_under(tab, ".flag-answer") == "00:01:00;02"
  expect text_of(tab, ".reading") == "You 00:00:59;29 | You 00:01:00;00"
  expect label_under(tab, ".astray") == "00:01:00;02"
  expect tab.texts(css(".lit .label")).last() == "00:00:59;29"
}

test "one question opens at different seams, by how it went wrong" {
  (typed, seam) = each(("8", "00:00:59;29 00:01:00;02"), ("5", "00:01:00;05 00:01:00;06"))

  tab = open_with(between(:drop_29_97, :length, "00:00:59;28", "00:01:00;05"))
  answer(tab, typed)
  expect middle(tab) == seam
}

test "skipping at several non-drop minutes opens at the first, and the gap grows to the answer" {
  tab = open_with(between(:fps_29_97, :end, "06:58:16:27", "07:01:58:08", unit: :timecode))
  answer(tab, "07:01:58:12")
  expect text_of(tab, ".why")
    == "You get that by skipping 2 labels at each new minute but the tenths, as drop-frame does. Seconds and minutes run from 00 to 59, and this rate never skips a label. So 06:58:59:29 is followed by 06:59:00:00."
  expect middle(tab) == "06:58:59:29 06:59:00:00" and text_of(tab, ".seam") == "You strayed here"
  expect from_middle(tab, ".reading")[..2] == ["You 06:58:59:29", "You 06:59:00:02"]
  tab.click("To the answer")
  expect text_of(tab, "li:has(.flag-answer) .reading") == "You 07:01:58:12"
  expect text_of(tab, ".is-trouble h3") == "Minutes and hours"
}

test "an excluded end frame is dark, and is counted only by the person" {
  tab = open_with(between(:fps_25, :length, "10:00:00:10", "10:00:00:13", ending: :excluded))
  answer(tab, "4")
  expect text_of(tab, ".lit .label") == "10:00:00:10 | 10:00:00:11 | 10:00:00:12"
  expect text_of(tab, ".tally") == "1 | 2 | 3"
  expect text_of(tab, ".reading") == "You 1 | You 2 | You 3 | You 4"
  expect label_under(tab, ".astray") == "10:00:00:13"
    and label_under(tab, ".flag-end") == "10:00:00:13"
  expect label_under(tab, ".flag-start") == "10:00:00:10"
}

test "counting back at the wrong rate shows the labels that were imagined" {
  tab = open_with(between(:fps_24, :move_earlier, "01:00:09:22", "01:00:10:01"))
  answer(tab, "01:00:09:23")
  expect text_of(tab, ".tally") == "−3 | −2 | −1 | 0"
  expect text_of(tab, ".astray") == "You 01:00:09:23 | You 01:00:09:24"
}

test "a long clip is counted in seconds and frames, and the buttons jump along it" {
  tab = open_with(between(:fps_25, :end, "10:00:10:20", "10:01:14:06", unit: :timecode))
  answer(tab, "10:01:14:01")
  expect middle(tab) == "10:01:13:24 10:01:14:00"
  expect text_of(tab, "li:has(.flag-answer) .tally") == "1m 3s 12f"
  tab.click("To the start")
  expect middle(tab) == "10:00:10:19 10:00:10:20"
    and text_of(tab, "li:has(.flag-start) .tally") == "0s 1f"
  tab.click("To the answer")
  expect middle(tab) == "10:01:14:05 10:01:14:06"
  tab.click("To the boundary")
  expect middle(tab) == "10:01:13:24 10:01:14:00"
}

test "a length that borrows 100 frames is counted in the person's own columns" {
  tab = open_with(between(:fps_25, :length, "01:00:10:17", "01:00:14:01", unit: :timecode))
  answer(tab, "3:85")
  expect text_of(tab, ".why")
    .starts_with("You get that by treating the frames as an ordinary number")
  expect middle(tab) == "01:00:13:24 01:00:14:00"
  expect from_middle(tab, ".reading") == ["You 3s 8f", "You 3s 84f", "You 3s 85f"]
}

test "the strip steps and scrubs, and stops a little past the question" {
  tab = open_tab("/")
  tab.click("Show me")
  expect text_of(tab, ".seam") == "The boundary" and tab.count(css(".reading")) == 0
  tab.click("Back a frame")
  expect middle(tab) == "00:00:59;28 00:00:59;29"
  for _ in 0..9 { tab.click("Forward a frame") }
  expect middle(tab) == "00:01:00;04 00:01:00;05"
  tab.type("Place on the filmstrip", "1797")
  expect middle(tab) == "00:00:59;26 00:00:59;27"
}

test "the strip follows a drag, and stays put once it's let go" {
  tab = open_tab("/")
  tab.click("Show me")
  film = css(".filmstrip ol")
  tab.point_at(film, 500.0, 80.0)
  tab.pointer_down()
  tab.point_at(film, 270.0, 80.0)
  expect middle(tab) == "00:01:00;03 00:01:00;04"
  tab.pointer_up()
  tab.point_at(film, 700.0, 80.0)
  expect middle(tab) == "00:01:00;03 00:01:00;04"
}

test "the strip stops at both ends of the day" {
  (early, late) = each(("00:00:00:00", "00:00:00:01"), ("23:59:59:23", "23:59:59:24"))
  tab = open_with(between(:fps_25, :length, early, late))
  answer(tab, "1")
  for step in ["Forward a frame", "Back a frame"] {
    for _ in 0..6 { tab.click(step) }
    expect text_of(tab, ".lit .label") == "{early} | {late}"
  }
}

test "a drag that the browser takes over is dropped" {
  tab = open_tab("/")
  tab.click("Show me")
  film = css(".filmstrip ol")
  tab.point_at(film, 500.0, 80.0)
  tab.pointer_down()
  tab.fire_event(film, "pointercancel")
  tab.point_at(film, 270.0, 80.0)
  expect middle(tab) == "00:00:59;29 00:01:00;02"
}

test "a miscount with no boundary to blame opens at the answer, and marks the frame that was named" {
  tab = open_with(between(:fps_25, :move_later, "10:00:00:10", "10:00:00:15"))
  answer(tab, "10:00:00:17")
  expect middle(tab) == "10:00:00:14 10:00:00:15"
  expect text_of(tab, ".reading") == "You chose this"
    and label_under(tab, ".reading") == "10:00:00:17"
  expect tab.count(css(".seam")) == 0 and not tab.is_visible("To the boundary")
  expect tab.count(css(".is-trouble")) == 0
}

test "an answer that no slip gives opens at the boundary that was tested, and isn't said to have strayed there" {
  tab = open_tab("/")
  answer(tab, "00:01:00;09")
  expect middle(tab) == "00:00:59;29 00:01:00;02" and text_of(tab, ".seam") == "The boundary"
}

test "frames that a length missed are said to be left out" {
  tab = open_with(between(:drop_29_97, :length, "00:09:59;29", "00:10:00;02"))
  answer(tab, "2")
  expect text_of(tab, ".reading") == "You 1 | You left it out | You left it out | You 2"
}

test "a shorter length that leaves out frames up to its excluded end shows nothing under that end" {
  tab = open_with(between(:drop_29_97, :length, "01:09:59;29", "01:10:00;02", ending: :excluded))
  answer(tab, "1")
  expect text_of(tab, ".why strong") == "You get that by skipping 2 labels at the new minute."
  expect text_of(tab, ".is-trouble h3") == "Tenth minutes"
  expect text_of(tab, ".reading") == "You 1 | You left it out | You left it out"
  expect tab.count(css("li:has(.flag-end) .reading")) == 0
}

test "a programme is counted in drop-frame lengths" {
  tab = open_with(episode())
  answer(tab, "00:22:30;09")
  expect tab.texts(css(".tally")).last() == "22m 30s 8f"
  expect text_of(tab, ".astray") == "You 22m 30s 9f"
}

test "a film's count has its hours" {
  tab = open_with(film())
  answer(tab, "01:02:40;17")
  tab.click("To the answer")
  expect text_of(tab, "li:has(.flag-answer) .tally") == "1h 44m 30s 10f"
}

test "a slip that runs through a programme opens at its first minute, with the person's count" {
  (question, typed, seam, counts) = each(
    (
      episode(),
      "00:22:30;10",
      "01:00:59;29 01:01:00;02",
      "You 19s 20f 590 frames | You 19s 23f 593 frames",
    ),
    (
      round_episode(),
      "00:22:00;00",
      "01:00:59;29 01:01:00;02",
      "You 1m 0s 0f 1,800 frames | You 1m 0s 3f 1,803 frames",
    ),
    (act(), "01:22:15;33", "01:09:59;59 01:10:00;00", "You 01:09:59;59 | You 01:10:00;04"),
    (film(), "01:02:40;18", "02:46:59;59 02:47:00;04", "You 02:47:00;03 | You 02:47:00;04"),
    (
      non_drop_episode(),
      "01:23:10:22",
      "01:00:59:29 01:01:00:00",
      "You 01:00:59:29 | You 01:01:00:02",
    ),
  )

  tab = open_with(question)
  answer(tab, typed)
  expect middle(tab) == seam and text_of(tab, ".seam.strayed") == "You strayed here"
  expect from_middle(tab, ".reading")[..2].join(" | ") == counts
}

test "a misread length takes the person's count to another frame, where it's what they typed" {
  (question, typed, stop, frames) = each(
    (act(), "01:22:15;33", "01:22:15;25", "length 48,558 frames, when it’s 48,562"),
    (film(), "01:02:40;18", "01:02:37;08", "length 376,022 frames, when it’s 375,834"),
    (long_move(), "01:07:00;00", "01:07:00;14", "move 11,700 frames, when it’s 11,688"),
    (non_drop_episode(), "01:23:10:22", "01:23:09:10", "length 40,470 frames, when it’s 40,510"),
  )

  tab = open_with(question)
  answer(tab, typed)
  expect text_of(tab, ".why strong").ends_with(" That makes the {frames}.")
  tab.click("To your answer")
  expect label_under(tab, ".stop") == stop and text_of(tab, ".stop") == "You {typed}"
}

test "a programme's length is counted up to what was typed, even past a skip at its very end" {
  clip = long_sum(:drop_29_97, :length, "01:00:40;10", "01:23:00;02", :excluded)
  (question, typed, right, theirs) = each(
    (episode(), "00:22:30;10", "22m 30s 8f", "You 22m 30s 10f 40,510 frames"),
    (clip, "00:22:19;22", "22m 19s 20f", "You 22m 19s 22f 40,192 frames"),
  )

  tab = open_with(question)
  answer(tab, typed)
  tab.click("To the end")
  expect tab.texts(css(".tally")).last() == right and tab.texts(css(".reading")).last() == theirs
  expect not tab.is_visible("To your answer")
}

test "a length that's taken for non-drop opens at the first skip, and strays nowhere" {
  (question, typed) = each((episode(), "00:22:28;28"), (long_move(), "01:07:00;14"))
  tab = open_with(question)
  answer(tab, typed)
  expect middle(tab) == "01:00:59;29 01:01:00;02" and text_of(tab, ".seam") == "The boundary"
  expect tab.count(css(".strayed, .reading")) == 0
  expect text_of(tab, ".is-trouble h3") == "Skipped labels"
  tab.type("Place on the filmstrip", "{question.late + 3}")
  expect tab.count(css(".reading")) == 0
}
