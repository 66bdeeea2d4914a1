import test_tabs { css, open_tab, wait }
import ./page_helpers { answer, open_with, text_of }
import ./rules/helpers { between }
import ./rules/question { Ask }

with test_tabs

test "the first question says its rate and whether its end frame is included" {
  tab = open_tab("/")
  expect text_of(tab, "#prompt") == "What’s the label of the next frame after this clip?"
  expect text_of(tab, ".slate dt") == "End | Rate | End frame"
  expect text_of(tab, ".slate dd")
    == "00:00:59;29 | 29.97 fps drop-frame | included The end label is the clip’s last frame."
  expect tab.is_focused(css("#answer"))
}

test "each kind of question shows its own figures, and takes its own answer" {
  (ask, prompt, names, figures, right) = each(
    (
      "length",
      "How many frames long is this clip?",
      "Start | End",
      "10:00:00:20 | 10:00:01:05",
      "10 frames",
    ),
    (
      "end",
      "Where does this clip end?",
      "Start | Length",
      "10:00:00:20 | 10 frames",
      "10:00:01:05",
    ),
    (
      "start",
      "Where does this clip start?",
      "End | Length",
      "10:00:01:05 | 10 frames",
      "10:00:00:20",
    ),
    (
      "move_later",
      "This clip is moved later. Where does it end now?",
      "End before the move | Moved later by",
      "10:00:00:20 | 10 frames",
      "10:00:01:05",
    ),
    (
      "move_earlier",
      "This clip is moved earlier. Where does it end now?",
      "End before the move | Moved earlier by",
      "10:00:01:05 | 10 frames",
      "10:00:00:20",
    ),
  )

  tab = open_with(
    between(
      :fps_25,
      Ask.from_name(ask) else panic("no such ask"),
      "10:00:00:20",
      "10:00:01:05",
      ending: :excluded,
    )
  )
  expect text_of(tab, "#prompt") == prompt
  expect text_of(tab, ".figure dt") == names and text_of(tab, ".figure dd") == figures
  expect text_of(tab, ".ending dd") == "excluded The end label is the first frame after the clip."
  answer(tab, right)
  expect text_of(tab, "#verdict") == "Right. It’s {right}."
}

test "a length as timecode can be typed in short" {
  tab = open_with(between(:fps_24, :length, "01:00:10:20", "01:00:14:07", unit: :timecode))
  expect text_of(tab, "#prompt") == "How long is this clip, as timecode?"
  answer(tab, "3:12")
  expect text_of(tab, "#verdict") == "Right. It’s 00:00:03:12."
}

test "a length that's typed in the other unit isn't marked, and the page says which it wants" {
  (question, unreadable, advice, typed, right) = each(
    (
      between(:fps_24, :length, "01:00:10:20", "01:00:14:07", unit: :timecode),
      "312",
      "Type the length as timecode, such as 00:00:03:12, or 3:12 for short.",
      "3:12",
      "00:00:03:12",
    ),
    (
      between(:fps_24, :length, "01:00:10:20", "01:00:11:07"),
      "0:12",
      "Type a whole number of frames, such as 12.",
      "12",
      "12 frames",
    ),
  )

  tab = open_with(question)
  answer(tab, unreadable)
  expect text_of(tab, "[role=alert]") == "That can’t be marked yet. {advice}"
  answer(tab, typed)
  expect text_of(tab, "#verdict") == "Right. It’s {right}."
}

test "a wrong answer is shown beside the right one, and explained" {
  tab = open_tab("/")
  answer(tab, "00010000")
  expect text_of(tab, "#verdict") == "It’s 00:01:00;02, not 00:01:00;00."
  expect text_of(tab, ".why")
    == "You get that by counting labels that are skipped. Drop-frame skips the labels ;00 and ;01 at the start of each minute, except every tenth. So 00:00:59;29 is followed by 00:01:00;02."
  expect text_of(tab, ".whole-frames li")
    == "00:00:59;29 is frame 1,799 | 1,799 + 1 = 1,800 | which is 00:01:00;02"
}

test "a right answer opens the filmstrip only if it's asked for" {
  tab = open_tab("/")
  answer(tab, "00010002")
  expect tab.count(css(".filmstrip")) == 0
  tab.click("Filmstrip")
  expect text_of(tab, "li:has(.seam) .label") == "00:01:00;02"
    and tab.count(css(".why, .reading")) == 0
}

test "an answer that can't be read isn't marked, and can be mended" {
  tab = open_tab("/")
  for typed in ["", "00:01:00", "soon"] {
    answer(tab, typed)
    expect tab.has_text(css("[role=alert]"), "That can’t be marked yet. Type all four fields")
    expect tab.value(css("#answer")) == typed
  }

  tab.type(css("#answer"), "00:01:00:02")
  expect tab.count(css("[role=alert]")) == 0
  tab.click("Check")
  expect text_of(tab, "#verdict") == "Right. It’s 00:01:00;02."
}

test "the keyboard alone gets from one question to the next" {
  tab = open_tab("/")
  answer(tab, "00010002")
  expect tab.is_focused("Next question")
  tab.press("enter")
  expect text_of(tab, ".progress") == "Round 1 · Question 2 of 12"
  expect tab.is_focused(css("#answer")) and tab.value(css("#answer")) == ""
}

test "a reload keeps the question, and doesn't give a second try" {
  tab = open_tab("/")
  tab.click("Show me")
  tab.reload()
  expect text_of(tab, "#verdict") == "It’s 00:01:00;02." and tab.count(css("#answer")) == 0
  tab.click("Next question")
  slate = text_of(tab, ".slate dd")
  tab.reload()
  expect text_of(tab, ".slate dd") == slate
}

test "two tabs share one drill, and a half-typed answer doesn't outlive its question" {
  (first, second) = (open_tab("/"), open_tab("/"))
  second.type(css("#answer"), "00:01")
  answer(first, "00010002")
  expect text_of(second, "#verdict") == "Right. It’s 00:01:00;02."
  first.click("Next question")
  expect text_of(second, ".slate dd") == text_of(first, ".slate dd")
  expect second.value(css("#answer")) == ""
}

test "a double click neither skips a verdict nor gives up on the next question" {
  tab = open_tab("/")
  tab.double_click("Show me")
  expect text_of(tab, "#verdict") == "It’s 00:01:00;02."
  tab.double_click("Next question")
  expect text_of(tab, ".progress") == "Round 1 · Question 2 of 12"
    and tab.count(css("#answer")) == 1
}

test "an Enter that's held down checks the answer, and doesn't go on past the verdict" {
  tab = open_tab("/")
  tab.type(css("#answer"), "00010000")
  tab.key_down("enter")
  for _ in 0..3 { tab.key_repeat("enter") }
  tab.key_up("enter")
  expect text_of(tab, "#verdict") == "It’s 00:01:00;02, not 00:01:00;00."
}

test "on a phone, a wrong answer brings the filmstrip onto the screen, and nothing overflows" {
  tab = open_with(between(:drop_59_94, :length, "01:03:57;22", "01:04:02;04", unit: :timecode))
  tab.resize(360, 740)
  expect not tab.overflows_horizontally(css(".slate"))
  answer(tab, "4:43")
  wait(1s)
  film = tab.bounding_box(css(".filmstrip"))
  expect 0.0 <= film.y and film.y + film.height <= 741.0
  expect not tab.overflows_horizontally(css("html"))
  tab.click("Light table")
  expect not tab.overflows_horizontally(css("html"))
}

test "the largest count that can be typed is just a wrong answer" {
  tab = open_with(between(:fps_25, :length, "00:00:00:10", "00:00:00:13"))
  answer(tab, "9223372036854775807")
  tab.reload()
  expect text_of(tab, "#verdict") == "It’s 4 frames, not 9,223,372,036,854,775,807 frames."
}
