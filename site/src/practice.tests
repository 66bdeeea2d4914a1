// Which questions follow a slip, as they're read off the page.
import json
import test_tabs { BrowserTab, css, open_tab }
import ./page_helpers { answer, get_right, open_saved, open_with, text_of }
import ./rules/drill { Drill, Turn }
import ./rules/helpers { between, episode, solid_save }

with test_tabs

// The rate and the ending, as in "25 fps, excluded".
fn setting_of(tab: BrowserTab) -> Text {
  rate = tab.texts(css(".slate dd")).last_where(shown => shown.contains("fps"))
  "{rate else panic("there's no rate")}, {text_of(tab, ".ending dd").cut(' ').0}"
}

// Goes on to the next question that practices the trouble, past an easier one.
fn go_to_practice(tab: BrowserTab, trouble: Str, heading: Str = "") {
  tab.click("Next question")
  if text_of(tab, ".reason") == "An easier one" {
    get_right(tab)
    tab.click("Next question")
  }

  expect text_of(tab, ".reason") == "{heading}Practice: {trouble}"
}

// Gets three in a row right, which makes the trouble solid, and returns their rates and endings.
fn clear(tab: BrowserTab, trouble: Str) -> List<Text> {
  var settings = List<Text>()
  for _ in 0..3 {
    expect text_of(tab, ".is-trouble h3").lower_ascii() == trouble
    go_to_practice(tab, trouble)
    settings.push(setting_of(tab))
    get_right(tab)
  }

  expect text_of(tab, ".is-solid h3").lower_ascii() == trouble
  settings
}

test "two labels skipped at 59.94 are practiced at 59.94, with 29.97 in between" {
  tab = open_with(between(:drop_59_94, :next_frame, "01:00:59;59", "01:01:00;04"))
  answer(tab, "01:01:00;02")
  settings = clear(tab, "skipped labels")
  expect settings[0] == "59.94 fps drop-frame, included" and settings[2] == settings[0]
  expect settings[1].starts_with("29.97 fps drop-frame")
}

test "an excluded end that was counted is practiced excluded, included and excluded" {
  tab = open_with(between(:fps_25, :length, "10:00:10:05", "10:00:10:12", ending: :excluded))
  answer(tab, "8")
  settings = clear(tab, "the end frame")
  expect settings[0] == "25 fps, excluded" and settings[2] == settings[0]
  expect settings[1].ends_with("included")
}

test "a minute that's lost in drop-frame is practiced in drop-frame, with non-drop in between" {
  tab = open_with(between(:drop_29_97, :next_frame, "01:00:59;29", "01:01:00;02"))
  answer(tab, "01:00:00;00")
  settings = clear(tab, "minutes and hours")
  expect settings[0] == "29.97 fps drop-frame, included" and settings[2] == settings[0]
  expect settings[1].starts_with("29.97 fps non-drop")
}

test "a slip's rate and ending outlast a reload, until Show me puts others in their place" {
  tab = open_with(between(:fps_24, :next_frame, "02:15:30:23", "02:15:31:00"))
  answer(tab, "02:15:30:24")
  tab.reload()
  go_to_practice(tab, "frame carries")
  expect setting_of(tab) == "24 fps, included"
  get_right(tab)
  go_to_practice(tab, "frame carries")
  shown = setting_of(tab)
  tab.click("Show me")
  settings = clear(tab, "frame carries")
  expect settings[0] == shown and settings[2] == shown
}

test "a slip in an easier question is practiced as it was made, in another tab too" {
  question = between(:fps_25, :move_later, "10:00:10:07", "10:00:10:10", ending: :excluded)
  (first, second) = (open_with(question, plan: :easier), open_tab("/"))
  answer(first, "10:00:10:09")
  go_to_practice(second, "the end frame")
  expect setting_of(second) == "25 fps, excluded"
}

// Someone who's wholly solid never skips a label in an episode, and reloads.
fn slip_in_episode() -> BrowserTab {
  turn = Turn { plan: :check(:skipped_labels), question: episode() }
  coach = json.decode<Drill>(solid_save).coach
  tab = open_saved(json.fill(`{"current": ?, "coach": ?}`, turn, coach))
  answer(tab, "00:22:30;10")
  tab.reload()
  tab
}

test "a slip in a programme sum is cleared by two shorter ones and another, even after a second slip" {
  tab = slip_in_episode()
  if each(false, true) {
    go_to_practice(tab, "skipped labels")
    tab.click("Show me")
    tab.reload()
  }

  for setting in ["29.97 fps drop-frame, excluded", "59.94 fps drop-frame"] {
    go_to_practice(tab, "skipped labels")
    expect setting_of(tab).starts_with(setting)
    get_right(tab)
  }

  go_to_practice(tab, "skipped labels", heading: "Programme sum | ")
  expect setting_of(tab) == "29.97 fps drop-frame, excluded" and tab.count(css(".is-solid")) == 4
  get_right(tab)
  expect tab.count(css(".is-solid")) == 5 and text_of(tab, ".programmes b") == "1 right of 2"
}
