import test_tabs { BrowserTab, css, open_tab }
import ../page_helpers { text_of }

with test_tabs

fn open_light_table() -> BrowserTab {
  tab = open_tab("/")
  tab.click("Light table")
  tab
}

fn look_up(tab: BrowserTab, text: Str) {
  tab.type("Label or frame count", text)
  tab.click("Go")
}

fn readout(tab: BrowserTab) -> Text { text_of(tab, ".readout dd") }

test "it opens at 29.97 drop-frame, which keeps pace with the clock where 23.976 falls behind" {
  tab = open_light_table()
  expect text_of(tab, ".rules").starts_with("At 29.97 fps drop-frame,")
  expect text_of(tab, ".rules")
    .ends_with("No pictures are lost, and the labels keep pace with the clock.")
  tab.click("At 1 second")
  expect readout(tab) == "00:00:01;00 | 30 | 0.001 s behind"
  tab.click("At 10 minutes")
  expect readout(tab) == "00:10:00;00 | 17,982 | On time"
  tab.type("Rate", "23.976 fps")
  expect readout(tab) == "00:10:00:00 | 14,400 | 0.600 s behind"
}

test "a label and its count lead to the same frame" {
  tab = open_light_table()
  look_up(tab, each("00:10:00;00", "00100000", "17982", "17,982"))
  expect readout(tab) == "00:10:00;00 | 17,982 | On time"
  expect text_of(tab, "li:has(.chosen) .label") == "00:10:00;00"
    and text_of(tab, ".chosen") == "17,982"
  expect tab.count(css(".skipped")) == 0
}

test "a change of rate keeps the label, or the nearest that exists" {
  tab = open_light_table()
  tab.click("At 1 hour")
  expect readout(tab) == "01:00:00;00 | 107,892 | 0.003 s ahead"
  tab.type("Rate", "29.97 fps non-drop")
  expect readout(tab) == "01:00:00:00 | 108,000 | 3.600 s behind"
  tab.click("At 1 minute")
  tab.type("Rate", "59.94 fps drop-frame")
  expect readout(tab) == "00:01:00;04 | 3,600 | 0.006 s ahead"
  expect text_of(tab, ".skipped s") == ";00 | ;01 | ;02 | ;03"
  look_up(tab, "23:59:59;59")
  tab.type("Rate", "24 fps")
  expect readout(tab) == "23:59:59:23 | 2,073,599 | On time"
  tab.type("Rate", "50 fps")
  expect readout(tab) == "23:59:59:23 | 4,319,973 | On time"
}

test "a skipped label leads to the next one, and says so until the strip is moved" {
  tab = open_light_table()
  look_up(tab, "00:02:00;01")
  expect readout(tab).starts_with("00:02:00;02 | 3,598")
  expect text_of(tab, ".note") == "00:02:00;01 is skipped, so this is the next label that exists."
  tab.click("Back a frame")
  expect readout(tab).starts_with("00:01:59;29 | 3,597") and text_of(tab, ".note") == ""
}

test "what names no frame leaves the strip where it is, and says why" {
  (typed, reason) = each(
    ("00:00:00;30", "At 29.97 fps drop-frame, a second’s frames run from ;00 to ;29."),
    ("00:00:60;00", "Seconds and minutes run from 00 to 59."),
    ("24:00:00;00", "Hours run from 00 to 23."),
    ("2589408", "The day’s last frame at this rate is 2,589,407."),
    ("", "Type a label such as 01:02:03:04, or a frame count such as 1800."),
  )

  tab = open_light_table()
  look_up(tab, typed)
  expect text_of(tab, ".note") == reason and readout(tab).starts_with("00:01:00;02 | 1,800")
}

test "a half-typed answer survives a look at the light table" {
  tab = open_tab("/")
  tab.type(css("#answer"), "00:01")
  tab.click("Light table")
  expect not tab.is_visible("Check")
  tab.click("Drill")
  expect tab.is_visible("Check") and tab.value(css("#answer")) == "00:01"
}

test "each rate's rules are spelled out" {
  (title, rules) = each(
    (
      "25 fps",
      "At 25 fps, a second’s frames run from :00 to :24. No label is ever skipped. The labels keep exact time.",
    ),
    (
      "23.976 fps",
      "At 23.976 fps, a second’s frames run from :00 to :23. No label is ever skipped. The video runs a little slow, so the labels lose 3.6 seconds an hour.",
    ),
  )

  tab = open_light_table()
  tab.type("Rate", title)
  expect text_of(tab, ".rules") == rules
}
