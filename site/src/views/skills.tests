import test_tabs { BrowserTab, css, open_tab }
import ../page_helpers { answer, get_right, text_of }

with test_tabs

fn first_record(tab: BrowserTab) -> Text { tab.texts(css(".record"))[0] }

test "a slip is a trouble spot until three in a row are right, with an easier one among them" {
  tab = open_tab("/")
  expect tab.texts(css(".record")) == List.filled(5, "Not tried yet")
  answer(tab, "00010000")
  expect text_of(tab, ".is-trouble h3") == "Skipped labels"
  expect first_record(tab) == "Trouble spot 0 right, 1 slip"

  practice = "Practice: skipped labels"
  for (reason, record, streak) in [
    (practice, "Trouble spot 1 right, 1 slip", 1),
    (practice, "Trouble spot 2 right, 1 slip", 2),
    ("An easier one", "Trouble spot 2 right, 1 slip", 2),
    (practice, "Solid 3 right, 1 slip", 3),
  ] {
    tab.click("Next question")
    expect text_of(tab, ".reason") == reason
    get_right(tab)
    expect first_record(tab) == record and tab.count(css(".earned")) == streak
  }

  tab.click("Next question")
  expect tab.count(css(".reason")) == 0
  expect tab.attribute(css(".marks"), "aria-label") == "4 of 5 right so far"
  expect (tab.count(css(".miss")), tab.count(css(".hit")), tab.count(css(".now"))) == (1, 4, 1)
}

test "practice follows the slip that was made, and not the question's topic" {
  tab = open_tab("/")
  answer(tab, "00:00:59;29")
  tab.click("Next question")
  expect text_of(tab, ".reason") == "Practice: the end frame"
    and first_record(tab) == "Not tried yet"
}

test "starting over asks first" {
  tab = open_tab("/")
  get_right(tab)
  tab.click("Start over")
  tab.press("escape")
  expect first_record(tab) == "On the way 1 right, 0 slips"
  tab.click("Start over")
  tab.click("Clear my progress")
  tab.reload()
  expect first_record(tab) == "Not tried yet" and tab.value(css("#answer")) == ""
}
