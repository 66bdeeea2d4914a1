// Forgotten carries and borrows, as they're read off the page.
import test_tabs { BrowserTab, css }
import ./page_helpers { answer, open_with, text_of }
import ./rules/helpers { long_sum }

with test_tabs

// What the page says was done, what it practices, and the labels on each side of where it opens.
fn diagnosis(tab: BrowserTab) -> List<Text> {
  [
    text_of(tab, ".why strong"),
    text_of(tab, ".is-trouble h3"),
    tab.texts(css(".label"))[6..8].join(" "),
  ]
}

test "a forgotten carry into the minutes is named at drop-frame, with the last skip or without" {
  at_59 = long_sum(:drop_59_94, :end, "02:05:53;14", "02:32:19;33", :included)
  at_29 = long_sum(:drop_29_97, :end, "11:41:28;25", "12:23:23;19", :included)
  (question, figures, typed, seam) = each(
    (at_59, "02:05:53;14 | 00:26:26;20", "02:31:19;33", "02:31:59;59 02:32:00;04"),
    (at_59, "02:05:53;14 | 00:26:26;20", "02:31:19;29", "02:31:59;59 02:32:00;04"),
    (at_29, "11:41:28;25 | 00:41:54;23", "12:22:23;19", "12:22:59;29 12:23:00;02"),
  )

  tab = open_with(question, plan: :check(:tenth_minute))
  expect text_of(tab, ".figure dd") == figures
  answer(tab, typed)
  expect diagnosis(tab)
    == ["You get that by forgetting to carry one to the minutes.", "Minutes and hours", seam]
  tab.click("To the answer")
  expect tab.texts(css(".reading")).last() == "You {typed}"
}

test "a carry that the correction goes back across opens just past the answer, with no count" {
  tab = open_with(long_sum(:drop_59_94, :end, "01:05:30;00", "01:11:59;56", :excluded))
  answer(tab, "01:10:59;56")
  expect tab.has_text(css(".steps"), "01:12:00;00 − 4 = 01:11:59;56")
  opened = diagnosis(tab)
  expect opened == [
    "You get that by forgetting to carry one to the minutes.",
    "Minutes and hours",
    "01:11:59;59 01:12:00;04",
  ]

  expect text_of(tab, ".seam") == "The boundary" and tab.count(css(".reading")) == 0
  tab.click("Back a frame")
  tab.click("Forward a frame")
  expect diagnosis(tab) == opened
}

test "a carry can be forgotten at either end of the day" {
  first = long_sum(:drop_29_97, :start, "00:00:00;00", "00:21:59;29", :included)
  last = long_sum(:fps_25, :length, "22:00:00:00", "23:59:59:24", :included)
  (question, typed, rule) = each(
    (first, "01:00:00;00", "So 23:59:59;29 is followed by 00:00:00;00."),
    (last, "01:00:00:00", "So 23:59:59:24 is followed by 00:00:00:00."),
  )

  tab = open_with(question)
  answer(tab, typed)
  expect text_of(tab, ".why strong").ends_with(" the hours.")
    and text_of(tab, ".why").ends_with(rule)
  expect tab.count(css(".flag")) == 1 and tab.count(css(".reading")) == 0
}
