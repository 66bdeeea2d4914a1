// Forgotten carries and borrows, as they're read off the page.
import test_tabs { BrowserTab, css }
import ./page_helpers { answer, open_with, text_of }
import ./rules/helpers { long_sum }

with test_tabs

// What the page says was done, what it practices, and the labels on each side of where it opens.
fn diagnosis(tab: BrowserTab) -> List<Text> {
  [
    text_of(tab, ".why strong"),
    text_of(tab, ".is-trouble h3"),
    tab.texts(css(".label"))[6..8].join(" "),
  ]
}

test "a forgotten carry into the minutes is named at drop-frame, with the last skip or without" {
  at_59 = long_sum(:drop_59_94, :end, "02:05:53;14", "02:32:19;33", :included)
  at_29 = long_sum(:drop_29_97, :end, "11:41:28;25", "12:23:23;19", :included)
  (question, figures, typed, seam) = each(
    (at_59, "02:05:53;14 | 00:26:26;20", "02:31:19;33", "02:31:59;59 02:32:00;04"),
    (at_59, "02:05:53;14 | 00:26:26;20", "02:31:19;29", "02:31:59;59 02:32:00;04"),
    (at_29, "11:41:28;25 | 00:41:54;23", "12:22:23;19", "12:22:59;29 12:23:00;02"),
  )

  tab = open_with(question, plan: :check(:tenth_minute))
  expect text_of(tab, ".figure dd") == figures
  answer(tab, typed)
  expect diagnosis(tab)
    == ["You get that by forgetting to carry one to the minutes.", "Minutes and hours", seam]
  tab.click("To the answer")
  expect tab.texts(css(".reading")).last() == "You {typed}"
}
