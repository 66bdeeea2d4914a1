import test_tabs { css, open_blank_tab, open_tab }
import ./page_helpers { answer, get_right, text_of }

with test_tabs

test "a save that can't be read gives a new drill" {
  tab = open_blank_tab()
  tab.store(:local, "drill", each("", "[1, 2", `{"round": -1}`))
  tab.visit("/")
  expect text_of(tab, ".progress") == "Round 1 · Question 1 of 12"
  get_right(tab)
}

test "the drill goes on when nothing can be saved" {
  tab = open_tab("/")
  tab.set_storage_full(true)
  for _ in 0..2 {
    get_right(tab)
    tab.click("Next question")
  }

  expect text_of(tab, ".progress") == "Round 1 · Question 3 of 12"
}

test "starting over in one tab closes the filmstrip in another" {
  (first, second) = (open_tab("/"), open_tab("/"))
  answer(first, "00010000")
  expect second.count(css(".filmstrip")) == 1
  first.click("Start over")
  first.click("Clear my progress")
  expect second.count(css(".filmstrip")) == 0 and second.count(css(".is-trouble")) == 0
}

test "no run of clicks, typing and reloads makes the page panic" {
  set_time_limit(120s)
  open_tab("/").run_random_steps(150)
}

test "the questions aren't the same each time" {
  var slates = Set<Text>()
  for browser in ["first", "second", "third"] {
    tab = open_tab("/", browser: browser)
    tab.click("Show me")
    tab.click("Next question")
    slates.add(text_of(tab, ".slate dd"))
  }

  expect slates.size > 1
}
