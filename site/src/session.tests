import test_tabs { css, open_tab }
import ./page_helpers { answer, get_right, open_saved, text_of }
import ./rules/helpers { solid_save }

with test_tabs

test "a save that can't be read gives a new drill" {
  tab = open_saved(each("", "[1, 2", `{"round": -1}`))
  expect text_of(tab, ".progress") == "Round 1 · Question 1 of 12"
  get_right(tab)
}

// The first version of the page saved this. Its rows have only their counts.
const first_save: Str = embed "first_save.json"

test "a save from the first version opens as it was left, and its rows go on from their counts" {
  tab = open_saved(first_save)
  expect text_of(tab, ".progress") == "Round 2 · Question 4 of 12"
  expect tab.attribute(css(".marks"), "aria-label") == "2 of 3 right so far"
  expect text_of(tab, ".slate dd")
    == "09:44:26:18 | 09:44:27:05 | 25 fps | included The end label is the clip’s last frame."
  expect tab.texts(css(".record")) == [
    "Solid 3 right, 0 slips",
    "Solid 3 right, 0 slips",
    "Trouble spot 3 right, 1 slip",
    "On the way 2 right, 0 slips",
    "Solid 3 right, 0 slips",
  ]
  expect tab.count(css(".is-trouble .earned")) == 1

  // These are the second on the end frame, an easier one, its third, and the last of another row.
  for solid in [3, 3, 4, 5] {
    get_right(tab)
    expect tab.count(css(".is-solid")) == solid
    tab.click("Next question")
  }
}

test "the drill goes on when nothing can be saved" {
  tab = open_tab("/")
  tab.set_storage_full(true)
  for _ in 0..2 {
    get_right(tab)
    tab.click("Next question")
  }

  expect text_of(tab, ".progress") == "Round 1 · Question 3 of 12"
}

test "starting over in one tab closes the filmstrip in another" {
  (first, second) = (open_tab("/"), open_tab("/"))
  answer(first, "00010000")
  expect second.count(css(".filmstrip")) == 1
  first.click("Start over")
  first.click("Clear my progress")
  expect second.count(css(".filmstrip")) == 0 and second.count(css(".is-trouble")) == 0
}

test "no run of clicks, typing and reloads makes the page panic" {
  set_time_limit(120s)
  open_tab("/").run_random_steps(150)
}

test "the questions aren't the same each time" {
  var slates = Set<Text>()
  for browser in ["first", "second", "third"] {
    tab = open_tab("/", browser: browser)
    tab.click("Show me")
    tab.click("Next question")
    slates.add(text_of(tab, ".slate dd"))
  }

  expect slates.size > 1
}

test "a wholly solid save from before programme sums opens as it was left, and then asks one" {
  tab = open_saved(solid_save)
  expect text_of(tab, ".progress") == "Round 2 · Question 4 of 12"
    and tab.count(css(".is-solid")) == 5
  expect text_of(tab, ".figure dd") == "08:00:59;36 | 44 frames" and tab.count(css(".reason")) == 0
  get_right(tab)
  expect text_of(tab, ".programmes b") == "0 right of 0"
  tab.click("Next question")
  expect text_of(tab, ".reason") == "Programme sum"
}

// The page saved this before it had slot sums.
const programme_save: Str = embed "programme_save.json"

test "a save from before slot sums opens with its question and its progress" {
  tab = open_saved(programme_save)
  expect text_of(tab, ".progress") == "Round 3 · Question 3 of 12"
    and tab.count(css(".is-solid")) == 5
  expect text_of(tab, ".figure dd") == "06:36:14;18 | 08:39:13;52"
  get_right(tab)
  expect text_of(tab, ".programmes b") == "12 right of 12"
}
