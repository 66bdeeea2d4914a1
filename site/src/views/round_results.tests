import test_tabs { BrowserTab, css, open_tab }
import ../page_helpers { answer, finish_round, get_right, text_of }

with test_tabs

fn first_row(tab: BrowserTab) -> List<Text> { tab.texts(css("tbody td"))[..6] }

test "the results list every question, and any can be played again" {
  set_time_limit(120s)
  tab = open_tab("/")
  answer(tab, "00010000")
  tab.click("Next question")
  finish_round(tab, _ => get_right(tab), from: 2)
  expect text_of(tab, "#score") == "11 of 12 right"
  expect text_of(tab, "#outlook").starts_with("You have no trouble spots.")
  expect text_of(tab, ".status") == "Skipped labels" + " | Right".repeat(11)
  expect first_row(tab)
    == ["1", "Next frame", "29.97 fps drop-frame", "00:01:00;00", "00:01:00;02", "Skipped labels"]

  // Sorting moves the first question to the end, and its button has to go with it.
  tab.click("Result")
  expect first_row(tab)[5] == "Right"
  tab.click("Filmstrip for question 1")
  expect text_of(tab, "dialog #verdict") == "It’s 00:01:00;02, not 00:01:00;00."
  expect text_of(tab, "dialog .slate dd")
    == "00:00:59;29 | 29.97 fps drop-frame | included The end label is the clip’s last frame."
  expect text_of(tab, "dialog li:has(.seam) .label") == "00:01:00;02"
  tab.click("Close")
  expect tab.count(css("dialog")) == 0
  second_answer = first_row(tab)[4]
  tab.click("Filmstrip for question 2")
  expect text_of(tab, "dialog #verdict") == "Right. It’s {second_answer}."
}

test "trouble is carried into the next round" {
  set_time_limit(120s)
  tab = open_tab("/")
  finish_round(tab, _ => tab.click("Show me"))
  tab.reload()
  expect text_of(tab, "#score") == "0 of 12 right" and first_row(tab)[3] == "Shown"
  expect text_of(tab, "#outlook")
    == "The next round works on skipped labels, with easier questions mixed in."
  expect tab.texts(css(".status")).count(result => result == "Skipped labels") == 9
  expect tab.texts(css(".status")).count(result => result == "Not answered") == 3
  expect text_of(tab, "tbody tr:nth-of-type(4) :is(td:nth-child(4), .status)")
    == "Shown | Not answered"
  tab.click("Next round")
  expect text_of(tab, ".progress") == "Round 2 · Question 1 of 12"
  expect text_of(tab, ".is-trouble .record") == "Trouble spot 0 right, 9 slips"
}

test "two clean rounds make every boundary solid" {
  set_time_limit(120s)
  tab = open_tab("/")
  finish_round(tab, _ => get_right(tab))
  tab.click("Next round")
  finish_round(tab, _ => get_right(tab))
  expect text_of(tab, "#score") == "12 of 12 right" and tab.count(css(".is-solid")) == 5
  expect text_of(tab, "#outlook").starts_with("Every boundary is solid.")
}

test "the last nine of two clean rounds are programme sums, which are counted until Start over" {
  set_time_limit(120s)
  tab = open_tab("/")
  finish_round(tab, _ => get_right(tab))
  tab.click("Next round")
  finish_round(tab, number => {
    expect text_of(tab, ".reason") == if number > 3 { "Programme sum" } else { "" }
    get_right(tab)
  })

  tab.reload()
  expect text_of(tab, ".programmes")
    == "Programme sums come while all five are solid, and to clear a trouble spot that one has found. 9 right of 9"
  tab.click("Filmstrip for question 12")
  expect text_of(tab, "dialog :is(.longhand, .whole-frames) .caption")
    == "By hand | In whole frames"
  expect text_of(tab, "dialog #verdict") == "Right. It’s {text_of(tab, ".conclusion b")}."
  tab.click("Close")
  tab.click("Start over")
  tab.click("Clear my progress")
  expect text_of(tab, ".programmes b") == "0 right of 0"
}
