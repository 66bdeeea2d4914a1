// Steps that the page tests share.
import json
import test_tabs { BrowserTab, css, open_blank_tab }
import ./rules/coach { Plan }
import ./rules/drill { Drill, Turn }
import ./rules/question { Question }
import ./stepping

// Opens a new drill whose first question is this one.
pub fn open_with(question: Question, plan: Plan = :easier) -> BrowserTab {
  open_saved(json.fill(`{"current": ?}`, Turn { plan, question }))
}

pub fn open_saved(saved: Str) -> BrowserTab {
  tab = open_blank_tab()
  tab.store(:local, "drill", saved)
  tab.visit("/")
  tab
}

pub fn answer(tab: BrowserTab, text: Str) {
  tab.type(css("#answer"), text)
  tab.press_in(css("#answer"), "enter")
}

pub fn text_of(tab: BrowserTab, selector: Str) -> Text { tab.texts(css(selector)).join(" | ") }

// Works out the answer from the words on the slate alone, as a careful person would. It steps from
// label to label, and shares no arithmetic with the page.
pub fn solve(tab: BrowserTab) -> Text {
  (names, values) = (tab.texts(css(".slate dt")), tab.texts(css(".slate dd")))
  var slate = Map<Text, Text>()
  for at, name in names { slate[name] = values[at] }
  for note in tab.texts(css(".slot")) { slate["Length"] = slate["Length"].replace(" {note}", "") }
  stepping.solve(text_of(tab, "#prompt"), slate)
}

pub fn get_right(tab: BrowserTab) {
  answer(tab, solve(tab))
  expect text_of(tab, "#verdict").starts_with("Right.")
}

// Calls `reply` with the number of each question that's left in the round, and goes on to the next.
pub fn finish_round(tab: BrowserTab, reply: fn(Int), from: Int = 1) {
  for number in from..=12 {
    reply(number)
    tab.click(if number == 12 { "See the round" } else { "Next question" })
  }
}

// The filmstrip draws this many frames before the seam that's in its middle.
const frames_before_middle = 7

// What's written under each frame, from the one just before the middle of the strip. Every frame
// before that has to have such a text too, or they're miscounted.
pub fn from_middle(tab: BrowserTab, selector: Str) -> List<Text> {
  tab.texts(css(selector))[frames_before_middle - 1..]
}

// The labels on each side of the middle of the strip, which is where it opens.
pub fn middle(tab: BrowserTab) -> Text { from_middle(tab, ".label")[..2].join(" ") }
