// Steps that the page tests share.
import json
import test_tabs { BrowserTab, css, open_blank_tab }
import ./by_hand { Mistake }
import ./rules/coach { Plan }
import ./rules/drill { Drill, Turn }
import ./rules/notation { Figure }
import ./rules/question { Ending, Question }
import ./words/asking

// Opens a new drill whose first question is this one.
pub fn open_with(question: Question, plan: Plan = :easier) -> BrowserTab {
  open_saved(json.fill(`{"current": ?}`, Turn { plan, question }))
}

// The page saved this, wholly solid, before it had programme sums.
pub const solid_save: Str = embed "solid_save.json"

pub fn open_saved(saved: Str) -> BrowserTab {
  tab = open_blank_tab()
  tab.store(:local, "drill", saved)
  tab.visit("/")
  tab
}

pub fn answer(tab: BrowserTab, text: Str) {
  tab.type(css("#answer"), text)
  tab.press_in(css("#answer"), "enter")
}

pub fn text_of(tab: BrowserTab, selector: Str) -> Text { tab.texts(css(selector)).join(" | ") }

// Works out the answer from the words on the slate alone, as a careful person would. It steps from
// label to label, and shares no arithmetic with the page.
pub fn solve(tab: BrowserTab) -> Text {
  (names, values) = (tab.texts(css(".slate dt")), tab.texts(css(".slate dd")))
  var slate = Map<Text, Text>()
  for at, name in names { slate[name] = values[at] }
  for note in tab.texts(css(".slot")) { slate["Length"] = slate["Length"].replace(" {note}", "") }
  by_hand.solve(text_of(tab, "#prompt"), slate)
}

// The same, from a question's words with no page. A mistaken person goes by their own `ending` or
// `skips`, whatever the question says.
pub fn count_out(question: Question, ending: Ending? = none, skips: Int? = none) -> Figure {
  count_with(question, Mistake { skips }, ending: ending) else panic("a figure is a skipped label")
}

// It's none if the question shows a figure that doesn't exist for this person.
pub fn count_with(question: Question, mistake: Mistake, ending: Ending? = none) -> Figure? {
  var slate = Map.of(asking.facts(question), shown => (shown.name, shown.value))
  slate["Rate"] = question.rate.title
  slate["End frame"] = (ending else question.ending).name
  if not by_hand.can_read(slate, mistake) { return none }
  typed = by_hand.solve(asking.prompt(question), slate, mistake: mistake)
  asking.format_for(question).read(typed) else panic("{typed} can't be read")
}

pub fn get_right(tab: BrowserTab) {
  answer(tab, solve(tab))
  expect text_of(tab, "#verdict").starts_with("Right.")
}

// Calls `reply` with the number of each question that's left in the round, and goes on to the next.
pub fn finish_round(tab: BrowserTab, reply: fn(Int), from: Int = 1) {
  for number in from..=12 {
    reply(number)
    tab.click(if number == 12 { "See the round" } else { "Next question" })
  }
}

// The filmstrip draws this many frames before the seam that's in its middle.
const frames_before_middle = 7

// What's written under each frame, from the one just before the middle of the strip. Every frame
// before that has to have such a text too, or they're miscounted.
pub fn from_middle(tab: BrowserTab, selector: Str) -> List<Text> {
  tab.texts(css(selector))[frames_before_middle - 1..]
}

// The labels on each side of the middle of the strip, which is where it opens.
pub fn middle(tab: BrowserTab) -> Text { from_middle(tab, ".label")[..2].join(" ") }
