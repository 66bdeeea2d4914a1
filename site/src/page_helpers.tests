// Steps that the page tests share.
import json
import test_tabs { BrowserTab, css, open_blank_tab }
import ./rules/coach { Plan }
import ./rules/drill { Drill, Turn }
import ./rules/question { Question }

// Opens a new drill whose first question is this one.
pub fn open_with(question: Question, plan: Plan = :easier) -> BrowserTab {
  saved = json.fill(`{"current": ?}`, Turn { plan, question })
  tab = open_blank_tab()
  tab.store(:local, "drill", saved)
  tab.visit("/")
  tab
}

pub fn answer(tab: BrowserTab, text: Str) {
  tab.type(css("#answer"), text)
  tab.press_in(css("#answer"), "enter")
}

pub fn text_of(tab: BrowserTab, selector: Str) -> Text { tab.texts(css(selector)).join(" | ") }
