// What the page's tests share. They're in page_tests/, a subject to each file, and a test goes with
// the rule that it checks, on whichever day it's played.
import json
import test_tabs { BrowserTab, css, open_tab }
import ./rules/morning { Morning }
import ./rules/progress { Progress }
import ./rules/scripts

pub fn start() -> BrowserTab {
  tab = open_tab("/")
  tab.click("Put on the harness")
  tab
}

// Replaces the save under an open page, as another tab would.
pub fn put_save(tab: BrowserTab, save: Progress) {
  tab.store(:local, "progress", json.encode(save))
}

// Loads the page with this text as its save.
pub fn open_saved_text(text: Str) -> BrowserTab {
  tab = start()
  tab.store(:local, "progress", text)
  tab.reload()
  tab
}

pub fn open_save(save: Progress) -> BrowserTab { open_saved_text(json.encode(save)) }

// Loads the page where these scripts leave off. scripts.tests says how to write one.
pub fn open_after(days: [Str], monday: Morning = 1) -> BrowserTab {
  open_save(scripts.save_of(days, monday: monday))
}

pub fn saved_text(tab: BrowserTab) -> Text? { tab.stored(:local, "progress") }

pub fn click_all(tab: BrowserTab, labels: Str) {
  for label in labels.split(',') { tab.click(label.trim()) }
}

// Plays a script with the buttons.
pub fn play(tab: BrowserTab, script: Str) {
  for at, labels in script.split('/').list() {
    if at > 0 {
      tab.click(
        if text_of(tab, ".route h2") == "The train" { "Board the train" } else { "Walk on" }
      )
    }

    if not labels.is_blank() { click_all(tab, labels) }
  }
}

pub fn ask_for_week(tab: BrowserTab, typed: Str) {
  tab.type("Monday's number", typed)
  tab.click("New week")
}

pub fn text_of(tab: BrowserTab, selector: Str) -> Text { tab.texts(css(selector)).join(" | ") }

pub fn bars(tab: BrowserTab) -> Text { text_of(tab, ".reasons :is(.name, b)") }
