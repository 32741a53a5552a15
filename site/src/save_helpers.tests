// Helpers for the page tests that put a save in the browser's storage, or read one back. A paper is
// given in the form that notation.stet writes, so a wedge's letters alone will do.
import json
import test_tabs { BrowserTab, open_blank_tab }
import ./progress { Saved, Stage }

// `more` has any other fields, as JSON.
pub fn save_of(paper: Str, stage: Stage, more: Str = "") -> Text {
  fields = "\"paper\":\"{paper}\",\"stage\":\"{stage.name}\""
  if more.is_empty() { "\{{fields}}" } else { "\{{fields},{more}}" }
}

// To the page, this is a save by another tab. One that's frozen doesn't hear it.
pub fn store_text(tab: BrowserTab, text: Str?, is_heard: Bool = true) {
  tab.store(:local, "snowflake", text, is_heard: is_heard)
}

pub fn store_paper(tab: BrowserTab, paper: Str, stage: Stage, is_heard: Bool = true) {
  store_text(tab, save_of(paper, stage), is_heard: is_heard)
}

pub fn miss_save(tab: BrowserTab, paper: Str, stage: Stage) {
  store_paper(tab, paper, stage, is_heard: false)
}

pub fn stored_text(tab: BrowserTab) -> Text {
  tab.stored(:local, "snowflake") else panic("nothing is saved")
}

pub fn stored_paper(tab: BrowserTab) -> Text { json.decode<Saved>(stored_text(tab)).paper }

pub fn open_with_text(text: Str?) -> BrowserTab {
  tab = open_blank_tab()
  store_text(tab, text)
  tab.visit("/")
  tab
}

pub fn open_with_paper(paper: Str, stage: Stage = :unfolded) -> BrowserTab {
  open_with_text(save_of(paper, stage))
}
