// Helpers for the page's tests.
import json
import test_tabs { BrowserTab, css, open_blank_tab, wait }
import ./rules/profile { Profile }

pub fn open_with(typist: Profile) -> BrowserTab {
  tab = open_blank_tab()
  tab.store(:local, "profile", json.encode(typist))
  tab.visit("/")
  tab
}

pub fn saved_profile(tab: BrowserTab) -> Profile {
  text = tab.stored(:local, "profile") else return Profile {}
  json.try_decode<Profile>(text) else panic("the saved profile can't be read")
}

pub fn shown_line(tab: BrowserTab) -> Text { tab.texts(css("#original"))[0] }

// Presses a key every 100 ms, which is 120 words a minute.
pub fn type_keys(tab: BrowserTab, keys: [u8]) {
  for key in keys {
    wait(100ms)
    tab.press(if key == ' ' { "space" } else { "{Char(key)}" })
  }
}

pub fn copy_line(tab: BrowserTab) { type_keys(tab, "{shown_line(tab)} ") }
