// Helpers for the page's tests.
import json
import test_tabs { BrowserTab, TabStorageArea, css, open_blank_tab, wait }
import ./rules/profile { Profile }
import ./rules/records { Record }
import ./rules/samples { among_steady, record }
import ./rules/typing { pair }

// His usual gap is 100 ms. He's slow at "ed" and "br", trips on "ie", and has mended "un".
pub fn known_typist() -> Profile {
  Profile {
    lesson: :qxz,
    lines_typed: 2,
    records: [
      Record { pair: pair("th"), gaps: [100; 9], tries: [false; 12] },
      Record { pair: pair("un"), gaps: [100; 9], tries: [false; 12], worst_lag: 50 },
      Record { pair: pair("br"), gaps: [140, 150, 900], tries: [false; 3], worst_lag: 150 },
      Record { pair: pair("ed"), gaps: [200, 160, 210], tries: [false; 3], worst_lag: 100 },
      Record { pair: pair("ie"), gaps: [90], tries: [true, true, false] },
    ],
    scores: [
      profile.Score { words_a_minute: 50, accuracy: 90, mistakes: [:swapped, :skipped, :swapped] },
      profile.Score { words_a_minute: 70, accuracy: 98, mistakes: [:neighbor] },
    ],
  }
}

// His usual gap is 100 ms too. His commonest slow pairs are the least slow.
pub fn writer(has_slips: Bool = false) -> Profile {
  er = record("er", 150, slips: if has_slips { 3 } else { 0 }, tries: 12)
  ku = record("ku", 100, slips: if has_slips { 2 } else { 0 }, tries: 10)
  records = among_steady([record("th", 140), er, record("zz", 200), record("oz", 250), ku])
  Profile { ..known_typist(), records }
}

pub fn open_with(typist: Profile) -> BrowserTab {
  tab = open_blank_tab()
  tab.store(:local, "profile", json.encode(typist))
  tab.visit("/")
  tab
}

pub fn saved_profile(tab: BrowserTab) -> Profile {
  text = tab.stored(:local, "profile") else return Profile {}
  json.try_decode<Profile>(text) else panic("the saved profile can't be read")
}

pub fn is_saved_anywhere(tab: BrowserTab, word: Str) -> Bool {
  TabStorageArea.all.any(area => {
    tab.stored_keys(area).any(key => tab.stored(area, key)?.contains(word) == true)
  })
}

pub fn give_text(tab: BrowserTab, text: Str) {
  tab.click("My text")
  tab.paste("Something that you wrote", text)
  tab.click("Use this text")
}

pub fn remove_text(tab: BrowserTab) {
  tab.click("My text")
  tab.click("Remove my text")
}

pub fn shown_line(tab: BrowserTab) -> Text { tab.texts(css("#original"))[0] }

// Presses a key every 100 ms, which is 120 words a minute.
pub fn type_keys(tab: BrowserTab, keys: [u8]) {
  for key in keys {
    wait(100ms)
    tab.press(if key == ' ' { "space" } else { "{Char(key)}" })
  }
}

pub fn copy_line(tab: BrowserTab) { type_keys(tab, "{shown_line(tab)} ") }

// An element's inline style, as in "left:30% width:5%".
pub fn style_of(tab: BrowserTab, selector: Str) -> Text {
  (tab.attribute(css(selector), "style") else "")
    .replace(": ", ":")
    .replace(";", " ")
    .words()
    .list()
    .join(" ")
}
