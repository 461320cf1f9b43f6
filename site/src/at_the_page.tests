// Helpers for the page's tests.
import json
import test_tabs { BrowserTab, TabStorageArea, css, open_blank_tab, open_tab, wait }
import ./rules/profile { Profile }
import ./rules/records { Record }
import ./rules/samples { among_steady, record }
import ./rules/typing { pair }

// His usual gap is 100 ms. He's slow at "ed" and "br", trips on "ie", and has mended "un".
pub fn known_typist() -> Profile {
  Profile {
    lesson: :qxz,
    lines_typed: 2,
    records: [
      Record { pair: pair("th"), gaps: [100; 9], tries: [false; 12] },
      Record { pair: pair("un"), gaps: [100; 9], tries: [false; 12], worst_lag: 50 },
      Record { pair: pair("br"), gaps: [140, 150, 900], tries: [false; 3], worst_lag: 150 },
      Record { pair: pair("ed"), gaps: [200, 160, 210], tries: [false; 3], worst_lag: 100 },
      Record { pair: pair("ie"), gaps: [90], tries: [true, true, false] },
    ],
    scores: [
      profile.Score { words_a_minute: 50, accuracy: 90, mistakes: [:swapped, :skipped, :swapped] },
      profile.Score { words_a_minute: 70, accuracy: 98, mistakes: [:neighbor] },
    ],
  }
}

// His usual gap is 100 ms too. His commonest slow pairs are the least slow.
pub fn writer(has_slips: Bool = false) -> Profile {
  er = record("er", 150, slips: if has_slips { 3 } else { 0 }, tries: 12)
  ku = record("ku", 100, slips: if has_slips { 2 } else { 0 }, tries: 10)
  records = among_steady([record("th", 140), er, record("zz", 200), record("oz", 250), ku])
  Profile { ..known_typist(), records }
}

pub fn open_with(typist: Profile) -> BrowserTab {
  tab = open_blank_tab()
  tab.store(:local, "profile", json.encode(typist))
  tab.visit("/")
  tab
}

pub fn open_in_chromium(typist: Profile? = none) -> BrowserTab {
  tab = if typist is some(saved) { open_with(saved) } else { open_tab("/") }

  // Asking for a box moves the test to Chromium, whose focus, cursor and selection are the real
  // ones.
  _ = tab.bounding_box("Your copy")
  tab
}

// Opens the page at a line that has these words, in an order that ends like this.
pub fn open_at_line(words: Str, ending: Str) -> BrowserTab {
  tab = open_tab("/")
  tab.click("All keys")
  give_text(tab, "{words} ".repeat(15))
  while not shown_line(tab).ends_with(ending) { tab.click("Another line") }
  tab
}

// Types a line, damages its save, and reloads.
pub fn open_with_save_cut_short() -> BrowserTab {
  tab = open_tab("/")
  copy_line(tab)
  saved = tab.stored(:local, "profile") else panic("a line was recorded")
  tab.store(:local, "profile", saved.first_bytes(saved.size - 9))
  tab.reload()
  tab
}

pub fn saved_profile(tab: BrowserTab) -> Profile {
  text = tab.stored(:local, "profile") else return Profile {}
  json.try_decode<Profile>(text) else panic("the saved profile can't be read")
}

// Every other try has the 100 ms that `type_keys` takes.
pub fn expect_one_pair_untimed(tab: BrowserTab) {
  records = saved_profile(tab).records
  gaps = records.flat_map(it => it.gaps)
  expect gaps.max() == 100 and gaps.min() == 100
  expect gaps.size == records.sum(it => it.tries.size) - 1
}

pub fn is_saved_anywhere(tab: BrowserTab, word: Str) -> Bool {
  TabStorageArea.all.any(area => {
    tab.stored_keys(area).any(key => tab.stored(area, key)?.contains(word) == true)
  })
}

pub fn give_text(tab: BrowserTab, text: Str) {
  tab.click("My text")
  tab.paste("Something that you wrote", text)
  tab.click("Use this text")
}

pub fn remove_text(tab: BrowserTab) {
  tab.click("My text")
  tab.click("Remove my text")
}

pub fn forget_typing(tab: BrowserTab) {
  tab.click("Forget my typing")
  tab.click("Forget it")
}

pub fn shown_line(tab: BrowserTab) -> Text { tab.texts(css("#original"))[0] }

pub fn totals(tab: BrowserTab) -> List<Text> { tab.texts(css(".totals dd")) }

// The figures at the top of Your last line.
pub fn verdict(tab: BrowserTab) -> List<Text> { tab.texts(css(".verdict li")) }

pub fn uses_only(line: Str, keys: Str) -> Bool { line.bytes.all(key => keys.bytes.has(key)) }

// Presses a key every 100 ms, which is 120 words a minute. A < is Backspace.
pub fn type_keys(tab: BrowserTab, keys: [u8]) {
  for key in keys {
    wait(100ms)
    tab.press(match key {
      ' ' => "space"
      '<' => "backspace"
      else => "{Char(key)}"
    })
  }
}

pub fn copy_line(tab: BrowserTab) { type_keys(tab, "{shown_line(tab)} ") }

pub fn shown_words(tab: BrowserTab) -> List<Text> {
  shown_line(tab).words().list().map(it => "{it}")
}

// Copies the line, with a wrong first letter in each of these words.
pub fn miss(tab: BrowserTab, words: [Text]) {
  keys =
    shown_words(tab).map(it => if words.has(it) { "1" + it.bytes[1..].utf8_lossy() } else { it })
  type_keys(tab, keys.join(" ") + " ")
}

// Misses the line's second word, and returns it.
pub fn miss_a_word(tab: BrowserTab) -> Text {
  word = shown_words(tab)[1]
  miss(tab, [word])
  expect_again(tab, word)
  word
}

pub fn expect_again(tab: BrowserTab, words: Str) {
  expect tab.texts(css(".again")) == ["Again: {words}"] and shown_line(tab).starts_with("{words} ")
}

pub fn has_again(tab: BrowserTab) -> Bool { tab.has_text(css(".practice"), "Again") }

// An element's inline style, as in "left:30% width:5%".
pub fn style_of(tab: BrowserTab, selector: Str) -> Text {
  (tab.attribute(css(selector), "style") else "")
    .replace(": ", ":")
    .replace(";", " ")
    .words()
    .list()
    .join(" ")
}
