// What Forget my typing leaves behind, in other tabs and in the browser.
import test_tabs { BrowserTab, css, open_blank_tab, open_tab }
import ./at_the_page { copy_line, known_typist, open_with, shown_line }
import ./coming_back { expect_again, forget_typing, has_again, miss_a_word }
import ./rules/profile { Profile }

with test_tabs

// With the first keys and no text, forgetting takes neither away.
fn open_with_first_keys() -> BrowserTab { open_with(Profile { ..known_typist(), lesson: :home }) }

// A tab that's frozen, or left for Back to bring back, hears no saves. So it's played by one in
// another browser, which is given them in silence.
fn open_sleeper(first: BrowserTab) -> BrowserTab {
  sleeper = open_blank_tab(browser: "sleeper")
  share_saves(first, sleeper)
  sleeper.visit("/")
  sleeper
}

fn share_saves(from: BrowserTab, to: BrowserTab) {
  for key in from.stored_keys(:local) + to.stored_keys(:local) {
    to.store(:local, key, from.stored(:local, key), is_heard: false)
  }
}

fn wake(sleeper: BrowserTab, first: BrowserTab) {
  sleeper.hide()
  share_saves(first, sleeper)
  sleeper.show()
}

test "an open tab gets a new line, with no old pairs and no drill" {
  (first, second) = (open_with_first_keys(), open_tab("/"))
  if each(true, false) { second.click("Drill ed") }
  line = shown_line(second)
  forget_typing(first)
  expect shown_line(second) != line
  expect second.texts(css(".focus")) == ["Looking for your slow pairs"]
}

test "a tab that was away loses its missed words, though a line has been recorded since" {
  set_time_limit(120s)
  first = open_with_first_keys()
  second = open_sleeper(first)
  word = miss_a_word(second)
  line = shown_line(second)
  copy_line(first)
  wake(second, first)
  expect_again(second, word)
  expect shown_line(second) == line

  forget_typing(first)
  copy_line(first)
  wake(second, first)
  expect not has_again(second)
}
