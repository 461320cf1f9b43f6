// What Forget my typing leaves behind, in other tabs and in the browser.
import json
import test_tabs { BrowserTab, TabStorageArea, css, open_blank_tab, open_tab }
import ./at_the_page {
  copy_line, expect_again, forget_typing, give_text, has_again, is_saved_anywhere, known_typist,
  miss_a_word, open_with, open_with_save_cut_short, saved_profile, shown_line, totals, type_keys,
  uses_only, verdict,
}
import ./rules/profile { Profile }
import ./rules/samples { eight_words }

with test_tabs

// With the first keys and no text, forgetting takes neither away.
fn open_with_first_keys() -> BrowserTab { open_with(Profile { ..known_typist(), lesson: :home }) }

// A tab that's frozen, or left for Back to bring back, hears no saves. So it's played by one in
// another browser, which is given them in silence.
fn open_sleeper(first: BrowserTab) -> BrowserTab {
  sleeper = open_blank_tab(browser: "sleeper")
  share_saves(first, sleeper)
  sleeper.visit("/")
  sleeper
}

fn share_saves(from: BrowserTab, to: BrowserTab) {
  for key in from.stored_keys(:local) + to.stored_keys(:local) {
    to.store(:local, key, from.stored(:local, key), is_heard: false)
  }
}

fn wake(sleeper: BrowserTab, first: BrowserTab) {
  sleeper.hide()
  share_saves(first, sleeper)
  sleeper.show()
}

test "forgetting asks first, and then goes back to the first keys" {
  tab = open_with(known_typist())
  copy_line(tab)
  tab.click("Forget my typing")
  tab.click("Cancel")
  expect saved_profile(tab).lines_typed == 3 and tab.is_visible(css(".strip"))
  forget_typing(tab)
  expect saved_profile(tab) == Profile {} and not tab.is_visible(css(".strip"))
  expect uses_only(shown_line(tab), "asdfghjklei ")
}

test "an open tab gets a new line, with no old pairs and no drill" {
  (first, second) = (open_with_first_keys(), open_tab("/"))
  if each(true, false) { second.click("Drill ed") }
  line = shown_line(second)
  forget_typing(first)
  expect shown_line(second) != line
  expect second.texts(css(".focus")) == ["Looking for your slow pairs"]
}

test "only the tab that forgets loses its last line, and shows the example again" {
  (first, second) = (open_tab("/"), open_tab("/"))
  for it in [first, second] { copy_line(it) }
  forget_typing(first)
  expect first.is_visible("An example keyboard") and not first.is_visible(css(".strip"))
  expect totals(second)[2] == "0" and second.is_visible("Your keyboard")
  expect verdict(second) == ["120 wpm", "100% right"] and second.is_visible(css(".strip"))
}

test "a tab that was away loses its missed words, though a line has been recorded since" {
  set_time_limit(120s)
  first = open_with_first_keys()
  second = open_sleeper(first)
  word = miss_a_word(second)
  line = shown_line(second)
  copy_line(first)
  wake(second, first)
  expect_again(second, word)
  expect shown_line(second) == line

  forget_typing(first)
  copy_line(first)
  wake(second, first)
  expect not has_again(second)
}

// What a tab can be in the middle of.
type Business = nothing | drill | missed_word | half_a_line

test "whatever a tab is doing, it starts afresh each time that another forgets, and only then" {
  set_time_limit(120s)
  (business, is_asleep) = (Business.all[each(0..4)], each(false, true))
  first = open_with_first_keys()
  second = if is_asleep { open_sleeper(first) } else { open_tab("/") }
  for round in 0..2 {
    match business {
      :nothing => {}
      :drill => if round == 0 { second.click("Drill ed") }  // After that, no pair is weak.
      :missed_word => _ = miss_a_word(second)
      :half_a_line => type_keys(second, shown_line(second).bytes[..9])
    }

    // None of these is forgetting.
    was = (second.texts(css(".aims, #original")), second.value("Your copy"))
    first.click("Add them now")
    first.reload()
    if is_asleep { wake(second, first) }
    expect (second.texts(css(".aims, #original")), second.value("Your copy")) == was

    // By the time that a sleeper wakes, no save is empty and no keys have gone.
    line = shown_line(second)
    forget_typing(first)
    if not is_asleep {
      expect second.texts(css(".aims")) == ["Looking for your slow pairs"]
    }

    first.click("Add them now")
    copy_line(first)
    if is_asleep { wake(second, first) }
    expect shown_line(second) != line and second.value("Your copy") == ""
    expect second.texts(css(".aims")) == ["Looking for your slow pairs"]
  }
}

test "giving the same text again leaves a second tab alone" {
  (first, second) = (open_tab("/"), open_tab("/"))
  give_text(first, "{eight_words} ".repeat(15))
  word = miss_a_word(second)
  line = shown_line(second)
  give_text(first, "{eight_words} ".repeat(15))
  expect_again(second, word)
  expect shown_line(second) == line
}

test "forgetting leaves no times from a save that was cut short" {
  tab = open_with_save_cut_short()
  copy_line(tab)
  expect is_saved_anywhere(tab, "gaps")
  forget_typing(tab)
  expect not is_saved_anywhere(tab, "gaps")
}

test "forgetting empties the page even while nothing can be saved" {
  tab = open_tab("/")
  tab.set_storage_full(true)
  give_text(tab, "{eight_words} ".repeat(15))
  copy_line(tab)
  expect totals(tab)[2] == "1" and tab.is_visible(css(".text-size"))
  forget_typing(tab)
  expect totals(tab)[2] == "0" and not tab.is_visible(css(".text-size"))
}

// All that's in the browser, but for the random mark that other tabs follow.
fn all_saves(tab: BrowserTab) -> List<(Text, Text?)> {
  TabStorageArea.all.flat_map(area => {
    tab.stored_keys(area)
      .filter(key => key != "forgetting")
      .map(key => (key, tab.stored(area, key)))
  })
}

fn open_with_results_and_text(browser: Str) -> BrowserTab {
  tab = open_tab("/", browser: browser)
  tab.store(:local, "profile", json.encode(known_typist()))
  give_text(tab, "{eight_words} ".repeat(15))
  tab
}

type Damage = cut_short | from_a_later_build

test "whichever save was damaged, forgetting leaves just what it does with no damage" {
  set_time_limit(120s)
  (sound, tab) = (open_with_results_and_text("sound"), open_with_results_and_text("damaged"))
  other = open_tab("/", browser: "damaged")
  keys = tab.stored_keys(:local)
  key = keys[each(0..keys.size)]
  saved = tab.stored(:local, key) else panic("the key was just listed")
  start = saved.first_bytes(saved.size - 1)
  tab.store(:local, key, match Damage.all[each(0..2)] {
    :cut_short => start
    :from_a_later_build => start + `,"later":[150]}`
  })

  // The copy is made at the next save, which may be the forgetting itself.
  tab.reload()
  if each(false, true) {
    tab.click(if tab.is_visible("Fewer keys") { "Fewer keys" } else { "All keys" })
    give_text(tab, "{eight_words} ".repeat(14))
  }

  for it in [sound, tab] { forget_typing(it) }
  expect all_saves(tab) == all_saves(sound)

  // Nor does another tab bring it back.
  for it in [sound, other] { it.click("All keys") }
  expect all_saves(tab) == all_saves(sound)
}
