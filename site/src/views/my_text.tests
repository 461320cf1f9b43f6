import json
import test_tabs { BrowserTab, css, open_blank_tab, open_tab, role }
import ../at_the_page {
  copy_line, expect_one_pair_untimed, forget_typing, give_text, has_again, is_saved_anywhere,
  known_typist, open_at_line, open_in_chromium, open_with, remove_text, saved_profile, shown_line,
  totals, type_keys, verdict, writer,
}
import ../rules/lesson
import ../rules/samples { eight_words, odd_line, short_text }

with test_tabs

const box = "Something that you wrote"

fn size_shown(tab: BrowserTab) -> List<Text> { tab.texts(css(".text-size")) }

test "a text that's too short or too long is refused, and only a good one's words are saved" {
  set_time_limit(120s)
  tab = open_tab("/")
  first_line = shown_line(tab)
  give_text(tab, "{odd_line}\n".repeat(12))
  expect tab.has_text(role(:alert), "too few words. It has 96, and needs 100.")
  expect size_shown(tab).is_empty() and shown_line(tab) == first_line
  tab.paste(box, odd_line)
  expect not tab.is_visible(role(:alert))
  tab.click("Use this text")
  expect size_shown(tab) == ["104 words, 8 different"] and tab.is_focused("Your copy")
  expect is_saved_anywhere(tab, "kubernetes")
  expect not is_saved_anywhere(tab, "example") and not is_saved_anywhere(tab, "cluster")

  (line, too_long) = (shown_line(tab), "word ".repeat(40_000) + "s")
  give_text(tab, too_long)
  expect tab.has_text(role(:alert), "too long. It has 200,001 characters, and the most is 200,000.")
  expect tab.value(box) == too_long and shown_line(tab) == line
  tab.reload()
  expect size_shown(tab) == ["104 words, 8 different"] and not is_saved_anywhere(tab, "word ")
}

test "each change of text brings a new line in both tabs, and leaves the profile as it was" {
  (tab, other) = (open_with(known_typist()), open_tab("/"))
  for (text, size) in [
    (short_text, "100 words, 4 different"),
    ("constructor ".repeat(1200), "1,200 words, 1 different"),
    ("", ""),
  ] {
    lines = [tab, other].map(shown_line)
    type_keys(tab, lines[0].bytes[..5])
    if text == "" { remove_text(tab) } else { give_text(tab, text) }
    for at, it in [tab, other] {
      expect size_shown(it).join("") == size
      expect shown_line(it) != lines[at] and it.value("Your copy") == ""
    }

    expect tab.stored(:local, "profile") == json.encode(known_typist())
    expect is_saved_anywhere(tab, "kubernetes") == (text == short_text)
  }
}

test "removing the text clears Again, and leaves Your last line as it was" {
  set_time_limit(120s)
  tab = open_at_line(eight_words, "sake hedge")
  type_keys(tab, shown_line(tab).replace("desk", "sesk") + " ")
  expect verdict(tab) == ["120 wpm", "97% right", "1 × neighboring key"] and has_again(tab)
  last_line = css("[aria-label='Your last line']")
  (line, shown) = (shown_line(tab), tab.texts(last_line))
  remove_text(tab)
  expect shown_line(tab) != line and not has_again(tab) and tab.texts(last_line) == shown
}

test "a tab that slept through a change of text follows it, and otherwise keeps its line" {
  tab = open_tab("/")
  give_text(tab, short_text)
  line = shown_line(tab)
  tab.hide()
  tab.show()
  expect shown_line(tab) == line
  tab.hide()
  tab.store(:local, "text", json.encode(own_text.OwnText {}), is_heard: false)
  tab.show()
  expect size_shown(tab).is_empty() and shown_line(tab) != line
}

test "a line that ends in one tab doesn't undo the text that was given in another" {
  tab = open_tab("/")
  type_keys(tab, shown_line(tab))
  tab.store(:local, "text", json.encode(own_text.read(short_text)), is_heard: false)
  tab.press("space")
  tab.reload()
  expect size_shown(tab) == ["100 words, 4 different"] and saved_profile(tab).lines_typed == 1
}

test "cancelling leaves the line and the copy, and the pair that was split gains no time" {
  set_time_limit(120s)
  tab = open_in_chromium()
  line = shown_line(tab).bytes
  var half = line.size / 2
  while line[half - 1] == ' ' or line[half] == ' ' { half += 1 }
  type_keys(tab, line[..half])
  tab.click("My text")
  type_keys(tab, "hello there")
  expect tab.value(box) == "hello there"
  if each(true, false) { tab.click("Cancel") } else { tab.press("escape") }
  expect shown_line(tab).bytes == line and tab.value("Your copy").bytes == line[..half]
  expect tab.is_focused("Your copy") and not is_saved_anywhere(tab, "hello")

  type_keys(tab, concat([line[half..], " "]))
  expect saved_profile(tab).scores.map(it => it.accuracy) == [100]
  expect_one_pair_untimed(tab)
}

test "forgetting erases the text, even if nothing has been typed" {
  tab = open_tab("/")
  expect tab.is_disabled("Forget my typing")
  give_text(tab, short_text)
  forget_typing(tab)
  tab.reload()
  expect size_shown(tab).is_empty() and not is_saved_anywhere(tab, "kubernetes")
}

test "a damaged text is ignored, and forgetting leaves no copy of it" {
  tab = open_with(known_typist())
  tab.store(
    :local,
    "text",
    each(
      `{"counts":{"kubernetes":2,"a b":2}}`,
      `{"counts":{"kubernetes":0}}`,
      `{"counts":{},"later":["kubernetes"]}`,
    ),
  )
  tab.reload()
  expect size_shown(tab).is_empty() and totals(tab)[2] == "2"
  forget_typing(tab)
  expect not is_saved_anywhere(tab, "kubernetes")
}

test "a save from before there were texts opens with all that it had" {
  tab = open_blank_tab()
  tab.store(
    :local,
    "profile",
    """
      \{"lesson":"no","accurate_lines":2,"lines_typed":7,"records":[
      \{"pair":\{"from":116,"to":104},"gaps":[100,100,100,100],"tries":[false],"worst_lag":0},
      \{"pair":\{"from":101,"to":100},"gaps":[150,150,150],"tries":[true,true,false],"worst_lag":50}],
      "scores":[\{"words_a_minute":61,"accuracy":96,"mistakes":["skipped"]}],"key_tries":[[100,[true]]]}
      """,
  )
  tab.visit("/")
  expect tab.is_visible("Next keys: C U, after 1 more line at 95%") and size_shown(tab).is_empty()
  expect tab.texts(css(".trouble")) == ["50% slower, 2 slips in 3 tries"]
  expect totals(tab) == ["61", "96%", "7"]
}

test "a text that can't be saved is still used" {
  tab = open_tab("/")
  tab.set_storage_full(true)
  give_text(tab, short_text)
  copy_line(tab)
  expect size_shown(tab) == ["100 words, 4 different"] and not is_saved_anywhere(tab, "pizza")
}

test "Drill works for a pair that only his words have, and stops in either tab if they go" {
  (tab, other) = (open_with(writer(has_slips: true)), open_tab("/"))
  expect tab.is_visible("Drill er") and not tab.is_visible("Drill ku")
  give_text(tab, short_text)
  for it in [tab, other] {
    it.click("Drill ku")
    expect shown_line(it).starts_with("kubernetes kubernetes") and it.is_visible("Stop drilling")
  }

  if each(true, false) { remove_text(tab) } else { give_text(tab, "so ".repeat(100)) }
  for it in [tab, other] {
    expect not it.is_visible("Stop drilling") and not it.is_visible("Drill ku")
    for _ in 0..5 {
      expect not shown_line(it).contains("kubernetes")
      it.click("Another line")
    }
  }
}

test "no line works on a pair that his words lack, until he presses Drill" {
  set_time_limit(120s)
  tab = open_with(writer(has_slips: true))
  give_text(tab, short_text)
  for _ in 0..50 {
    tab.click("Another line")
    focus = tab.texts(css(".focus .pair"))
    expect focus.size == 3 and not focus.has("oz")
  }

  tab.click("Drill oz")
  expect shown_line(tab).words().list()[..3].sorted() == ["cozy", "dozen", "frozen"]
}

const work_text = "flakes sledge kafka kubernetes ".repeat(25) + "jiffies"

test "lines have his words once he has their keys, and never one that came only once" {
  set_time_limit(120s)
  tab = open_tab("/")
  give_text(tab, work_text)
  words = shown_line(tab).words().list().map(word => "{word}")
  expect words[..3].sorted() == ["flakes", "kafka", "sledge"]
  expect words[3..].all(word => lesson.first.words().has(word))

  // B comes with the sixth set of keys.
  for at, press in List.filled(6, "Add them now") + ["Fewer keys"] {
    tab.click(press)
    for _ in 0..3 {
      expect shown_line(tab).contains("kubernetes") == (at == 5)
      expect not shown_line(tab).contains("jiffies")
      tab.click("Another line")
    }
  }
}

test "leaving a letter out of one of his words is one mistake" {
  set_time_limit(120s)
  tab = open_tab("/")
  give_text(tab, work_text)
  type_keys(tab, shown_line(tab).replace("kafka", each("afka", "kaka", "kafk")) + " ")
  expect saved_profile(tab).scores.map(it => it.mistakes) == [[:skipped]]
}
