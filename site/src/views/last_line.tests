import test_tabs { css, open_tab, wait }
import ../at_the_page { shown_line, style_of, type_keys, verdict }
import ../rules/review
import ../rules/typing { attempt_at }

// The selector of a character's column, if no mistake has shifted it.
fn step_at(line: [u8], at: Int) -> Text {
  start = (line[..at].find_last(' ') else -1) + 1
  ".word:nth-child({line[..at].count(key => key == ' ') + 1}) .step:nth-child({at - start + 1})"
}

test "the last line shows its mistake and its slow movement" with test_tabs {
  tab = open_tab("/")
  line = shown_line(tab).bytes
  end = line.size - 1
  type_keys(tab, concat([line[1..2], line[..1], line[2..end]]))
  wait(140ms)
  type_keys(tab, concat([line[end..], " "]))

  speed = F64(12_000 * end) / F64(100 * end + 140)
  accuracy = 100 * end / line.size
  expect verdict(tab) == ["{speed.to_fixed(0)} wpm", "{accuracy}% right", "1 × swapped"]
  expect tab.texts(css(".mistake .due")) == [line[..2].utf8_lossy()]
  expect tab.texts(css(".mistake .got")) == [line[..2].reversed().utf8_lossy()]
  expect tab.attribute(css(".strip .lagging"), "data-tip")
    == "{line[end - 1..].utf8_lossy()}: 240 ms"
  expect style_of(tab, ".strip .lagging") == "height:80%"
  tab.click(css("summary"))
  expect tab.texts(css(".in-words li")).last() == "{line[end - 1..].utf8_lossy()}: 240 ms"
}

test "an erased mistake and one that's left in are each marked in their own way" with test_tabs {
  set_time_limit(120s)
  tab = open_tab("/")
  line = shown_line(tab).bytes
  erased = if line[14] == ' ' { 15 } else { 14 }
  left = line.size - 2
  type_keys(tab, concat([line[..erased], "1"]))
  tab.press("backspace")
  type_keys(tab, concat([line[erased..left], "1", line[left + 1..], " "]))

  expect verdict(tab)[2..] == ["2 × wrong key", "You erased 1 of these."]
  expect tab.count(css(".strip .erased")) == 1 and tab.count(css(".strip .mistake")) == 1
  expect tab.texts(css("{step_at(line, left)}.mistake .got")) == ["1"]
  place = "{step_at(line, erased)}.retyped"
  expect tab.attribute(css("{place} .erased"), "data-tip") == "wrong key, erased"

  // The sign fits under its letter, and doesn't spread the line.
  sign = tab.bounding_box(css("{place} .erased"))
  expect (sign.width - tab.bounding_box(css(step_at(line, 0))).width).abs() < 1.0
}

// The line, with a bar wherever the strip may wrap.
fn breaks(keys: Str) -> Text {
  line = review.of(attempt_at("the field is", keys))
  steps_by_word(line)
    .map(word => word.map(index => due(line, line.steps[index])).join(""))
    .join("|")
}

test breaks {
  "the field is"   => "the |field |is"
  "thefield  is"   => "the |field |is"
  "thek kfield is" => "the |field |is"
  "the fi eld is"  => "the |field |is"
  "th efieldi s"   => "the |field| is"
}

test "on a phone, the last line wraps only between words" with test_tabs {
  set_time_limit(120s)
  tab = open_tab("/")
  tab.resize(390, 800)
  line = shown_line(tab).bytes
  type_keys(tab, concat([line, " "]))
  tops = List.filled_by(line.size, at => tab.bounding_box(css(step_at(line, at))).y)
  for at in 1..line.size { expect tops[at] == tops[at - 1] or line[at - 1] == ' ' }
  expect tops[line.size - 1] > tops[0] and not tab.overflows_horizontally(css("html"))
}
