import test_tabs { css, open_tab, wait }
import ../at_the_page { shown_line, style_of, type_keys }

test "the last line shows its mistake and its slow movement" with test_tabs {
  tab = open_tab("/")
  line = shown_line(tab).bytes
  end = line.size - 1
  type_keys(tab, concat([line[1..2], line[..1], line[2..end]]))
  wait(140ms)
  type_keys(tab, concat([line[end..], " "]))

  speed = F64(12_000 * end) / F64(100 * end + 140)
  accuracy = 100 * end / line.size
  expect tab.texts(css(".verdict li"))
    == ["{speed.to_fixed(0)} wpm", "{accuracy}% right", "1 × swapped"]
  expect tab.texts(css(".mistake .due")) == [line[..2].utf8_lossy()]
  expect tab.texts(css(".mistake .got")) == [line[..2].reversed().utf8_lossy()]
  expect tab.attribute(css(".strip .lagging"), "data-tip")
    == "{line[end - 1..].utf8_lossy()}: 240 ms"
  expect style_of(tab, ".strip .lagging") == "height:80%"
}
