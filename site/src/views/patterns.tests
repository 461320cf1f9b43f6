import test_tabs { BrowserTab, css, open_blank_tab }
import ../at_the_page {
  copy_line, forget_typing, known_typist, open_with, saved_profile, shown_line, style_of, totals,
  type_keys,
}
import ../rules/profile { Profile }

test "each finger, row and kind of move shows its own lag" with test_tabs {
  var typist = known_typist()
  typist.records[3].gaps = [200; 6]
  tab = open_with(typist)
  expect tab.texts(css(".hands b")) == ["–", "–", "+100%", "–", "0%", "–", "–", "–"]
  expect tab.texts(css(".by-row .bar")) == ["top row –", "home row 0%", "bottom row 0%"]
  expect tab.texts(css(".by-movement .bar"))
    == ["other hand 0%", "same hand –", "row jump –", "same finger 0%", "same key –"]
  expect tab.texts(css(".findings li"))
    == ["Moves to the left middle finger take 100% longer than usual."]
}

test "a slow row and a slow kind of move are both found" with test_tabs {
  var typist = known_typist()
  typist.records[1].gaps = [130; 6]
  typist.records[4].gaps = [90; 6]
  tab = open_with(typist)
  expect tab.texts(css(".by-row b")) == ["-10%", "0%", "+30%"]
  expect tab.texts(css(".bar.slow")) == ["bottom row +30%", "same finger +30%"]
  expect style_of(tab, ".by-row .slow i") == "left:30% width:30%"
  expect style_of(tab, ".by-row h3 + .bar i") == "left:20% width:10%"
}

fn named_for_slips(tab: BrowserTab) -> List<Text> {
  tab.texts(css(".findings li")).filter(it => {
    it.contains("went wrong") and (it.starts_with("Keys") or it.starts_with("Moves to the"))
  })
}

// Doubles every A for three lines, and returns the sentences that this should bring.
fn double_every_a(tab: BrowserTab) -> List<Text> {
  var lines = ""
  for _ in 0..3 {
    line = shown_line(tab)
    type_keys(tab, "{line.replace("a", "aa")} ")
    lines.add(line)
  }

  slips = lines.bytes.count(key => key == 'a')
  of_finger = lines.bytes.count(key => "qaz".bytes.has(key))
  on_row = lines.bytes.count(key => "asdfghjkl".bytes.has(key))
  [
    "Keys of the left little finger went wrong {slips} times in {of_finger}.",
    "Keys on the home row went wrong {slips} times in {on_row}.",
  ]
}

test "the finger that doubles a letter is named, and still is after a reload" with test_tabs {
  set_time_limit(120s)
  tab = open_with(Profile { lesson: :qxz })
  expected = double_every_a(tab)
  expect named_for_slips(tab) == expected
  tab.reload()
  expect named_for_slips(tab) == expected
}

// This has slips for the pairs "ho" and "al", and was written before keys had tries of their own.
const earlier_save = """
  \{"lesson":"qxz","accurate_lines":1,"lines_typed":2,"records":[
  \{"pair":\{"from":104,"to":111},"gaps":[100,100],"tries":[true,true,false],"worst_lag":40},
  \{"pair":\{"from":97,"to":108},"gaps":[100],"tries":[true,true],"worst_lag":0},
  \{"pair":\{"from":116,"to":104},"gaps":[100,100,100],"tries":[false,false,false],"worst_lag":0}],
  "scores":[\{"words_a_minute":50,"accuracy":90,"mistakes":["wrong","wrong","wrong","wrong"]},
  \{"words_a_minute":70,"accuracy":100,"mistakes":[]}]}
  """

test "an earlier save opens with all that it had, and its keys have no tries" with test_tabs {
  set_time_limit(120s)
  tab = open_blank_tab()
  tab.store(:local, "profile", earlier_save)
  tab.visit("/")
  expect tab.is_visible("All 26 letters are in use")
  expect totals(tab) == ["60", "95%", "2"]
  expect tab.is_visible("Drill ho") and tab.is_visible("Drill al")
  expect named_for_slips(tab).is_empty()

  // Choosing keys saves it again.
  tab.click("Fewer keys")
  tab.click("All keys")
  expect saved_profile(tab).records.map(it => (it.gaps.size, it.slips(), it.worst_lag))
    == [(2, 2, 40), (1, 2, 0), (3, 0, 0)]

  expected = double_every_a(tab)
  expect named_for_slips(tab) == expected
  forget_typing(tab)
  expect saved_profile(tab) == Profile {}
  copy_line(tab)
  expect named_for_slips(tab).is_empty()
}
