import test_tabs { css }
import ../at_the_page { known_typist, open_with, style_of }

test "each finger, row and kind of move shows its own lag" with test_tabs {
  var typist = known_typist()
  typist.records[3].gaps = [200; 6]
  tab = open_with(typist)
  expect tab.texts(css(".hands b")) == ["–", "–", "+100%", "–", "0%", "–", "–", "–"]
  expect tab.texts(css(".by-row .bar")) == ["top row –", "home row 0%", "bottom row 0%"]
  expect tab.texts(css(".by-movement .bar"))
    == ["other hand 0%", "same hand –", "row jump –", "same finger 0%", "same key –"]
  expect tab.texts(css(".findings li"))
    == ["Moves to the left middle finger take 100% longer than usual."]
}

test "a slow row and a slow kind of move are both found" with test_tabs {
  var typist = known_typist()
  typist.records[1].gaps = [130; 6]
  typist.records[4].gaps = [90; 6]
  tab = open_with(typist)
  expect tab.texts(css(".by-row b")) == ["-10%", "0%", "+30%"]
  expect tab.texts(css(".bar.slow")) == ["bottom row +30%", "same finger +30%"]
  expect style_of(tab, ".by-row .slow i") == "left:30% width:30%"
  expect style_of(tab, ".by-row h3 + .bar i") == "left:20% width:10%"
}
