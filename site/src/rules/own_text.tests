import ./samples { odd_line }

fn listed(text: Str) -> Text { words_in(text).join(" ") }

test "a text is cut and trimmed, and a piece that isn't a word is left out whole" {
  expect listed(odd_line) == "well known said mail or the kubernetes down"
  expect listed("“so” «to» ¿no? on… `ls` <br> **it** _is_ $HOME") == "so to no on ls br it is home"
  expect listed("aa\tbb\r\ncc\u{a0}dd\u{2003}ee–ff\u{2011}gg--hh") == "aa bb cc dd ee ff gg hh"
  expect listed("it’s and/or a_b 2nd cafe\u{301} \u{212a}elvin hi😀 ... -") == ""
  expect listed("a ab abcdefghijklmnop abcdefghijklmnopq") == "ab abcdefghijklmnop"
}

test "a text needs 100 words" {
  expect read("") fails Refusal.too_few(0)
  expect read("{odd_line}\n".repeat(12)) fails Refusal.too_few(96)
  expect read("so ".repeat(99) + "a") fails Refusal.too_few(99)
  expect read("so ".repeat(100)).word_count() == 100
}

test "a text may have 200,000 characters, however many bytes they take" {
  longest = "so ".repeat(100) + "é".repeat(199_700)
  expect read(longest).word_count() == 100
  expect read(longest + " ") fails Refusal.too_long(200_001)
}

test "only the words and their counts are kept, and not their order" {
  text = read("The constructor, the END. ".repeat(25))
  expect json.encode(text) == `{"counts":{"constructor":25,"end":25,"the":50}}`
}

table Piece | written: Str        | word: Str {
  plain     | "of"                | "of"
  capitals  | "OF"                | "of"
  quoted    | "(“kafka”),"        | "kafka"
  longest   | "abcdefghijklmnop." | "abcdefghijklmnop"
  too_long  | "abcdefghijklmnopq" | ""
  letter    | "'a'"               | ""
  joined    | "of's"              | ""
  accented  | "éof"               | ""
  numbered  | "of1"               | ""
}

table Cut  | written: Str {
  space    | " "
  new_line | "\n"
  hyphen   | "-"
  dash     | " — "
}

test "each word is counted, whatever is round it" (pieces: List<(Piece, Cut)>) {
  written = pieces.map(((piece, cut)) => "{piece.written}{cut.written}").join("")
  text = read(written + "so ".repeat(100))
  for word in ["of", "kafka", "abcdefghijklmnop"] {
    expect (text.counts.get(word) else 0) == pieces.count(((piece, _)) => piece.word == word)
  }

  expect text.word_count() == 100 + pieces.count(((piece, _)) => piece.word != "")
}
