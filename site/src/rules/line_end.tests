import sim { Sim }
import ./alignment { Kind }
import ./composer
import ./keyboard { Hand }
import ./lesson { Lesson }
import ./review { Review }
import ./samples { eight_reordered, eight_words }
import ./stock
import ./typing { Slip, attempt_at, one_key_over, with_slip }

test "the end of the line is found by alignment" {
  expect is_at_end(attempt_at("the field", each("the field", "te fild", "the fiel", "thhe fieldd")))
  expect not is_at_end(attempt_at("the field", each("", "the", "tthhee fi")))
  expect not is_at_end(attempt_at("he is", "hei"))
}

// How many keys there were before the one that ended the line.
fn end_of(line: Str, keys: [u8]) -> Int? {
  var typing = Attempt(line)
  for at, key in concat([keys, " "]) {
    if is_ended_by(typing, key) { return at }
    typing.press(key, 0)
  }

  none
}

test "a line ends after its last word, wherever a hand strays" (taught: Lesson, seed: u8) {
  set_time_limit(120s)
  line = composer.compose(stock.of(taught), [], none, seed).text
  hands: List<Hand> = if Sim.below(2) == 0 { Hand.all } else { [Hand.all[Sim.below(2)]] }
  from = Sim.below(line.size)
  keys = concat([line.bytes[..from], one_key_over(line.bytes[from..], hands)])
  expect end_of(line, keys) == keys.size

  // So it does with a slip inside a word as well.
  at = Sim.below(line.size - 1)
  if not keys[at..at + 2].has(' ') {
    slipped = with_slip(keys, Slip.all[Sim.below(5)], at)
    expect end_of(line, slipped) == slipped.size
  }
}

test "no one slip moves the end of the line" {
  line = each("he sees a field", "he fled aside if", "add less less", "she is ill")
  for slip in Slip.all {
    for at in 0..line.size - if slip == :swap { 1 } else { 0 } {
      keys = with_slip(line.bytes, slip, at)
      expect end_of(line, keys) == keys.size
    }
  }
}

test "an extra space doesn't end the line a word early" {
  keys = each("he fled asid e if", "hhe fled aside  if", "he fl ed assidde if")
  expect end_of("he fled aside if", keys) == keys.size
}

test "a full copy ends at Space" { expect is_at_end(attempt_at("the field", "t".repeat(99))) }

const glade = "glade park harbor begin glad part compare heads"

// The line's review, if Enter would end it after these keys.
fn at_enter(line: Str, keys: Str) -> Review? {
  review.of(try ended_by_enter(attempt_at(line, keys)))
}

test "Enter ends a line that lacks a word, and spaces after the last word cost nothing" {
  keys = "glade park harbor begin glad part heads" + each("", " ", "++ ", "  ")
  ended = at_enter(glade, keys)
  expect ended?.accuracy() == 82 and ended?.words_a_minute == 120
  expect ended?.mistakes().map(it => it.kind) == some(List.filled(8, Kind.skipped))
}

test "a space after the last word is no mistake if it's erased, though a letter there is" {
  (line, keys) = ("she heard everything ahead", "she heard ahead")
  expected = at_enter(line, keys)?.mistakes()
  expect at_enter(line, keys + each(" <", "  <", "  <<", " <<d"))?.mistakes() == expected
  expect ended_by_enter(attempt_at(line, keys + each(" 1<", " 1<<")))?.erased().size == 1
}

test "Enter doesn't end a line before its last word, or at an earlier word that's like it" {
  expect at_enter(glade, "glade park harbor begin glad part " + each("compare", "hea")) is none
  quiz = "quiz size quiz prize quiz zone lazy zero quiz"
  expect at_enter(quiz, each("quiz", "quiz size quiz")) is none
  expect at_enter("parts glade park harbor begin glad compare part", "part") is none
}

test "Enter ends a line whichever words were left out before its last" {
  words: List<Text> = ["he", "sheathed", "ahead", "of", "everything", "head"]
  (line, space) = (words.join(" "), each("", " "))
  for from in 0..5 {
    for to in from + 1..=5 {
      keys = (words[..from] + words[to..]).join(" ")
      expect at_enter(line, keys + space)?.mistakes().map(it => it.kind)
        == some(List.filled(line.size - keys.size, Kind.skipped))
    }
  }
}

// These begin and end with each other, which is what could pass one for another.
type Lookalike = he | her | hers | she | others
type Lookalikes = List<Lookalike> where 1 <= it.size <= 4
type Spaces = Int where 0 <= it <= 2

fn spelled(words: [Lookalike]) -> Text { words.map(word => word.name).join(" ") }

test "Enter ends just the lines that Space would, and those at a last word that's like no other" (
  due: Lookalikes,
  got: Lookalikes,
  spaces: Spaces,
) {
  expect_enter_rule(due, spelled(got) + " ".repeat(spaces))
}

test "Enter goes by what fitted in the copy" {
  expect_enter_rule([:her], each("others hers others others", "others hers she she her he"))
}

fn expect_enter_rule(due: [Lookalike], keys: Str) {
  line = spelled(due)
  fitted = keys.first_bytes(line.size + 20)
  last = due[due.size - 1].name
  is_at_last_word = fitted.words().list().last() == last
    and not due[..due.size - 1].any(word => word.name.starts_with(last))

  scored = at_enter(line, keys)?.strokes.map(stroke => stroke.key).utf8_lossy()
  if is_at_last_word {
    expect scored == fitted.trim()
  } else if is_at_end(attempt_at(line, keys)) {
    expect scored == fitted
  } else {
    expect scored is none
  }
}

// A copy that lacks only its last letter has a skip, and ends as it does at Space.
test "Enter never ends a line early while the copy is right so far" (due: Lookalikes) {
  line = spelled(due)
  for size in 0..line.size - 1 { expect at_enter(line, line.first_bytes(size)) is none }
}

test "a word that's typed twice doesn't end the line early" {
  word = eight_reordered.words().list()[each(0..7)]
  keys = eight_reordered.replace(word, "{word} {word}")
  expect end_of(eight_reordered, keys) == keys.size
}

test "a word that's typed twice is extra keys, and misses nothing" {
  ended = review.of(attempt_at(eight_reordered, eight_reordered.replace("shelf", "shelf shelf")))
  expect ended.accuracy() == 86 and ended.missed_words.is_empty()
  expect ended.mistakes().map(it => it.kind) == List.filled(6, Kind.extra)
}

// Types each word but the last twice, and then with each ending.
fn expect_end_after_added_keys(line: Str, endings: [Text]) {
  words = line.split(' ').list().map(it => "{it}")
  for at, word in words[..words.size - 1] {
    for added in endings + [" {word}"] {
      var typed = copy words
      typed[at].add(added)
      keys = typed.join(" ")
      end = end_of(line, keys) else panic("the line didn't end at {keys}")
      if end < keys.size {
        expect review.of(attempt_at(line, keys.first_bytes(end))).mistakes().size <= 2
      }
    }
  }
}

test "after a repeated word or added letters, an earlier space only ends what's nearly the line" (
  taught: Lesson,
  seed: u32,
) {
  set_time_limit(120s)
  line = composer.compose(stock.of(taught), [], none, seed).text
  expect_end_after_added_keys(line, ["s", "ed", "ing", "ness"])
}

test "so it does where the words are alike, or are the longest that there can be" (
  due: Lookalikes,
) {
  expect_end_after_added_keys(spelled(due), ["r", "rs", "she"])
  expect_end_after_added_keys("misunderstanding {spelled(due)}", [])
}

test "Space or Enter ends a line with two skips in its last word, unless it's right so far" {
  keys = eight_words.replace("hedge", "hde")
  expect end_of(eight_words, keys) == keys.size
  ended = at_enter(eight_words, keys) else panic("Enter didn't end it")
  expect ended.accuracy() == 95 and ended.missed_words == ["hedge"]
  expect ended.mistakes().map(it => it.kind) == [:skipped, :skipped]
  expect at_enter(eight_words, eight_words.replace("hedge", "hed")) is none
}

test "any two skips in the last word are all that's scored, and miss that word" (
  taught: Lesson,
  seed: u32,
) {
  set_time_limit(120s)
  line = composer.compose(stock.of(taught), [], none, seed).text
  last = line.cut_last(' ').1 else panic("a line has several words")
  for first in line.size - last.size..line.size {
    for second in first + 1..line.size {
      keys = with_slip(with_slip(line.bytes, :skip, second), :skip, first).utf8_lossy()
      ended = at_enter(line, keys)
      if line.starts_with(keys) {
        expect ended is none
      } else {
        expect end_of(line, keys) == keys.size and ended?.missed_words.join(" ") == last
        expect ended?.mistakes().map(it => it.kind) == some(List.filled(2, Kind.skipped))
      }
    }
  }
}
