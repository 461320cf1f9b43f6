import ./review
import ./samples { eight_words }
import ./typing { attempt_at }

fn after_line(take due: Again, line: Str, keys: Str) -> Again {
  due.learn(review.of(attempt_at(line, keys)))
  due
}

// What's due after a line in which each of these words had a wrong first letter.
pub fn after_missing(words: [Text]) -> Again {
  rest = "aa bb cc"
  keys = words.map(word => "1" + word.bytes[1..].utf8_lossy())
  after_line(Again(), (words + [rest]).join(" "), (keys + [rest]).join(" "))
}

test "a missed word is due until it's typed rightly" {
  keys = eight_words.replace("desk", "sesk")
  expect review.of(attempt_at(eight_words, keys)).accuracy() == 97
  due = after_line(Again(), eight_words, keys)
  expect due.words == ["desk"]
  expect after_line(due, "desk lid desk", "desk lid desk").words.is_empty()
  expect after_line(due, "desk lid desk", each("dek lid desk", "desk lid dek")).words == ["desk"]
}

test "the two latest are kept, in order" {
  keys = eight_words.replace("desk", "sesk").replace("shelf", "shef").replace("sake", "skae")
  due = after_line(Again(), eight_words, keys)
  expect due.words == ["shelf", "sake"]
  expect after_line(due, "shelf sake lid idle", "shelg sake lid idel").words == ["shelf", "idle"]
}

test "a line that isn't recorded neither adds a word nor clears one" {
  expect after_line(after_missing(["desk"]), "desk glad field", "desk 1111 22222").words == ["desk"]
}

test "a word that the line lacks stays, until two later ones push it out" {
  due = after_missing(["zoo"])
  expect after_line(due, "desk glad field", "desk glad field").words == ["zoo"]
  expect after_line(due, "desk glad field", "desk gkad field").words == ["zoo", "glad"]
  expect after_line(due, "desk glad field", "dwsk gkad field").words == ["desk", "glad"]
}
