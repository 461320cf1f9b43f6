const alphabet = "abcdefghijklmnopqrstuvwxyz"

fn letters(lesson: Lesson) -> Text { alphabet.bytes.filter(key => lesson.has(key)).utf8_lossy() }

test "a lesson has its own keys and the earlier ones" {
  expect letters(first) == "adefghijkls"
  expect letters(:no) == "adefghijklnorst"
  expect letters(last) == alphabet
  expect first.next() == Lesson.rt and last.next() is none
}

test "each lesson brings just the keys that are due" {
  added = Lesson.all[1..].map(it => {
    earlier = Lesson.all[Int(it) - 1]
    alphabet.bytes.filter(key => it.has(key) and not earlier.has(key)).utf8_lossy()
  })

  expect added == ["rt", "no", "cu", "mw", "py", "bv", "qxz"]
}

test "every lesson has plenty of words, and some for each new key" {
  lesson = Lesson.all[each(0..8)]
  words = lesson.words()
  expect words.size >= 150
  for key in lesson.new_keys.bytes { expect words.count(word => word.bytes.has(key)) >= 4 }
}

test "the last lesson reaches the whole vocabulary" { expect last.words() == vocabulary }
