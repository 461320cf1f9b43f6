// The order in which keys are introduced, and the words that can be typed with them.

// The first lesson has two vowels beyond the home row, so that it has real words to offer.
pub table Lesson | new_keys: Str {
  home           | "asdfghjklei"
  rt             | "rt"
  no             | "no"
  cu             | "cu"
  mw             | "mw"
  py             | "py"
  bv             | "bv"
  qxz            | "qxz"
}

pub const first = Lesson.home
pub const last = Lesson.qxz

pub fn Lesson.next(self) -> Lesson? { Lesson.all.get(Int(self) + 1) }
pub fn Lesson.previous(self) -> Lesson? { Lesson.all.get(Int(self) - 1) }

// Whether the key is introduced by this lesson or an earlier one. The space bar always is.
pub fn Lesson.has(self, key: u8) -> Bool {
  key == ' ' or Lesson.all.any(other => Int(other) <= Int(self) and other.new_keys.bytes.has(key))
}

// The claims on a Line say why a word such as "a" won't do.
type BuiltInWord = Text where 2 <= it.size <= 16 and not it.bytes.has(' ')

const word_list: [u8] = embed "words.txt"

const vocabulary: List<BuiltInWord> = word_list.words()
  .list()
  .map(word => BuiltInWord.of(word.utf8_lossy()) else panic("a word needs 2 to 16 letters"))

pub fn Lesson.words(self) -> List<Text> {
  claim every word in result {
    every key in word.bytes { @has(key) }
  }

  claim every word in result { 2 <= word.size <= 16 and not word.bytes.has(' ') }

  vocabulary.filter(word => word.bytes.all(key => @has(key)))
}
