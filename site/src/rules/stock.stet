// The words that a line may have: the built-in ones, and the typist's own.
import ./lesson { Lesson }
import ./own_text { OwnText }
import ./pairs { Pair }

pub type Stock {
  pub readonly lesson: Lesson,
  // His usable words come first, and then the other built-in ones.
  pub readonly words: List<Text>,
  pub readonly own_count: Int,
  // A long text has too many words to search for each pair.
  pairs_in_words: Set<Pair>,
}
  claim every word in @words {
    every key in word.bytes { @lesson.has(key) }
  }
  claim every word in @words { 2 <= word.size <= 16 and not word.bytes.has(' ') }

pub fn of(taught: Lesson, text: OwnText = OwnText {}) -> Stock {
  claim result.lesson == taught

  // His typos stay out.
  claim every word in result.words {
    taught.words().has(word) or any own, count in text.counts { own == word and count >= 2 }
  }

  built_in = taught.words()
  is_built_in = Set.of(built_in)
  var words = List<Text>()
  for word, count in text.counts {
    // A word that came once may be a typo.
    is_usable = count >= 2 or is_built_in.has(word)
    if is_usable and word.bytes.all(key => taught.has(key)) { words.push(word) }
  }

  own_count = words.size
  words.extend(built_in.filter(word => not text.counts.has(word)))
  pairs_in_words = Set.of(words.flat_map(word => pairs.all_in(word)))
  Stock { lesson: taught, words, own_count, pairs_in_words }
}

pub fn Stock.can_practice(self, pair: Pair) -> Bool { @pairs_in_words.has(pair) }
