// The words of something that the typist wrote. They and their counts are all that's kept of it.
import json { Json }
import unicode

pub const least_words = 100
pub const most_characters = 200_000

pub type Word = Text where 2 <= it.size <= 16 and it.bytes.all(key => 'a' <= key <= 'z')
type Count = Int where 1 <= it <= most_characters

// It's empty until he gives a text.
pub data OwnText { counts: Map<Word, Count> = Map() }
pub OwnText is Json

pub type Refusal = too_long(characters: Int) | too_few(words: Int)

pub fn OwnText.word_count(self) -> Int { @counts.values().sum(count => Int(count)) }

pub fn read(text: Str) -> OwnText {
  claim succeeds == (text.char_count() <= 200_000 and words_in(text).size >= 100)

  characters = text.char_count()
  if characters > most_characters { fail Refusal.too_long(characters) }
  words = words_in(text)
  if words.size < least_words { fail Refusal.too_few(words.size) }

  // In the order that they came, the words would give away much of what he wrote.
  var counts = Map<Word, Count>()
  for word in words.sorted() { counts[word] = (counts.get(word) else 0) + 1 }
  OwnText { counts }
}

fn words_in(text: Str) -> List<Word> {
  unicode.words(text)
    .flat_map(run => unicode.split_where(run, is_dash))
    .filter_map(piece => Word.of(unicode.trim_where(piece, is_punctuation).lower_ascii()))
}

fn is_dash(char: Char) -> Bool { unicode.category(char) == :dash_punctuation }

// To Unicode, some of the keyboard's punctuation is symbols, such as the backticks round a `name`.
fn is_punctuation(char: Char) -> Bool {
  match unicode.category(char) {
    :math_symbol | :currency_symbol | :modifier_symbol | :other_symbol => char.utf8_size() == 1
    else => unicode.is_punctuation_or_symbol(char)
  }
}
