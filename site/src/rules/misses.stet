// Which word of a line a mistake is in.
import ./alignment { Copying, Step }

// A word that went wrong, and which of the line's key presses showed it.
pub data Miss { word: Text, press_number: Int }

// It's none if the mistake only concerns a space between two words.
pub fn word_missed(copying: Copying, step: Step) -> Text? {
  if not step.is_mistake() { return none }
  start = start_of_word(copying.line, try letter_missed(copying, step))
  word = word_at(copying.line, start)
  if not is_only_shifted(copying, word) { return word }

  // If "sea" is left out before "seal", the alignment takes the skipped letters to be the latter's.
  if step.kind != :skipped or start == 0 { return none }
  earlier = word_at(copying.line, start_of_word(copying.line, start - 1))
  if is_only_shifted(copying, earlier) { none } else { earlier }
}

fn letter_missed(copying: Copying, step: Step) -> Int? {
  (line, at) = (copying.line, Int(step.line_at))
  if step.kind is :doubled | :extra {
    // An added space only spoils a word by splitting it. Any other key joins the word beside it.
    is_space = copying.typed[step.typed_at] == ' '
    if is_space and not is_letter(line, at - 1) { return none }
    if not is_space and not is_letter(line, at) { return at - 1 }
  }

  if step.kind == :swapped and not is_letter(line, at) { return at + 1 }
  if is_letter(line, at) { at } else { none }
}

// One answer to which word an erased mistake missed, if any.
pub data Reading { word: Text?, run_on: RunOn? = none }

// A copy as far as its first key past a word's end, and where the line has a space instead.
pub data RunOn { keys: List<u8>, space_at: Int }

// Partway through a line, the alignment can spread what went wrong at one word over the next. So a
// word that explains all the rest of the copy comes first, and the alignment's own answer last.
pub fn readings(copying: Copying, steps: [Step], mistake: Step) -> List<Reading> {
  var found = List<Reading>()
  for index, step in steps {
    if begins_word(copying, step) and read_word(copying, steps[index..]) is some(reading) {
      found.push(reading)
    }

    if step == mistake { break }
  }

  found + [Reading { word: word_missed(copying, mistake) }]
}

// The first reading holds, unless the finished copy shows that its added letters began the next
// word.
pub fn word_erased(readings: [Reading], typed: [u8], steps: [Step]) -> Text? {
  at = try readings.find_where(it => it.run_on?.joins_next_word(typed, steps) != true)
  readings[at].word
}

fn RunOn.joins_next_word(self, typed: [u8], steps: [Step]) -> Bool {
  typed.starts_with(@keys) and not steps.any(it => it.line_at == @space_at and it.kind == :correct)
}

fn begins_word(copying: Copying, step: Step) -> Bool {
  is_letter(copying.line, step.line_at)
    and not is_letter(copying.line, step.line_at - 1)
    and copying.typed[step.typed_at] != ' '
}

// These steps begin at a word. It's none unless that word went wrong, and the rest is right.
fn read_word(copying: Copying, steps: [Step]) -> Reading? {
  (line, typed, first) = (copying.line, copying.typed, steps[0])
  (due, got) = (line[first.line_at..], typed[first.typed_at..])
  (word, later) = cut_first_word(due)
  (keys, later_keys) = cut_first_word(got)
  text = word.utf8_lossy()
  earlier = Copying { ..copying, typed: typed[..first.typed_at] }
  if keys == word or is_only_shifted(earlier, text) { return none }

  var run_on: RunOn? = none
  if keys.size > word.size {
    run_on = RunOn {
      keys: typed[..=first.typed_at + word.size],
      space_at: first.line_at + word.size,
    }
  }

  // Added letters that begin the next word are a left-out space, unless he begins it again.
  if keys.strip_prefix(word) is some(added)
      and later.starts_with(added)
      and (later_keys.is_empty() or later.starts_with(got[word.size..])) {
    return Reading { word: none, run_on }
  }

  is_repeat = line[..first.line_at].words().list().last() == keys and due.starts_with(later_keys)
  if is_repeat and steps.count(it => it.is_mistake()) > 1 { return Reading { word: none } }

  is_jumped_over = later.starts_with(got)
  if is_jumped_over or later.starts_with(later_keys) {
    Reading { word: text, run_on }
  } else {
    none
  }
}

fn cut_first_word(text: [u8]) -> ([u8], [u8]) {
  (word, rest) = text.cut(' ')
  (word, rest else [])
}

// When a word is left out or repeated, the alignment may match its letters with a neighbor's, and
// so find mistakes in a word that was typed whole.
fn is_only_shifted(copying: Copying, word: Str) -> Bool {
  (got, due) = (copying.typed.words().list(), copying.line.words().list())
  got.size != due.size and got.count(it => it == word.bytes) >= due.count(it => it == word.bytes)
}

fn is_letter(line: [u8], at: Int) -> Bool { 0 <= at < line.size and line[at] != ' ' }
fn start_of_word(line: [u8], at: Int) -> Int { (line[..at].find_last(' ') else -1) + 1 }
fn word_at(line: [u8], start: Int) -> Text { line[start..].cut(' ').0.utf8_lossy() }

// Each word once, in the order of its latest miss.
pub fn in_order(misses: [Miss]) -> List<Text> {
  claim every word in result {
    any miss in misses { miss.word == word }
  }

  claim every miss in misses { result.has(miss.word) }

  var words = List<Text>()
  for miss in misses.sorted_by(it => it.press_number) {
    words.retain(it => it != miss.word)
    words.push(miss.word)
  }

  words
}
