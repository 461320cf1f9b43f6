// Which word of a line a mistake is in.
import ./alignment { Copying, Kind, Step }

// A word that went wrong, and which of the line's key presses showed it.
pub data Miss { word: Text, press_number: Int }

// It's none if the mistake only concerns a space between two words.
pub fn word_missed(copying: Copying, steps: [Step], step: Step) -> Text? {
  if not step.is_mistake() { return none }
  at = if run_on(copying, steps) is some(first) and step.line_at >= first.line_at {
    first.line_at - 1
  } else {
    try letter_missed(copying, step)
  }

  start = start_of_word(copying.line, at)
  word = word_at(copying.line, start)
  if not is_only_shifted(copying, word) { return word }

  // If "sea" is left out before "seal", the alignment takes the skipped letters to be the latter's.
  if step.kind != :skipped or start == 0 { return none }
  earlier = word_at(copying.line, start_of_word(copying.line, start - 1))
  if is_only_shifted(copying, earlier) { none } else { earlier }
}

fn letter_missed(copying: Copying, step: Step) -> Int? {
  (line, at) = (copying.line, Int(step.line_at))
  if step.kind is :doubled | :extra {
    // An added space only spoils a word by splitting it. Any other key joins the word beside it.
    is_space = copying.typed[step.typed_at] == ' '
    if is_space and not is_letter(line, at - 1) { return none }
    if not is_space and not is_letter(line, at) { return at - 1 }
  }

  if step.kind == :swapped and not is_letter(line, at) { return at + 1 }
  if is_letter(line, at) { at } else { none }
}

// Partway through a line, extra letters at a word's end may be aligned with the space and the next
// word. This finds the first of them, unless the copy goes on rightly with that word.
fn run_on(copying: Copying, steps: [Step]) -> Step? {
  if copying.is_finished { return none }
  (line, typed) = (copying.line, copying.typed)
  index = try steps.find_last_where(it => it.kind.of_line > 0 and line[it.line_at] == ' ')
  first = steps[index]
  is_extra = match first.kind {
    :wrong => not typed[first.typed_at..].has(' ')
    // So far, this is just as much a doubled last letter.
    :swapped => index == steps.size - 1 and line.get(first.line_at - 1) == typed[first.typed_at]
    else => false
  }

  if is_extra and steps.get(index + 1)?.kind != Kind.correct { first } else { none }
}

// When a word is left out or repeated, the alignment may match its letters with a neighbor's, and
// so find mistakes in a word that was typed whole.
fn is_only_shifted(copying: Copying, word: Str) -> Bool {
  (got, due) = (copying.typed.words().list(), copying.line.words().list())
  got.size != due.size and got.count(it => it == word.bytes) >= due.count(it => it == word.bytes)
}

fn is_letter(line: [u8], at: Int) -> Bool { 0 <= at < line.size and line[at] != ' ' }
fn start_of_word(line: [u8], at: Int) -> Int { (line[..at].find_last(' ') else -1) + 1 }
fn word_at(line: [u8], start: Int) -> Text { line[start..].cut(' ').0.utf8_lossy() }

// Each word once, in the order of its latest miss.
pub fn in_order(misses: [Miss]) -> List<Text> {
  claim every word in result {
    any miss in misses { miss.word == word }
  }

  claim every miss in misses { result.has(miss.word) }

  var words = List<Text>()
  for miss in misses.sorted_by(it => it.press_number) {
    words.retain(it => it != miss.word)
    words.push(miss.word)
  }

  words
}
