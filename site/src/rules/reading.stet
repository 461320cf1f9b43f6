// Which word one mistake is in, as far as a copy shows it.
import ./alignment { Copying, Step }

// A mistake that only concerns a space between two words, or is a repeated word, is in no word.
pub type Blame = word(Text) | no_word

// One way to read a mistake. If it has a `run_on`, the finished copy can still rule it out.
pub data Reading { blame: Blame, run_on: RunOn? = none }

// A copy as far as its first key past a word's end, and where the line has a space instead.
pub data RunOn { keys: List<u8>, space_at: Int }

// Whether the finished copy still has those keys, and never got that space.
pub fn Reading.is_ruled_out(self, finished: [u8], steps: [Step]) -> Bool {
  run_on = @run_on else return false
  finished.starts_with(run_on.keys)
    and not steps.any(it => it.line_at == run_on.space_at and it.kind == :correct)
}

// The word in which the alignment puts this step's mistake.
pub fn by_alignment(copying: Copying, step: Step) -> Blame {
  if not step.is_mistake() { return :no_word }
  letter = letter_blamed(copying, step) else return :no_word
  start = start_of_word(copying.line, letter)
  word = word_at(copying.line, start)
  if not is_only_shifted(copying, word) { return :word(word) }

  // If "sea" is left out before "seal", the alignment takes the skipped letters to be the latter's.
  if step.kind != :skipped or start == 0 { return :no_word }
  earlier = word_at(copying.line, start_of_word(copying.line, start - 1))
  if is_only_shifted(copying, earlier) { :no_word } else { :word(earlier) }
}

fn letter_blamed(copying: Copying, step: Step) -> Int? {
  (line, at) = (copying.line, Int(step.line_at))
  if step.kind is :doubled | :extra {
    // An added space only spoils a word by splitting it. Any other key joins the word beside it.
    is_space = copying.typed[step.typed_at] == ' '
    if is_space and not is_letter(line, at - 1) { return none }
    if not is_space and not is_letter(line, at) { return at - 1 }
  }

  if step.kind == :swapped and not is_letter(line, at) { return at + 1 }
  if is_letter(line, at) { at } else { none }
}

// The ways to read a mistake that's about to be erased, with the likeliest first.
//
// They have to be found now, while its keys are in the copy, but only the finished line can choose
// among them. If "shelf glad" is begun as "shelfgx", and the x is erased, he may go on to erase the
// g too, and so have added letters to "shelf". Or he may leave the words run together, and then the
// x was a mistake in "glad".
//
// Partway through a line, the alignment can spread what went wrong at one word over the next. So a
// word that explains all the rest of the copy comes first, and the alignment's own answer last.
pub fn all_of(copying: Copying, steps: [Step], mistake: Step) -> List<Reading> {
  var found = List<Reading>()
  for index, step in steps {
    if begins_word(copying, step) and read_word(copying, steps[index..]) is some(reading) {
      found.push(reading)
    }

    if step == mistake { break }
  }

  found + [Reading { blame: by_alignment(copying, mistake) }]
}

fn begins_word(copying: Copying, step: Step) -> Bool {
  is_letter(copying.line, step.line_at)
    and not is_letter(copying.line, step.line_at - 1)
    and copying.typed[step.typed_at] != ' '
}

// These steps begin at a word. It has a reading only if it went wrong, and the rest is right.
fn read_word(copying: Copying, steps: [Step]) -> Reading? {
  (line, typed, first) = (copying.line, copying.typed, steps[0])
  (due, got) = (rest_from(line, first.line_at), rest_from(typed, first.typed_at))
  word = due.word.utf8_lossy()
  earlier = Copying { ..copying, typed: typed[..first.typed_at] }
  if got.word == due.word or is_only_shifted(earlier, word) { return none }

  var run_on: RunOn? = none
  if got.word.size > word.size {
    run_on = RunOn {
      keys: typed[..=first.typed_at + word.size],
      space_at: first.line_at + word.size,
    }
  }

  if is_left_out_space(due, got) { return Reading { blame: :no_word, run_on } }
  if is_repeat(line[..first.line_at], due, got, steps) { return Reading { blame: :no_word } }
  if is_jump(due, got) or is_misreading(due, got) { return Reading { blame: :word(word), run_on } }
  none
}

// The line or the copy from the start of a word: all of it, that word, and what follows its space.
data Rest { all: [u8], word: [u8], later: [u8] }

fn rest_from(text: [u8], start: Int) -> Rest {
  (word, later) = text[start..].cut(' ')
  Rest { all: text[start..], word, later: later else [] }
}

// As "shelfgl" for "shelf glad". If he begins the next word again, they were added letters.
fn is_left_out_space(due: Rest, got: Rest) -> Bool {
  added = got.word.strip_prefix(due.word) else return false
  due.later.starts_with(added)
    and (got.later.is_empty() or due.later.starts_with(got.all[due.word.size..]))
}

// As "shelf gl" for "glad", just after "shelf". With just one mistake, it's a slip instead.
fn is_repeat(line_before: [u8], due: Rest, got: Rest, steps: [Step]) -> Bool {
  line_before.words().list().last() == got.word
    and due.all.starts_with(got.later)
    and steps.count(it => it.is_mistake()) > 1
}

// As "gla" for "shelf glad".
fn is_jump(due: Rest, got: Rest) -> Bool { due.later.starts_with(got.all) }

// As "shell gla" for "shelf glad". Any other keys in the word's place count too.
fn is_misreading(due: Rest, got: Rest) -> Bool { due.later.starts_with(got.later) }

// When a word is left out or repeated, the alignment may match its letters with a neighbor's, and
// so find mistakes in a word that was typed whole.
fn is_only_shifted(copying: Copying, word: Str) -> Bool {
  (got, due) = (copying.typed.words().list(), copying.line.words().list())
  got.size != due.size and got.count(it => it == word.bytes) >= due.count(it => it == word.bytes)
}

fn is_letter(line: [u8], at: Int) -> Bool { 0 <= at < line.size and line[at] != ' ' }
fn start_of_word(line: [u8], at: Int) -> Int { (line[..at].find_last(' ') else -1) + 1 }
fn word_at(line: [u8], start: Int) -> Text { line[start..].cut(' ').0.utf8_lossy() }
