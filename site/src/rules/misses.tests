import random { Rng }
import ./composer
import ./lesson
import ./review
import ./samples { eight_reordered, eight_words }
import ./stock
import ./typing { Slip, attempt_at, with_slip }

fn missed_in(line: Str, keys: Str) -> Text {
  review.of(attempt_at(line, keys)).missed_words.join(" ")
}

// The words that are missed if one part of the line is typed as these keys, and the rest rightly.
fn missed_by(part: Str, keys: Str) -> Text {
  missed_in(eight_words, eight_words.replace(part, keys))
}

test missed_by {
  "desk", "desk"               => ""
  "desk", "des<<esk"           => ""
  "desk", "sesk"               => "desk"
  "desk", "s<desk"             => "desk"
  "ideas", "idas"              => "ideas"
  "ideas", "idw<eas"           => "ideas"
  "ideas", "id eas"            => "ideas"
  "ideas", "ideass <<"         => ""
  "ideas", "ideass sh<<<<"     => "ideas"
  "desk", "deskk <<"           => "desk"
  "flash", "kflash"            => "flash"
  "hedge", "hedg"              => "hedge"
  "hedge", "hedgek"            => "hedge"
  "hedge", "hedgek<"           => "hedge"
  "glad", "gladk"              => "glad"
  "glad", "gladk<"             => "glad"
  "glad", "gladly<<"           => "glad"
  "glad", "gladdly<<<"         => "glad"
  "glad", "gladk f<<<"         => "glad"
  "glad", "kglad"              => "glad"
  "shelf glad", "shel fglad"   => "shelf"
  "shelf glad", "shelfg lad"   => "glad"
  "shelf", "shelfg <<"         => ""
  "shelf", "shelfg la<<<<"     => "glad"
  "shelf glad", "shelfglad"    => ""
  "shelf glad", "shelfg< glad" => ""
  "shelf glad", "shelf  glad"  => ""
  "shelf glad", "shelf  <glad" => ""
  "shelf glad", "shelfkglad"   => ""
  "shelf", "shelfkgl<<<"       => "shelf"
  "shelf glad", "shelfglsd"    => "glad"
  "shelf", "shelfgx<<"         => "shelf"
  "shelf glad", "shelfgx<lad"  => "glad"
}

test "letters that are added to a word and erased miss that word alone" {
  expect missed_by("flash", each("flashes<<", "flashed<<", "flashed <<<")) == "flash"

  line = eight_reordered
  expect missed_in(line, line.replace("hedge", "hedges<")) == "hedge"
  expect missed_in(line, line.replace("hedge", "hedgegl<<")) == ""
  expect missed_in(line, line.replace("desk", "desks<")) == ""
}

test "an erased mistake misses its word even if the next one begins with that word" {
  keys = "fsih fish<<<<<<<<ish fished flash"
  expect missed_in("fish fished flash", keys) == "fish"
}

test "jumping over a word and backing up misses that word alone" {
  line = "hedge team express field glad sake flash desk"
  expect missed_in(line, line.replace("team", "expres<<<<<<team")) == "team"
}

test "leaving out a word misses only that one, even if it's mended" {
  expect missed_by("ideas ", "") == "ideas"
  expect missed_by("ideas", "shelf g<<<<<<<ideas") == "ideas"
  expect missed_in("glad shelf she field", "glad she field") == "shelf"
  expect missed_in("glad sea seal field", "glad seal field") == "sea"
  expect missed_by("desk", "desk desk") == ""
}

// README.md gives this as a limit.
test "an extra key at a word's end hides a skip of the next word's first letter" {
  mended = review.of(attempt_at(eight_words, eight_words.replace("glad field", "gladk i<field")))
  expect mended.mistakes().map(it => it.kind) == [:extra] and mended.missed_words == ["glad"]
  expect missed_by("glad field", "gladk ield") == "field"
}

test "a word that's elsewhere in the copy is still missed" {
  expect missed_in("desk shelf desk", each("sesk shelf desk", "desk shelf sesk", "desk shelf"))
    == "desk"
  expect missed_in("fill hill glad", "hill hilk glad") == "fill hill"
  expect missed_by("flash desk", "desk flash") == "flash desk"
}

test "words come once, in the order of their latest misses" {
  line = "desk shelf sake desk"
  expect missed_in(line, "sesk shw<elf sakr desk") == "desk shelf sake"
  expect missed_in(line, "sesk shelf sakr dw<esk") == "sake desk"
  expect missed_in(line, "desk shw<<<<<<ak shelf sake desk") == "shelf desk"
}

test "a slip inside any word misses just that word, whether it's left in or erased" (
  seed: u32,
  slip: Slip,
  is_erased: Bool,
) {
  var rng = random.new(seed)
  all = lesson.first.words().filter(word => word.size >= 4)
  words = List.filled_by(4, _ => all[rng.below(all.size)])
  index = rng.below(4)
  word = words[index]
  var keys = with_slip(word.bytes, slip, rng.below(word.size - 1)).utf8_lossy()
  if keys == word { return }  // It's a swap of a double letter.

  // An erased letter that begins the next word is a left-out space, even if it's also doubled.
  is_run_on = is_erased
    and (word + (words.get(index + 1) else "")).starts_with(keys)
    and keys.size > word.size

  // A skip may only show at the space.
  if is_erased { keys = "{keys} " + "<".repeat(keys.size + 1) + word }
  var typed = copy words
  typed[index] = keys
  expect missed_in(words.join(" "), typed.join(" ")) == if is_run_on { "" } else { word }
}

// The README's example relies on this.
test "skipping any first line's first letter misses just its first word" (seed: u32) {
  set_time_limit(120s)
  line = composer.compose(stock.of(lesson.first), [], none, seed).text
  expect missed_in(line, line.bytes[1..].utf8_lossy()) == line.cut(' ').0
}

test "leaving out or doubling any space, or leaving out any word, misses no other word" (
  seed: u32,
) {
  var rng = random.new(seed)
  all = lesson.first.words()
  words = List.filled_by(5, _ => all[rng.below(all.size)])
  line = words.join(" ")
  for at in 1..4 {
    (before, after) = (words[..at].join(" "), words[at..].join(" "))
    expect missed_in(line, before + after) == "" and missed_in(line, "{before}  {after}") == ""
    expect missed_in(line, (words[..at] + words[at + 1..]).join(" ")) == words[at]
  }
}

// A line of five words, and the place of one of them. With so few keys, words are often alike.
data Trial { words: List<Text>, at: Int }

fn drawn_trial(edit rng: Rng) -> Trial {
  all = lesson.first.words()
  Trial { words: List.filled_by(5, _ => all[rng.below(all.size)]), at: rng.below(4) }
}

fn drawn_letters(edit rng: Rng) -> Text {
  List.filled_by(rng.between(1, 4), _ => "adehils"[rng.below(7)]).utf8_lossy()
}

fn Trial.from(self, offset: Int) -> Text { @words[@at + offset..].join(" ") }

// What's missed if these keys are typed where the word is due, and the line is then typed rightly.
fn Trial.missed_after(self, keys: Str, rest: Str) -> Text {
  missed_in(@words.join(" "), (@words[..@at] + [keys + rest]).join(" "))
}

fn erased(keys: Str) -> Text { keys + "<".repeat(keys.size) }

test "any erased ending misses its word alone, or none if it begins the next" (seed: u32) {
  var rng = random.new(seed)
  trial = drawn_trial(edit rng)
  (word, later, ending) = (trial.words[trial.at], trial.from(1), drawn_letters(edit rng))
  begun = later.first_bytes(rng.between(1, 9))
  expect trial.missed_after(word + erased(begun), " {later}") == ""
  if not begun.has(' ') {
    expect trial.missed_after(word + erased("{begun} "), " {later}") == ""
  }

  if later.starts_with(ending) { return }

  // He notices at once, after the space or later, or first tries another ending.
  other = drawn_letters(edit rng)
  for keys in [
    erased(ending),
    erased("{ending} "),
    erased("{ending} {begun}"),
    ending + erased(other) + "<".repeat(ending.size),
  ] {
    expect trial.missed_after(word + keys, " {later}") == word
  }

  // Nor does it matter if he leaves some of the letters in.
  expect trial.missed_after(word + ending + erased(other), " {later}") == word
}

test "any word that's jumped over or misread, and mended, is the only one missed" (seed: u32) {
  var rng = random.new(seed)
  trial = drawn_trial(edit rng)
  (word, later, misread) = (trial.words[trial.at], trial.from(1), drawn_trial(edit rng).words[0])
  for size in 1..=min(later.size, 12) {
    begun = later.first_bytes(size)

    // These keys may be right so far, or a repeat of the word before.
    if not trial.from(0).starts_with(begun) and trial.words.get(trial.at - 1) != begun.cut(' ').0 {
      expect trial.missed_after(erased(begun), trial.from(0)) == word
    }

    if not misread.starts_with(word) and not trial.words.has(misread) {
      expect trial.missed_after(erased("{misread} {begun}"), trial.from(0)) == word
    }
  }
}

test "any word that's repeated and erased misses none, unless it's one slip from the next" (
  seed: u32,
) {
  var rng = random.new(seed)
  trial = drawn_trial(edit rng)
  (word, next, later) = (trial.words[trial.at], trial.words[trial.at + 1], trial.from(1))
  if word == next { return }  // It's due again, so that's no repeat.
  for size in 0..=min(later.size, 9) {
    keys = "{word} {later.first_bytes(size)}"
    slips = attempt_at(later, keys).steps().count(step => step.is_mistake())
    missed = trial.missed_after("{word} {erased(keys)}", later)
    expect missed == "" or (slips == 1 and missed == next)
  }
}

test "with its space left out or replaced, a word's erased mistakes are still its own" (seed: u32) {
  var rng = random.new(seed)
  trial = drawn_trial(edit rng)
  (word, next, later) = (trial.words[trial.at], trial.words[trial.at + 1], trial.from(1))
  at = rng.between(1, next.size)
  for space in ["", "1"] {
    keys = word + space + later.first_bytes(at) + erased("22")
    expect trial.missed_after(keys, later.bytes[at..].utf8_lossy()) == next
  }
}
