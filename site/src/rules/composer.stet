// Writes a practice line around the pairs that need it.
import random { Rng }
import ./attempt
import ./costs { Usage }
import ./lesson { Lesson }
import ./pairs { Pair }
import ./records { Standing }
import ./stock { Stock }

// A line ends with the first word that takes it to this length.
const least_size = 44
const pairs_in_focus = 3

// The focus is drawn from this many of the weakest pairs, so a stubborn one can't fill every line.
const pairs_in_the_draw = 6

pub type Line {
  pub readonly text: Text,
  pub readonly lesson: Lesson,
  pub readonly focus: List<Pair>,
}
  claim every key in @text.bytes { @lesson.has(key) }
  claim @text.size >= 44
  // A space before the first letter is ignored, and one after the last ends the line. So if a word
  // at either end had just one letter, skipping it would go wrong.
  claim attempt.has_two_letters_at_each_end(@text.bytes)

// Whether the letter at this position is half of a pair that the line works on.
pub fn Line.is_in_focus(self, at: Int) -> Bool {
  [at, at + 1].any(end => pairs.ending_at(@text, end) is some(pair) and @focus.has(pair))
}

pub fn compose(
  supply: Stock,
  standings: [Standing],
  pinned: Pair?,
  seed: Int,
  usage: Usage? = none,
) -> Line {
  claim result.lesson == supply.lesson

  var rng = random.new(seed)
  (taught, words) = (supply.lesson, supply.words)
  focus: List<Pair> = if pinned is some(pair) and supply.can_practice(pair) {
    [pair]
  } else {
    choose_focus(supply, standings, usage, edit rng)
  }

  tried = Set.of(standings.map(it => it.pair))
  var text = "", used = List<Int>()
  while text.size < least_size {
    // Each word keeps what a Line claims.
    invariant every key in text.bytes { taught.has(key) }
    invariant text.is_empty() or attempt.has_two_letters_at_each_end(text.bytes)

    index = choose_word(words, used, aim_of_word(used.size, focus, tried), edit rng)
    if not text.is_empty() { text.push(' ') }
    text.add(words[index])
    used.push(index)
  }

  Line { text, lesson: taught, focus }
}

// Weak pairs come first, but the last place goes to the likeliest suspect. Otherwise a few known
// weaknesses would keep a worse one from ever being confirmed.
fn choose_focus(supply: Stock, standings: [Standing], usage: Usage?, edit rng: Rng) -> List<Pair> {
  wanted = standings.filter(it => supply.can_practice(it.pair) and usage?.uses_of(it.pair) != 0)
  var weak = costs.weak_pairs(wanted, usage)
  weak.truncate(pairs_in_the_draw)

  var focus = List<Pair>()
  while rng.weighted(weak.map(it => F64(usage?.cost(it) else it.weakness()))) is some(index) {
    focus.push(weak.remove(index).pair)
  }

  suspects = wanted.filter(it => it.pace == :suspect)
  if not suspects.is_empty() { focus.truncate(pairs_in_focus - 1) }
  focus.extend(suspects.map(it => it.pair))
  focus.truncate(pairs_in_focus)
  focus
}

// A word either drills one pair, with as much of the rest of the focus as it can, or explores
// pairs that haven't been tried. Those include all the pairs of a key that's new.
type Aim = drill(Pair, focus: List<Pair>) | explore(tried: Set<Pair>)

// The pairs take turns, and every fourth word explores, since new weaknesses have to be found too.
fn aim_of_word(position: Int, focus: [Pair], tried: Set<Pair>) -> Aim {
  if focus.is_empty() or position % 4 == 3 { return :explore(tried) }
  :drill(focus[(position - position / 4) % focus.size], focus)
}

fn choose_word(words: [Text], used: [Int], aim: Aim, edit rng: Rng) -> Int {
  var weights = words.map(word => weight(word, aim))

  // A word is only likely to be repeated if its pair has no other.
  for index in used { weights[index] /= 1_000_000.0 }
  rng.weighted(weights) else panic("each pair in the focus has a word")
}

fn weight(word: Str, aim: Aim) -> F64 {
  match aim {
    :explore(tried) => F64(1 + 20 * pairs.all_in(word).count(it => not tried.has(it)).pow(2))
    :drill(pair, _) if not word.bytes.contains([pair.from, pair.to]) => 0.0
    :drill(_, focus) => F64(pairs.all_in(word).count(it => focus.has(it)).pow(4))
  }
}
