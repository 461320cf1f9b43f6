// Writes a practice line around the pairs that need it.
import random { Rng }
import ./again { Again }
import ./costs { Usage }
import ./lesson { Lesson }
import ./line_end
import ./pairs { Pair }
import ./records { Standing }
import ./stock { Stock }

// A line ends with the first word that takes it to this length. Three long words of the typist's
// own would, but it's the fourth that explores.
const least_size = 44
const least_words = 4
const pairs_in_focus = 3

// The focus is drawn from this many of the weakest pairs, so a stubborn one can't fill every line.
const pairs_in_the_draw = 6

pub type Line {
  pub readonly text: Text,
  pub readonly lesson: Lesson,
  pub readonly focus: List<Pair>,
  // The missed words that it begins with.
  pub readonly again: List<Text>,
}
  claim every key in @text.bytes { @lesson.has(key) }
  claim 44 <= @text.size <= 67
  claim every pair in @focus {
    any at in 1..@text.size { pairs.ending_at(@text, at) == pair }
  }
  claim are_distinct(@focus)
  claim match @again {
    [] => true
    [only] => @text.starts_with("{only} ")
    [first, second] => @text.starts_with("{first} {second} ")
    else => false
  }
  // A space before the first letter is ignored, and one after the last ends the line. So if a word
  // at either end had just one letter, skipping it would go wrong.
  claim line_end.has_two_letters_at_each_end(@text.bytes)

spec fn are_distinct(focus: [Pair]) -> Bool {
  every pair in focus { focus.count(it => it == pair) == 1 }
}

// The proofs about the page's line need to see that there can be one.
pub spec fn sample_line() -> Line {
  Line { text: "flash desk ideas shelf glad field sake hedge", lesson: :home, focus: [], again: [] }
}

// Whether the letter at this position is half of a pair that the line works on.
pub fn Line.is_in_focus(self, at: Int) -> Bool {
  [at, at + 1].any(end => pairs.ending_at(@text, end) is some(pair) and @focus.has(pair))
}

pub fn compose(
  supply: Stock,
  standings: [Standing],
  pinned: Pair?,
  seed: Int,
  usage: Usage? = none,
  due_back: Again = Again(),
) -> Line {
  claim result.lesson == supply.lesson
  claim result.again == due_back.words.filter(word => supply.words.has(word))

  var rng = random.new(seed)
  (taught, words) = (supply.lesson, supply.words)
  focus: List<Pair> = if pinned is some(pair) and supply.can_practice(pair) {
    [pair]
  } else {
    choose_focus(supply, standings, usage, edit rng)
  }

  tried = Set.of(standings.map(it => it.pair))
  offers = List.filled_by(
    words.size,
    at => offer_of(words[at], at < supply.own_count, focus, tried, usage),
  )

  // A missed word waits if its keys have been taken away.
  returning = due_back.words.filter_map(word => words.find(word))
  var text = "", used = List<Int>()
  while text.size < least_size or used.size < least_words {
    // Each word keeps what a Line claims.
    invariant every key in text.bytes { taught.has(key) }
    invariant text.is_empty() or line_end.has_two_letters_at_each_end(text.bytes)
    invariant text.size <= 67
      and (if used.is_empty() { text.is_empty() } else { text.size < 17 * used.size })

    // The missed words stay at the start.
    invariant if returning.size >= 1 and used.size == 1 { text == words[returning[0]] }
    invariant if returning.size >= 1 and used.size > 1 {
      text.starts_with("{words[returning[0]]} ")
    }

    invariant if returning.size == 2 and used.size == 2 {
      text == "{words[returning[0]]} {words[returning[1]]}"
    }

    invariant if returning.size == 2 and used.size > 2 {
      text.starts_with("{words[returning[0]]} {words[returning[1]]} ")
    }

    index = if used.size < returning.size {
      returning[used.size]
    } else {
      aim = aim_of_word(used.size, returning.size, focus)
      choose_word(offers, used, aim, has_text: usage is not none, edit rng)
    }

    if not text.is_empty() { text.push(' ') }
    text.add(words[index])
    used.push(index)
  }

  Line { text, lesson: taught, focus: found_in(text, focus), again: returning.map(at => words[at]) }
}

// The missed words may have left a pair no room.
fn found_in(text: Str, focus: [Pair]) -> List<Pair> {
  claim every pair in result {
    any at in 1..text.size { pairs.ending_at(text, at) == pair }
  }

  claim if are_distinct(focus) { are_distinct(result) }

  in_line = pairs.all_in(text)
  focus.filter(it => in_line.has(it))
}

// Weak pairs come first, but the last place goes to the likeliest suspect. Otherwise a few known
// weaknesses would keep a worse one from ever being confirmed.
fn choose_focus(supply: Stock, standings: [Standing], usage: Usage?, edit rng: Rng) -> List<Pair> {
  claim are_distinct(result)

  var wanted = standings.filter(it => supply.can_practice(it.pair))
  if usage is some(mine) { wanted.retain(it => mine.uses_of(it.pair) > 0) }
  var weak = costs.weak_pairs(wanted, usage)
  weak.truncate(pairs_in_the_draw)

  var drawn = List<Pair>()
  while rng.weighted(weak.map(it => F64(usage?.cost(it) else it.weakness()))) is some(index) {
    drawn.push(weak.remove(index).pair)
  }

  // An error-prone pair may be a suspect too.
  suspects = wanted.filter(it => it.pace == :suspect).map(it => it.pair)
  last_place = min(drawn.size, pairs_in_focus - 1)
  var focus = List<Pair>()
  for pair in drawn[..last_place] + suspects + drawn[last_place..] {
    if focus.size < pairs_in_focus and not focus.has(pair) { focus.push(pair) }
  }

  focus
}

// What a word would bring to this line. A pair counts each time that it comes.
data Offer { is_own: Bool, in_focus: List<Pair>, untried: Int, untried_in_text: Int }

fn offer_of(word: Str, is_own: Bool, focus: [Pair], tried: Set<Pair>, usage: Usage?) -> Offer {
  all = pairs.all_in(word)
  untried = all.filter(it => not tried.has(it))
  Offer {
    is_own,
    in_focus: all.filter(it => focus.has(it)),
    untried: untried.size,
    untried_in_text: untried.count(it => usage is some(mine) and mine.uses_of(it) > 0),
  }
}

// A word either drills one pair, with as much of the rest of the focus as it can, or explores
// pairs that haven't been tried. Those include all the pairs of a key that's new. With no pair to
// drill, a word fills the line, and favors those pairs too.
type Aim = drill(Pair) | explore | fill

// After the missed words the pairs take turns, and every fourth word explores, since new weaknesses
// have to be found too.
fn aim_of_word(position: Int, returning_count: Int, focus: [Pair]) -> Aim {
  if position % 4 == 3 { return :explore }
  if focus.is_empty() { return :fill }
  :drill(focus[(position - returning_count - position / 4) % focus.size])
}

fn choose_word(offers: [Offer], used: [Int], aim: Aim, has_text: Bool, edit rng: Rng) -> Int {
  var weights = offers.map(offer => weight(offer, aim))

  // A word is only likely to be repeated if its pair has no other.
  for index in used { weights[index] /= 1_000_000.0 }
  if has_text { keep_first_choices(edit weights, offers, used, aim) }
  rng.weighted(weights) else panic("each pair in the focus has a word")
}

fn weight(offer: Offer, aim: Aim) -> F64 {
  match aim {
    :explore | :fill => F64(1 + 20 * offer.untried.pow(2))
    :drill(pair) => if offer.in_focus.has(pair) { F64(offer.in_focus.size.pow(4)) } else { 0.0 }
  }
}

// Of the words that would serve, this leaves only those of the first rank that has any.
fn keep_first_choices(edit weights: [F64], offers: [Offer], used: [Int], aim: Aim) {
  var ranks = offers.map(it => rank(aim, it.is_own, it.untried_in_text > 0, it.untried > 0))
  for index in used { ranks[index] = rank_of_repeat }

  var best = rank_of_repeat
  for at, it in ranks {
    if weights[at] > 0.0 { best = min(best, it) }
  }

  for at, it in ranks {
    if it != best { weights[at] = 0.0 }
  }
}

const rank_of_repeat = 7

// Only a word that explores passes over one of his own for a built-in one.
table rank(aim: Aim, is_own: Bool, has_untried_in_text: Bool, has_untried: Bool) -> Int {
  :drill(_) | true  | _    | _    => 1
  :drill(_) | false | _    | _    => 2
  _         | true  | _    | true => 1
  :fill     | true  | _    | _    => 2
  _         | false | true | _    => 3
  _         | false | _    | true => 4
  :explore  | true  | _    | _    => 5
  _         | false | _    | _    => 6
}
