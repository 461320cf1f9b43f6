// An invented typist, whose results fill the page until there are real ones. His keys go through
// the same timing, alignment and composing as anyone's.
import random { Rng }
import ./attempt { Attempt }
import ./composer
import ./lesson
import ./pairs { Pair }
import ./profile { Profile }
import ./review
import ./stock

const awkward_pairs: List<Text> = ["br", "ce", "ed", "lo", "un", "mi", "wa", "ss", "ly", "op"]

// This takes the build a few seconds, which spares each visitor the wait.
pub const typist = after_lines(30)

fn after_lines(count: Int) -> Profile {
  var learner = Profile { lesson: lesson.last }, hands = Hands { rng: random.new(7) }
  supply = stock.of(learner.lesson)
  for seed in 0..count {
    line = composer.compose(supply, learner.standings(), none, seed)
    learner.learn(review.of(hands.type_line(line.text)))
  }

  learner
}

type Hands { rng: Rng, practice: Map<Pair, Int> = Map(), lines_typed: Int = 0 }

fn Hands.type_line(edit self, line: Str) -> Attempt {
  keys = @fumble(line)
  var typing = Attempt(line), now_ms = 0
  for at, key in keys {
    now_ms += 150 - min(@lines_typed, 40) + @rng.below(25)
    if pairs.ending_at(keys, at) is some(pair) { now_ms += @delay(pair) }
    typing.press(key, now_ms)
  }

  @lines_typed += 1
  typing
}

// A pair's delay wears off as it's practiced.
fn Hands.delay(edit self, pair: Pair) -> Int {
  edit times = @practice.get_or_insert(pair, 0)
  times += 1
  if awkward_pairs.has(pair.letters()) { return max(220 - 5 * times, 0) }
  if pair.movement() is :same_finger | :row_jump { 25 } else { 0 }
}

// He often swaps "er", and now and then slips in other ways.
fn Hands.fumble(edit self, line: Str) -> List<u8> {
  var keys = List<u8>()
  for key in line.bytes {
    roll = @rng.below(200)
    match key {
      'r' if keys.last() == 'e' and roll < 50 => keys.insert(keys.size - 1, key)
      'o' if roll < 16 => keys.push('p')
      _ if roll == 198 => keys.extend([key, key])
      _ if roll == 199 => continue
      else => keys.push(key)
    }
  }

  keys
}
