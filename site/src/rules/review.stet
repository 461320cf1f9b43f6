// What a finished line says about the typist.
import ./alignment { Step }
import ./attempt { Attempt, Erased, Stroke }
import ./distance
import ./events { Event }
import ./misses
import ./pairs { Letter, Pair }
import ./stopwatch { Gap }

// Below this, the hands were probably on the wrong keys, and the mistakes would mislead.
const least_useful_accuracy = 60

pub type Review {
  pub readonly line: Text,
  pub readonly strokes: List<Stroke>,
  pub readonly steps: List<Step>,
  pub readonly erased: List<Step>,
  // Where in the line the keys are that the mistakes count against, whether erased or left in.
  pub readonly culprits_at: List<Int>,
  // The words that had a mistake, whether erased or left in, with the latest last.
  pub readonly missed_words: List<Text>,
  pub readonly words_a_minute: Int?,
  pub readonly history: ProofOnly<List<Event>>,
}
  claim alignment.is_lined_up(@steps, @line.bytes, @strokes.map(stroke => stroke.key))
  claim attempt.has_real_times(@strokes, @history)

pub fn of(attempt: Attempt) -> Review {
  claim result.line == attempt.line and result.strokes == attempt.strokes
  claim result.history == attempt.history

  // An exact copy in which no mistake was erased scores 100%, whatever became of its times.
  claim if attempt.line.size > 0
      and attempt.typed() == attempt.line.bytes
      and attempt.erased().is_empty() {
    result.accuracy() == 100 and result.mistakes().is_empty()
  }

  // A line with no mistake, erased or left in, misses no word.
  claim if attempt.erased().is_empty() and result.steps.all(step => not step.is_mistake()) {
    result.missed_words.is_empty()
  }

  // If none was erased, the mistakes are the fewest that explain the copy.
  claim if attempt.has_erased_nothing() {
    result.mistakes().size
      == distance.fewest_mistakes(attempt.line.bytes, attempt.keys(), true, 0, 0)
  }

  claim if attempt.has_erased_nothing() and distance.lacks_one(attempt.keys(), attempt.line.bytes) {
    result.mistakes() is [only] and only.kind == :skipped
  }

  // Every mistake counts against its key, whether it's left in or erased, and nothing else does.
  claim every step in result.steps {
    if step.culprit_at(result.steps) is some(at) { result.culprits_at.has(at) }
  }

  claim every mistake in attempt.erased() {
    if mistake.culprit_at is some(at) { result.culprits_at.has(at) }
  }

  claim every at in result.culprits_at {
    (any step in result.steps { step.is_mistake() and step.culprit_at(result.steps) == at })
      or any mistake in attempt.erased() { mistake.culprit_at == at }
  }

  prove every skipped in 0..attempt.line.size {
    if attempt.keys() == attempt.line.bytes.without(skipped) {
      distance.fewest_mistakes(attempt.line.bytes, attempt.keys(), true, 0, 0) <= 1
    }
  } by {
    distance.one_skip_has_at_most_one(attempt.line.bytes, attempt.keys(), true, skipped)
  }

  proof distance.exact_copy_has_none(attempt.line.bytes, attempt.line.bytes, true, 0)
  steps = attempt.steps(is_finished: true)
  erased = attempt.erased()
  Review {
    line: attempt.line,
    strokes: attempt.strokes,
    erased: without_repeats(erased, steps),
    // Two mistakes at one spot are scored as one, but may be of different keys.
    culprits_at: steps.filter_map(it => it.culprit_at(steps))
      + erased.filter_map(it => it.culprit_at),
    missed_words: misses.missed_words(attempt, steps),
    steps,
    words_a_minute: words_a_minute(attempt),
    history: attempt.history,
  }
}

// A mistake that's erased and then made again in the same place is still one mistake.
fn without_repeats(erased: [Erased], steps: [Step]) -> List<Step> {
  var counted = steps.filter(step => step.is_mistake()).map(step => step.spot(steps))
  var kept = List<Step>()
  for mistake in erased {
    if counted.has(mistake.spot) { continue }
    counted.push(mistake.spot)
    kept.push(mistake.step)
  }

  kept
}

// A word is five keys. Corrections take time as they really did, and a pause takes an average gap.
fn words_a_minute(attempt: Attempt) -> Int? {
  gaps = attempt.presses.filter_map(gap => gap)
  if gaps.is_empty() or attempt.strokes.is_empty() { return none }
  average_gap = F64(gaps.sum(gap => Int(gap))) / F64(gaps.size)
  minutes = average_gap * F64(attempt.presses.size - 1) / 60_000.0
  (F64(attempt.strokes.size - 1) / 5.0 / minutes).round().to_int()
}

pub fn Review.mistakes(self) -> List<Step> { @steps.filter(step => step.is_mistake()) + @erased }

// The mistakes that were erased at this step's letters.
pub fn Review.erased_at(self, step: Step) -> List<Step> {
  @erased.filter(mistake => step.line_at <= mistake.shown_at() < step.line_at + step.kind.of_line)
}

// A percentage, rounded down so that only a clean line has 100.
pub fn Review.accuracy(self) -> Int { max(@line.size - @mistakes().size, 0) * 100 / @line.size }

pub fn Review.is_useful(self) -> Bool { @accuracy() >= least_useful_accuracy }

pub fn Review.has_word(self, word: Str) -> Bool { @line.words().list().any(it => it == word) }

// Whether the typist went straight from this pair's first key to its second, in just this time.
pub spec fn Review.has_move(self, pair: Pair, gap: Int) -> Bool {
  events.has_move(@history, pair.from, pair.to, gap)
}

pub data Timing { pair: Pair, gap: Gap }

// The movement that ends at this step. It's only timed if both of its keys were right.
pub fn Review.timing_at(self, index: Size) -> Timing? {
  claim if result is some(timing) { @strokes[@steps[index].typed_at].gap == timing.gap }
  claim if result is some(timing) { @has_move(timing.pair, timing.gap) }

  step = @steps[index]
  if index == 0 or step.is_mistake() or @steps[index - 1].is_mistake() { return none }
  Timing { pair: try pairs.ending_at(@line, step.line_at), gap: try @strokes[step.typed_at].gap }
}

// One appearance of a pair in the line.
pub data Try { pair: Pair, gap: Gap?, has_tripped: Bool }

pub fn Review.tries(self) -> List<Try> {
  // Whatever mistakes have shifted the copy, a time only goes to the pair whose keys it was
  // between.
  claim every it in result {
    if it.gap is some(gap) { @has_move(it.pair, gap) }
  }

  // No time is lost where both of a pair's letters were typed rightly, one after the other.
  claim every index in 1..@steps.size {
    step = @steps[index]
    if not step.is_mistake()
        and not @steps[index - 1].is_mistake()
        and pairs.ending_at(@line, step.line_at) is some(pair) {
      any it in result { it.pair == pair and it.gap == @strokes[step.typed_at].gap }
    }
  }

  tripped_at = @mistakes().map(blamed_position)
  var tries = List<Try>()
  for at in 1..@line.size {
    pair = pairs.ending_at(@line, at) else continue
    tries.push(Try { pair, gap: @gap_before(at), has_tripped: tripped_at.has(at) })
  }

  tries
}

fn Review.gap_before(self, at: Int) -> Gap? {
  claim every index, step in @steps {
    if step.line_at == at and not step.is_mistake() { result == @timing_at(index)?.gap }
  }

  // No two correct steps are at the same letter, so the first that's found is the only one.
  prove every later in 0..@steps.size {
    every earlier in 0..later {
      @steps[earlier].is_mistake() or @steps[earlier].line_at < @steps[later].line_at
    }
  }

  index = try @steps.find_where(step => step.line_at == at and not step.is_mistake())
  @timing_at(index)?.gap
}

// Among pairs, a swap is blamed on the two letters that were swapped, and any other mistake on the
// movement toward the letter that was due.
fn blamed_position(mistake: Step) -> Int {
  if mistake.kind == :swapped { mistake.line_at + 1 } else { mistake.line_at }
}

// For each appearance of this letter in the line, whether a slip counts against it.
pub fn Review.tries_of(self, letter: Letter) -> List<Bool> {
  claim result.size == @line.bytes.count(key => key == letter)

  // Just this letter's slips are there, wherever in the line they come.
  claim result.count(has_slip => has_slip)
    == range_list(0, @line.size).count(at => @line[at] == letter and @culprits_at.has(at))

  var tries = List<Bool>()
  for at, key in @line.bytes {
    if key == letter { tries.push(@culprits_at.has(at)) }
  }

  tries
}
