// The words that a finished line missed. reading.stet finds the word for each mistake.
import ./alignment { Copying, Step }
import ./attempt { Attempt, Erased }
import ./reading

// A word that went wrong, and which of the line's key presses showed it.
data Miss { word: Text, press_number: Int }

// The steps are those of the finished copy.
pub fn missed_words(attempt: Attempt, steps: [Step]) -> List<Text> {
  // The words are just those that a mistake was found in, whether it's left in or erased.
  claim every word in result {
    (any step in steps {
      step.is_mistake() and left_in_miss(attempt, step)?.word == word
    }) or any mistake in attempt.erased() { erased_miss(attempt, mistake, steps)?.word == word }
  }

  claim every step in steps {
    if left_in_miss(attempt, step) is some(miss) { result.has(miss.word) }
  }

  claim every mistake in attempt.erased() {
    if erased_miss(attempt, mistake, steps) is some(miss) { result.has(miss.word) }
  }

  left_in = steps.filter_map(it => left_in_miss(attempt, it))
  in_order(attempt.erased().filter_map(it => erased_miss(attempt, it, steps)) + left_in)
}

// A mistake that's left in has just one reading, since the whole copy is there to align.
fn left_in_miss(attempt: Attempt, step: Step) -> Miss? {
  typed = attempt.typed()
  copying = Copying { line: attempt.line.bytes, typed, is_finished: true }
  :word(word) = reading.by_alignment(copying, step) else return none

  // A skip at the line's end has no key after it.
  press_number = attempt.strokes.get(step.typed_at)?.press_number else attempt.presses.size
  Miss { word, press_number }
}

// An erased one takes the first of its readings that the finished copy doesn't rule out.
fn erased_miss(attempt: Attempt, mistake: Erased, steps: [Step]) -> Miss? {
  typed = attempt.typed()
  chosen = try mistake.readings.first_where(it => not it.is_ruled_out(typed, steps))
  :word(word) = chosen.blame else return none
  Miss { word, press_number: mistake.press_number }
}

// Each word once, in the order of its latest miss.
fn in_order(misses: [Miss]) -> List<Text> {
  claim every word in result {
    any miss in misses { miss.word == word }
  }

  claim every miss in misses { result.has(miss.word) }

  var words = List<Text>()
  for miss in misses.sorted_by(it => it.press_number) {
    words.retain(it => it != miss.word)
    words.push(miss.word)
  }

  words
}
