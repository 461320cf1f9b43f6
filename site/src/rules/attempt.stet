// One line while it's being typed: its keys, their times, and the mistakes that were erased.
import ./alignment { Copying, Spot, Step }
import ./events { Event }
import ./reading { Reading }
import ./stopwatch { Gap, Stopwatch }

// How far the typing may run past the line's length. It keeps a held key from slowing the page.
const spare_keys = 20

// A key that's in the text, the time taken to move there straight from the key before it, and how
// many presses came earlier.
pub data Stroke { key: u8, gap: Gap?, press_number: Int }

// Whether each time in a copy is that of a move which the typist made, between just those two keys.
pub spec fn has_real_times(strokes: [Stroke], history: [Event]) -> Bool {
  every at, stroke in strokes {
    if stroke.gap is some(gap) {
      at > 0 and events.has_move(history, strokes[at - 1].key, stroke.key, gap)
    }
  }
}

// A mistake, and the copy as far as the key that showed it.
pub data Erased {
  step: Step,
  spot: Spot,
  culprit_at: Int?,
  // Which word it was in can depend on later keys, so each answer is kept until the line ends.
  readings: List<Reading>,
  press_number: Int,
  typed: List<u8>,
}

pub type Attempt {
  pub readonly line: Text,
  pub readonly strokes: List<Stroke> = [],
  // The gap before every press, including Backspace and the keys that it erased.
  pub readonly presses: List<Gap?> = [],
  pub readonly stopwatch: Stopwatch = Stopwatch(),
  // The mistakes that were erased before the latest letter was typed.
  erased_earlier: List<Erased> = [],
  // During a run of Backspaces, the mistakes that there were when it began.
  before_erasing: List<Erased>? = none,
  pub readonly history: ProofOnly<List<Event>> = proof_only([]),
}
  claim has_real_times(@strokes, @history)
  // If the next key can be timed, the last thing that he did was to press the copy's last key.
  claim if @stopwatch.last_key_ms is some(at_ms) and @before_erasing is none {
    @strokes.last() is some(last)
      and (@strokes.size >= @line.size + spare_keys
        or @history.last() == Event.key(last.key, at_ms))
  }
  // And a key that went into the copy leaves the stopwatch running.
  claim if @history.last() is some(:key(_, at_ms)) and 0 < @strokes.size < @line.size + spare_keys {
    @stopwatch.last_key_ms == at_ms and @before_erasing is none
  }

pub fn Attempt.new(line: Str) -> Attempt {
  claim result.line == line and result.history.is_empty()
  claim result.strokes.is_empty() and result.has_erased_nothing()

  Attempt { line }
}

pub fn Attempt.typed(self) -> List<u8> { @strokes.map(stroke => stroke.key) }

pub spec fn Attempt.keys(self) -> [u8] { @strokes.map(stroke => stroke.key) }

pub spec fn Attempt.has_erased_nothing(self) -> Bool {
  @erased_earlier.is_empty() and @before_erasing is none
}

pub fn Attempt.steps(self, is_finished: Bool = false) -> List<Step> {
  typed = @typed()
  Copying { line: @line.bytes, typed, is_finished }.align()
}

pub fn Attempt.mistakes_if_finished(self) -> Int {
  @steps(is_finished: true).count(step => step.is_mistake())
}

pub fn Attempt.press(edit self, key: u8, now_ms: Size) {
  // Only the new key can gain a time, which is the real one, and is never over a second and a half.
  claim (old @strokes).is_prefix_of(@strokes)
  claim every stroke in @strokes[old @strokes.size..] {
    if stroke.gap is some(gap) {
      old @stopwatch.last_key_ms is some(last) and gap == now_ms - last and gap <= 1500
    }
  }

  // A key that comes straight after another, with no pause, does get its time.
  claim if old @history.last() is some(:key(_, last)) and 1 <= now_ms - last <= 1500 {
    if 0 < old @strokes.size < @line.size + spare_keys {
      @strokes
        == old @strokes + [Stroke { key, gap: now_ms - last, press_number: old @presses.size }]
    }
  }

  claim @history == old @history + [Event.key(key, now_ms)]

  // A space before the first letter is left over from the last line.
  is_ignored = @is_full() or (key == ' ' and @strokes.is_empty())
  if not is_ignored {
    // A mistake that's typed again just as it was is back in the copy, and is counted there. The
    // keys after it may yet show that it was of another kind, or at another letter.
    typed = @typed() + [key]
    @erased_earlier = @erased().filter(it => it.typed != typed)

    gap = @stopwatch.lap(now_ms)
    press_number = @presses.size
    @presses.push(gap)
    came_from_backspace = @before_erasing.take() is not none
    @strokes.push(Stroke { key, gap: if came_from_backspace { none } else { gap }, press_number })
  }

  @history = proof_only(@history + [Event.key(key, now_ms)])
}

pub fn Attempt.erase_to(edit self, size: Size, now_ms: Size) {
  claim if size < old @strokes.size {
    @strokes == (old @strokes)[..size] and @history == old @history + [Event.erasure]
  } else {
    identical(self, old self)
  }

  if size >= @strokes.size { return }
  if @before_erasing is none { @before_erasing = @erasable_mistakes() }
  @presses.push(@stopwatch.lap(now_ms))
  @strokes.truncate(size)
  @history = proof_only(@history + [Event.erasure])
}

fn Attempt.erasable_mistakes(self) -> List<Erased> {
  (steps, typed) = (@steps(), @typed())
  steps.filter(step => step.is_mistake()).map(step => {
    // A skip has no key of its own, and shows at the next.
    end = step.typed_at + max(step.kind.of_typed, 1)
    Erased {
      step,
      spot: step.spot(steps),
      culprit_at: step.culprit_at(steps),
      readings: reading.all_of(
        Copying { line: @line.bytes, typed, is_finished: false },
        steps,
        step,
      ),
      press_number: @strokes[step.typed_at].press_number,
      typed: typed[..end],
    }
  })
}

// The typist has left, however briefly.
pub fn Attempt.interrupt(edit self) {
  // With no last key to measure from, `press` can't time the next one.
  claim @stopwatch.last_key_ms is none
  claim identical(self, Attempt { ..old self, stopwatch: @stopwatch, history: @history })
  claim @history == old @history + [Event.interruption]

  @history = proof_only(@history + [Event.interruption])
  @stopwatch.stop()
}

// The mistakes that have been erased. They still count, since the fingers still made them.
pub fn Attempt.erased(self) -> List<Erased> {
  mistakes = @before_erasing else return @erased_earlier
  @erased_earlier + mistakes.filter(it => it.step.typed_at >= @strokes.size)
}

pub fn Attempt.is_full(self) -> Bool { @strokes.size >= @line.size + spare_keys }

pub fn without_last_spaces(keys: [u8]) -> [u8] {
  last = keys.find_last_where(key => key != ' ') else return []
  keys[..=last]
}

// Leaves the spaces after the last word out of the copy, its speed and its erased mistakes.
pub fn Attempt.drop_last_spaces(edit self) {
  typed = @typed()
  kept = without_last_spaces(typed)

  // The stopwatch may be running from one of those spaces. An Attempt claims that it only runs from
  // the copy's last key, so it has to be stopped.
  @interrupt()
  @erased_earlier = @erased().filter(it => without_last_spaces(it.typed) != kept)
  @before_erasing = none
  @presses.truncate(@presses.size - (typed.size - kept.size))
  @strokes.truncate(kept.size)
}
