// One line while it's being typed.
import ./alignment { Copying, Step }
import ./stopwatch { Gap, Stopwatch }

// How far the typing may run past the line's length. It keeps a held key from slowing the page.
const spare_keys = 20

// A key that's in the text, and the time taken to move there straight from the key before it.
pub data Stroke { key: u8, gap: Gap? }

pub type Attempt {
  pub readonly line: Text,
  pub readonly strokes: List<Stroke> = [],
  // The gap before every press, including Backspace and the keys that it erased.
  pub readonly presses: List<Gap?> = [],
  pub readonly stopwatch: Stopwatch = Stopwatch(),
  // The mistakes that were erased before the latest letter was typed.
  erased_earlier: List<Step> = [],
  // During a run of Backspaces, the mistakes that there were when it began.
  before_erasing: List<Step>? = none,
}

pub fn Attempt.new(line: Str) -> Attempt { Attempt { line } }

pub fn Attempt.typed(self) -> List<u8> { @strokes.map(stroke => stroke.key) }

pub fn Attempt.steps(self, is_finished: Bool = false) -> List<Step> {
  typed = @typed()
  Copying { line: @line.bytes, typed, is_finished }.align()
}

pub fn Attempt.press(edit self, key: u8, now_ms: Size) {
  // Only the new key can gain a time, which is the real one, and is never over a second and a half.
  claim (old @strokes).is_prefix_of(@strokes)
  claim every stroke in @strokes[old @strokes.size..] {
    if stroke.gap is some(gap) {
      old @stopwatch.last_key_ms is some(last) and gap == now_ms - last and gap <= 1500
    }
  }

  // A space before the first letter is left over from the last line.
  if @is_full() or (key == ' ' and @strokes.is_empty()) { return }
  gap = @stopwatch.lap(now_ms)
  @presses.push(gap)
  @erased_earlier = @erased()
  came_from_backspace = @before_erasing.take() is not none
  @strokes.push(Stroke { key, gap: if came_from_backspace { none } else { gap } })
}

pub fn Attempt.erase_to(edit self, size: Size, now_ms: Size) {
  if size >= @strokes.size { return }
  @presses.push(@stopwatch.lap(now_ms))
  if @before_erasing is none { @before_erasing = @steps().filter(step => step.is_mistake()) }
  @strokes.truncate(size)
}

// The typist has left, however briefly.
pub fn Attempt.interrupt(edit self) {
  // With no last key to measure from, `press` can't time the next one.
  claim @stopwatch.last_key_ms is none
  claim identical(self, Attempt { ..old self, stopwatch: @stopwatch })

  @stopwatch.stop()
}

// The mistakes that have been erased. They still count, since the fingers still made them.
pub fn Attempt.erased(self) -> List<Step> {
  mistakes = @before_erasing else return @erased_earlier
  @erased_earlier + mistakes.filter(step => step.typed_at >= @strokes.size)
}

fn Attempt.is_full(self) -> Bool { @strokes.size >= @line.size + spare_keys }

// Whether a space now would be the one after the last word. Counting keys couldn't tell, since some
// may have been skipped or doubled.
pub fn Attempt.is_at_end(self) -> Bool {
  (line, typed) = (concat([@line, " "]), concat([@typed(), " "]))
  @is_full() or alignment.reach(Copying { line, typed, is_finished: false }.align()) == line.size
}
