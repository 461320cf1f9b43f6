// A line's last letter that was swapped with the closing Space, and so comes in the next line.
import ./attempt { Attempt }
import ./events { Event }
import ./stopwatch

// The letter is awaited for one key. If that key is the letter, it's dropped, but it's remembered
// for as long as the new copy is right, in case it has to be put back.
pub type LateLetter = nothing | awaited(letter: u8, space_ms: Size) | dropped(letter: u8)

// What may follow the Space that ended this copy. A copy lacks its last letter if that would mend
// it.
pub fn after(ended: Attempt, space_ms: Size) -> LateLetter {
  letter = ended.line[ended.line.size - 1]
  var mended = copy ended
  mended.press(letter, space_ms)
  is_lacking = mended.mistakes_if_finished() < ended.mistakes_if_finished()
  if is_lacking { :awaited(letter, space_ms) } else { :nothing }
}

// Something else came first.
pub fn LateLetter.stop_waiting(edit self) {
  if self is :awaited(_, _) { self = :nothing }
}

// Whether this key is the letter that's awaited, and has come with no pause.
pub spec fn LateLetter.may_drop(self, key: u8, now_ms: Int) -> Bool {
  self is :awaited(letter, space_ms) and key == letter and now_ms - space_ms <= 1500
}

// Whether the dropped letter, the copy and this key are the line without its first letter, so far.
pub spec fn LateLetter.may_put_back(self, typing: Attempt, key: u8) -> Bool {
  self is :dropped(letter)
    and ([typing.line[0], letter] + typing.keys() + [key]).is_prefix_of(typing.line.bytes)
}

// Passes a key on to the new line's copy, unless it's the late letter.
pub fn LateLetter.press(edit self, edit typing: Attempt, key: u8, now_ms: Size) {
  claim typing.line == old typing.line

  // Every key just joins the copy, but for the late letter and the key that puts it back. A key
  // that's right is neither of those.
  spec is_wrong = not (old typing.keys() + [key]).is_prefix_of(old typing.line.bytes)
  spec drops = is_wrong and (old self).may_drop(key, now_ms)
  spec puts_back = is_wrong and (old self).may_put_back(old typing, key)
  claim if not drops and not puts_back {
    typing.history == old typing.history + [Event.key(key, now_ms)]
  }

  // Just one key is ever dropped, and the one that puts it back isn't lost either.
  claim self is not :awaited(_, _)
  claim if puts_back { typing.history.last() == Event.key(key, now_ms) }

  is_right = typing.line.bytes.starts_with(typing.typed() + [key])
  if not is_right and @is_awaiting(key, now_ms) {
    self = :dropped(key)
    return
  }

  if not is_right and self is :dropped(letter) and was_second_letter(letter, typing, key) {
    typing = with_letter_put_back(letter, typing, now_ms)
  }

  typing.press(key, now_ms)
  if not (is_right and self is :dropped(_)) { self = :nothing }
}

fn LateLetter.is_awaiting(self, key: u8, now_ms: Size) -> Bool {
  self is :awaited(letter, space_ms)
    and key == letter
    and now_ms - space_ms <= stopwatch.longest_gap
}

// Whether this key shows that the dropped letter was the new line's second, after a skip of its
// first. Without it, that one skip would count as two.
fn was_second_letter(letter: u8, typing: Attempt, key: u8) -> Bool {
  typing.line.bytes[1..].starts_with(concat([[letter], typing.typed(), [key]]))
}

// The copy is typed again, with the letter in front. Its keys are all pressed at the same instant
// as the key that's about to follow, and a gap of 0 ms is no time, so none of them is timed.
fn with_letter_put_back(letter: u8, typing: Attempt, now_ms: Size) -> Attempt {
  claim result.line == typing.line
  claim result.strokes.all(stroke => stroke.gap is none)

  var retyped = Attempt(typing.line)
  for key in concat([[letter], typing.typed()]) { retyped.press(key, now_ms) }
  retyped
}
