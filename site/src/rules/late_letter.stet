// A line's last letter that was swapped with the closing Space, and so comes in the next line.
import ./attempt { Attempt }
import ./events { Event }
import ./stopwatch

pub type LateLetter = nothing | awaited(letter: u8, space_ms: Size) | dropped(letter: u8)

// What may follow the Space that ended this copy. A copy lacks its last letter if that would mend
// it.
pub fn after(ended: Attempt, space_ms: Size) -> LateLetter {
  letter = ended.line[ended.line.size - 1]
  var mended = copy ended
  mended.press(letter, space_ms)
  is_lacking = mended.mistakes_if_finished() < ended.mistakes_if_finished()
  if is_lacking { :awaited(letter, space_ms) } else { :nothing }
}

// Something else came first.
pub fn LateLetter.stop_waiting(edit self) {
  if self is :awaited(_, _) { self = :nothing }
}

// Passes a key on to the new line's copy, unless it's the late letter.
pub fn LateLetter.press(edit self, edit typing: Attempt, key: u8, now_ms: Size) {
  claim typing.line == old typing.line

  // A key that's right is never dropped, and nor is any key unless a letter is late.
  claim if old self is :nothing or (old typing.keys() + [key]).is_prefix_of(typing.line.bytes) {
    typing.history == old typing.history + [Event.key(key, now_ms)]
  }

  (line, typed) = (copy typing.line, typing.typed())
  is_right = line.bytes.starts_with(typed + [key])
  match replace(edit self, :nothing) {
    :awaited(letter, space_ms) if key == letter and not is_right => {
      if now_ms - space_ms <= stopwatch.longest_gap {
        self = :dropped(letter)
        return
      }
    }
    :dropped(letter) if is_right => self = :dropped(letter)

    // It was this line's second letter after all, and without it one skip would count as two.
    :dropped(letter) if line.bytes[1..].starts_with(concat([[letter], typed, [key]])) => {
      typing = Attempt(line)
      for earlier in concat([[letter], typed]) { typing.press(earlier, now_ms) }
    }
    else => {}
  }

  typing.press(key, now_ms)
}
