// A whole line, from its first key to the saved score. The page makes the same calls in
// session.stet, but one event at a time, so this is where a claim can cover them all.
import ./alignment { Kind }
import ./attempt { Attempt }
import ./composer { Line }
import ./distance
import ./events { Event }
import ./line_end
import ./profile { Profile }
import ./review

pub type LastKey = space | enter

// Takes the events, and then Space or Enter. Returns none unless the line ends at that key, and no
// sooner.
pub fn play(take typist: Profile, line: Line, history: [Event], last_key: LastKey) -> Profile? {
  proved require not history.has(:erasure)

  // The right keys in order score 100%, whatever pauses and interruptions come between them.
  claim if events.keys(history) == line.text.bytes {
    result is some(saved)
      and saved.lines_typed == typist.lines_typed + 1
      and saved.scores.last() is some(score)
      and (score.accuracy == 100 and score.mistakes.is_empty())
  }

  // With any one letter or space left out, the line still ends there, and one skip is all that's
  // saved.
  claim if distance.lacks_one(events.keys(history), line.text.bytes) {
    result is some(saved)
      and saved.lines_typed == typist.lines_typed + 1
      and saved.scores.last() is some(score)
      and score.mistakes == [Kind.skipped]
      and score.accuracy == (line.text.size - 1) * 100 / line.text.size
  }

  // So a skip never keeps a line from counting toward the next keys.
  claim if distance.lacks_one(events.keys(history), line.text.bytes) {
    result is some(saved)
      and (saved.accurate_lines == typist.accurate_lines + 1
        or Int(saved.lesson) == Int(typist.lesson) + 1)
  }

  // The shortest line has 44 characters.
  prove (line.text.size - 1) * 100 / line.text.size >= 97

  var typing = Attempt(line.text)
  for at, event in history {
    invariant typing.line == line.text and typing.has_erased_nothing()
    invariant if events.keys(history).first() != ' '
        and events.keys(history).size <= line.text.size {
      typing.keys() == events.keys(history[..at])
    }

    prove events.keys(history)
      == events.keys(history[..at]) + events.keys([event]) + events.keys(history[at + 1..])
    match event {
      :key(key, _) if line_end.is_ended_by(typing, key) => return none
      :key(key, at_ms) => typing.press(key, at_ms)
      :interruption => typing.interrupt()
      :erasure => panic("a replay has no erasures")
    }
  }

  match last_key {
    :space => if not line_end.is_ended_by(typing, ' ') { return none }
    :enter => {
      typing.interrupt()
      typing = try line_end.ended_by_enter(typing)
    }
  }

  typist.learn(review.of(typing))
  typist
}
