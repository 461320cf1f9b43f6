// The missed words that are due to come back.
import ./review { Review }

const words_kept = 2

// The latest is last.
pub type Again { pub readonly words: List<Text> = [] }

pub fn Again.new() -> Again { Again {} }

// Each word that a recorded line has was either missed just now, or typed rightly.
pub fn Again.learn(edit self, line: Review) {
  if not line.is_useful() { return }
  all = @words.filter(word => not line.has_word(word)) + line.missed
  @words = all[max(all.size - words_kept, 0)..]
}
