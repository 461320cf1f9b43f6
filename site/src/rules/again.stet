// The missed words that are due to come back.
import ./review { Review }

const words_kept = 2

// The latest is last.
pub type Again { pub readonly words: List<Text> = [] }
  claim @words.size <= 2

pub fn Again.new() -> Again {
  claim result.words.is_empty()

  Again {}
}

// Each word that a recorded line has was either missed just now, or typed rightly.
pub fn Again.learn(edit self, line: Review) {
  claim if line.accuracy() < 60 { identical(self, old self) }

  // A word is never kept once it's been typed rightly, and never added unless it was missed.
  claim if line.accuracy() >= 60 {
    every word in @words {
      line.missed_words.has(word) or (old @words.has(word) and not line.has_word(word))
    }
  }

  // The line's two latest are kept, in order, and after any older one.
  spec latest = line.missed_words[max(line.missed_words.size - 2, 0)..]
  claim if line.accuracy() >= 60 {
    latest.size <= @words.size and @words[@words.size - latest.size..] == latest
  }

  // One that the line lacks only goes to make room.
  claim every word in old @words { line.has_word(word) or @words.has(word) or @words.size == 2 }

  if not line.is_useful() { return }
  all = @words.filter(word => not line.has_word(word)) + line.missed_words
  @words = all[max(all.size - words_kept, 0)..]
}
