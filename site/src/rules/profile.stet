// All that the tutor knows about a typist. This is what the browser saves.
import json { Json }
import ./alignment { Kind }
import ./lesson { Lesson }
import ./pairs { Letter, Pair }
import ./records { Record, Standing }
import ./review { Review, Try }
import ./stopwatch { Gap }

pub const lines_to_advance = 3
pub const accuracy_to_advance = 95
pub const scores_kept = 60
const key_tries_kept = 100

pub data Score { words_a_minute: Int?, accuracy: Int, mistakes: List<Kind> }
pub Score is Json

pub data Profile {
  lesson: Lesson = :home,
  // How many lines of this lesson were accurate enough to count toward the next.
  accurate_lines: Int = 0,
  lines_typed: Int = 0,
  records: List<Record> = [],
  scores: List<Score> = [],
  // For each recent try of each key, whether it had a slip.
  key_tries: Map<Letter, List<Bool>> = Map(),
}

pub Profile is Json

spec fn gains_only_real_times(was: [Record], now: [Record], line: Review) -> Bool {
  was.size <= now.size and every at, record in now {
    earlier = was.get(at) else Record { pair: record.pair }
    record.pair == earlier.pair
      and (every gap in record.gaps { earlier.gaps.has(gap) or line.has_move(record.pair, gap) })
      and (record.gaps == earlier.gaps or any gap: Gap { line.has_move(record.pair, gap) })
  }
}

spec fn saved_times(all: [Record], pair: Pair) -> [Gap] {
  index = all.find_where(record => record.pair == pair) else return []
  all[index].gaps
}

spec fn new_times(tries: [Try], pair: Pair) -> [Gap] {
  tries.filter_map(it => if it.pair == pair { it.gap } else { none })
}

// Only a save that was written by hand can have more than nine times for a pair.
spec fn adds_each_time(was: [Record], now: [Record], tries: [Try]) -> Bool {
  every pair: Pair {
    if saved_times(was, pair).size <= 9 {
      saved_times(now, pair) == records.last_nine(saved_times(was, pair) + new_times(tries, pair))
    }
  }
}

spec fn last_hundred(tries: [Bool]) -> [Bool] { tries[max(tries.size - 100, 0)..] }

pub fn Profile.learn(edit self, line: Review) {
  // A pair only gains a time if the typist went straight from its first key to its second in just
  // that time, with no pause, interruption or erasure between them. If he never did, its times stay
  // as they were.
  claim gains_only_real_times(old @records, @records, line)

  // Each try's time is added to its pair's, once and in order, and the last nine are kept.
  claim if line.is_useful() { adds_each_time(old @records, @records, line.tries()) }

  // Each key gains its tries in this line, in order, and keeps the last hundred.
  claim if line.is_useful() {
    every letter: Letter {
      @tries_of(letter) == last_hundred(old @tries_of(letter) + line.tries_of(letter))
    }
  }

  // The score that's saved is this line's, unless that's under 60%, and then nothing changes.
  claim if line.accuracy() >= 60 {
    @lines_typed == old @lines_typed + 1
      and @scores.last() is some(score)
      and score.accuracy == line.accuracy()
      and score.mistakes == line.mistakes().map(step => step.kind)
  } else {
    identical(self, old self)
  }

  // The third line at 95% or better brings the next keys.
  spec accurate = old @accurate_lines + if line.accuracy() >= 95 { 1 } else { 0 }
  claim if line.accuracy() >= 60 and accurate >= 3 and old @lesson != lesson.last {
    Int(@lesson) == Int(old @lesson) + 1 and @accurate_lines == 0
  } else {
    @lesson == old @lesson and @accurate_lines == accurate
  }

  if not line.is_useful() { return }
  tries = line.tries()
  for at, latest in tries {
    invariant adds_each_time(old @records, @records, tries[..at])
    invariant gains_only_real_times(old @records, @records, line)

    @add_try(latest)
  }

  @note_worst_lags()
  @add_key_tries(line)
  @add_score(line)
  if line.accuracy() >= accuracy_to_advance { @accurate_lines += 1 }
  if @accurate_lines >= lines_to_advance and @lesson.next() is some(next) { @begin(next) }
}

pub fn Profile.begin(edit self, chosen: Lesson) {
  @lesson = chosen
  @accurate_lines = 0
}

fn Profile.add_try(edit self, latest: Try) {
  claim adds_each_time(old @records, @records, [latest])

  index = @records.find_where(record => record.pair == latest.pair) else @records.size
  if index == @records.size { @records.push(Record { pair: latest.pair }) }
  @records[index].add(latest)
}

fn Profile.note_worst_lags(edit self) {
  claim every pair: Pair {
    saved_times(@records, pair) == saved_times(old @records, pair)
  }

  usual = records.usual_gap(@records)
  for edit record in @records {
    standing = record.standing(usual)
    if standing.is_slow() { record.worst_lag = max(record.worst_lag, standing.lag) }
  }
}

pub fn Profile.tries_of(self, letter: Letter) -> List<Bool> { @key_tries.get(letter) else [] }

pub fn Profile.slips_of(self, letter: Letter) -> Int {
  @tries_of(letter).count(has_slip => has_slip)
}

fn Profile.add_key_tries(edit self, line: Review) {
  claim every letter: Letter {
    @tries_of(letter) == last_hundred(old @tries_of(letter) + line.tries_of(letter))
  }

  for at, letter in pairs.alphabet {
    invariant every other: Letter {
      was = old @tries_of(other)
      @tries_of(other)
        == if other - 'a' < at { last_hundred(was + line.tries_of(other)) } else { was }
    }

    tries = @tries_of(letter) + line.tries_of(letter)
    @key_tries[letter] = tries[max(tries.size - key_tries_kept, 0)..]
  }
}

fn Profile.add_score(edit self, line: Review) {
  mistakes = line.mistakes().map(step => step.kind)
  @scores.push(Score { words_a_minute: line.words_a_minute, accuracy: line.accuracy(), mistakes })
  if @scores.size > scores_kept { _ = @scores.remove(0) }
  @lines_typed += 1
}

pub fn Profile.standings(self) -> List<Standing> { records.standings(@records) }

fn Profile.recent_scores(self) -> [Score] { @scores[max(@scores.size - 10, 0)..] }

pub fn Profile.recent_speed(self) -> Int? {
  average(@recent_scores().filter_map(score => score.words_a_minute))
}

pub fn Profile.recent_accuracy(self) -> Int? {
  average(@recent_scores().map(score => score.accuracy))
}

fn average(numbers: [Int]) -> Int? {
  if numbers.is_empty() { none } else { numbers.sum() / numbers.size }
}
