// What "the fewest mistakes" means, and some facts about it. Nothing here is ever run. It's the
// definition that alignment.stet is proved against.

// The fewest mistakes that explain typed[j..] as a copy of line[i..].
pub spec fn fewest_mistakes(line: [u8], typed: [u8], is_finished: Bool, i: Int, j: Int) -> Int {
  claim result >= 0
  decreases line.size - i + typed.size - j

  if not (0 <= i <= line.size and 0 <= j <= typed.size) { return 0 }
  if j == typed.size {
    return if is_finished { line.size - i } else { 0 }
  }

  if i == line.size { return typed.size - j }

  mismatch = if line[i] == typed[j] { 0 } else { 1 }
  by_pairing = mismatch + fewest_mistakes(line, typed, is_finished, i + 1, j + 1)
  by_skipping = 1 + fewest_mistakes(line, typed, is_finished, i + 1, j)
  by_adding = 1 + fewest_mistakes(line, typed, is_finished, i, j + 1)
  fewest = min(by_pairing, min(by_skipping, by_adding))

  has_two = i + 1 < line.size and j + 1 < typed.size
  if has_two and line[i] != typed[j] and line[i] == typed[j + 1] and line[i + 1] == typed[j] {
    return min(fewest, 1 + fewest_mistakes(line, typed, is_finished, i + 2, j + 2))
  }

  fewest
}

pub proof fn exact_copy_has_none(line: [u8], typed: [u8], is_finished: Bool, at: Int) {
  require typed.is_prefix_of(line) and (not is_finished or typed.size == line.size)
  require 0 <= at <= typed.size
  claim fewest_mistakes(line, typed, is_finished, at, at) == 0
  decreases typed.size - at

  if at < typed.size { exact_copy_has_none(line, typed, is_finished, at + 1) }
}

proof fn right_but_for_last_key_has_at_most_one(line: [u8], typed: [u8], at: Int) {
  require 0 <= at < typed.size and typed[..typed.size - 1].is_prefix_of(line)
  claim fewest_mistakes(line, typed, false, at, at) <= 1
  decreases typed.size - at

  if at + 1 < typed.size { right_but_for_last_key_has_at_most_one(line, typed, at + 1) }
}

// Past the letter that was left out, the text is the same, one place to the left.
proof fn shifting_is_free(
  line: [u8],
  typed: [u8],
  is_finished: Bool,
  skipped: Int,
  i: Int,
  j: Int,
) {
  require 0 <= skipped <= j < typed.size and 0 <= i <= line.size
  claim fewest_mistakes(line, typed.without(skipped), is_finished, i, j)
    == fewest_mistakes(line, typed, is_finished, i, j + 1)
  decreases line.size - i + typed.size - j

  if i == line.size or j + 1 == typed.size { return }
  shifting_is_free(line, typed, is_finished, skipped, i + 1, j + 1)
  shifting_is_free(line, typed, is_finished, skipped, i + 1, j)
  shifting_is_free(line, typed, is_finished, skipped, i, j + 1)
  if i + 2 <= line.size and j + 2 < typed.size {
    shifting_is_free(line, typed, is_finished, skipped, i + 2, j + 2)
  }
}

pub proof fn skip_adds_at_most_one(
  line: [u8],
  typed: [u8],
  is_finished: Bool,
  skipped: Int,
  i: Int,
  j: Int,
) {
  require 0 <= j <= skipped < typed.size and 0 <= i <= line.size
  claim fewest_mistakes(line, typed.without(skipped), is_finished, i, j)
    <= fewest_mistakes(line, typed, is_finished, i, j) + 1
  decreases line.size - i + typed.size - j

  if i == line.size { return }
  skip_adds_at_most_one(line, typed, is_finished, skipped, i + 1, j)
  if j < skipped {
    skip_adds_at_most_one(line, typed, is_finished, skipped, i + 1, j + 1)
    skip_adds_at_most_one(line, typed, is_finished, skipped, i, j + 1)
  } else {
    shifting_is_free(line, typed, is_finished, skipped, i, j)
  }

  // A swap here either comes before the letter that was left out, or includes it.
  if i + 2 > line.size or j + 2 > typed.size { return }
  if j + 2 <= skipped {
    skip_adds_at_most_one(line, typed, is_finished, skipped, i + 2, j + 2)
  } else {
    shifting_is_free(line, typed, is_finished, skipped, i + 2, j + 1)
  }
}

pub spec fn lacks_one(typed: [u8], whole: [u8]) -> Bool {
  any skipped in 0..whole.size { typed == whole.without(skipped) }
}

pub proof fn one_skip_has_at_most_one(line: [u8], typed: [u8], is_finished: Bool, skipped: Int) {
  require 0 <= skipped < line.size and typed.is_prefix_of(line.without(skipped))
  require not is_finished or typed.size == line.size - 1
  claim fewest_mistakes(line, typed, is_finished, 0, 0) <= 1

  whole = line[..typed.size + 1]
  at = min(skipped, typed.size)
  exact_copy_has_none(line, whole, is_finished, 0)
  skip_adds_at_most_one(line, whole, is_finished, at, 0, 0)
}

// An unfinished copy has no mistake if it's right so far, and one at most if it's right but for its
// last key or a skip.
pub proof fn bound_mistakes_so_far(line: [u8], typed: [u8]) {
  require typed.size > 0

  spec mistakes = fewest_mistakes(line, typed, false, 0, 0)
  claim if typed.is_prefix_of(line) { mistakes == 0 }
  claim if typed[..typed.size - 1].is_prefix_of(line) { mistakes <= 1 }
  claim every skipped in 0..line.size {
    if typed.is_prefix_of(line.without(skipped)) { mistakes <= 1 }
  }

  if typed.is_prefix_of(line) { exact_copy_has_none(line, typed, false, 0) }
  if typed[..typed.size - 1].is_prefix_of(line) {
    right_but_for_last_key_has_at_most_one(line, typed, 0)
  }

  prove every skipped in 0..line.size {
    if typed.is_prefix_of(line.without(skipped)) { mistakes <= 1 }
  } by {
    one_skip_has_at_most_one(line, typed, false, skipped)
  }
}

pub spec fn lacks_two_of_last_word(typed: [u8], line: [u8]) -> Bool {
  any first in 0..line.size {
    not line[first..].has(' ')
      and any second in first + 1..line.size { typed == line.without(second).without(first) }
  }
}

pub proof fn skips_bound_mistakes(line: [u8], typed: [u8]) {
  claim if typed == line { fewest_mistakes(line, typed, true, 0, 0) == 0 }
  claim if lacks_one(typed, line) { fewest_mistakes(line, typed, true, 0, 0) <= 1 }
  claim if lacks_two_of_last_word(typed, line) { fewest_mistakes(line, typed, true, 0, 0) <= 2 }

  exact_copy_has_none(line, line, true, 0)
  prove every skipped in 0..line.size {
    fewest_mistakes(line, line.without(skipped), true, 0, 0) <= 1
  } by {
    one_skip_has_at_most_one(line, line.without(skipped), true, skipped)
  }

  prove every second in 0..line.size {
    every first in 0..second {
      fewest_mistakes(line, line.without(second).without(first), true, 0, 0) <= 2
    }
  } by {
    skip_adds_at_most_one(line, line.without(second), true, first, 0, 0)
  }
}
