// Where a line ends. Each name in quotes is that of a rule in README.md, under "Where a line ends".
import ./alignment { Copying }
import ./attempt { Attempt, without_last_spaces }
import ./distance

// A copy that's within this many mistakes of the whole line may well be finished.
const most_mistakes_if_nearly_whole = 2

// Whether a space now would be the one after the last word. Counting keys couldn't tell, since some
// may have been skipped or doubled.
fn is_at_end(typing: Attempt) -> Bool {
  (line, typed) = (typing.line.bytes, typing.typed())

  // "A full copy".
  if typing.is_full() { return true }

  // "Two skips in the last word". The alignment may explain those by stopping short of the end.
  if is_two_short_in_last_word(line, typed) and is_nearly_whole(typing) { return true }

  // "A repeated word or added letters". The alignment may take those for the words still to come.
  if has_words_to_come(line, typed) and not is_nearly_whole(typing) { return false }

  // "Any other copy".
  has_every_word(line, typed) or would_space_reach_end(line, typed)
}

fn is_nearly_whole(typing: Attempt) -> Bool {
  typing.mistakes_if_finished() <= most_mistakes_if_nearly_whole
}

// Whether the copy is two keys short, and first goes wrong in the line's last word.
fn is_two_short_in_last_word(line: [u8], typed: [u8]) -> Bool {
  last_space = line.find_last(' ') else -1
  typed.size == line.size - 2
    and typed.starts_with(line[..last_space + 1])
    and not line.starts_with(typed)
}

// Whether the copy stops at an earlier word than the last, and is right but for a repeated word or
// letters added to one.
fn has_words_to_come(line: [u8], typed: [u8]) -> Bool {
  (got, due) = (typed.split(' ').list(), line.split(' ').list())
  for at, word in got[..min(got.size, due.size)] {
    if word == due[at] { continue }
    is_repeat = at > 0 and word == due[at - 1]
    return (is_repeat and stops_short(got[at + 1..], due[at..]))
      or (word.starts_with(due[at]) and stops_short(got[at + 1..], due[at + 1..]))
  }

  false
}

fn stops_short(got: [[u8]], due: [[u8]]) -> Bool { got.size < due.size and got == due[..got.size] }

// Whether the copy's words are as long as the line's, give or take one key in all. With a hand on
// the wrong keys, letters match by chance and the alignment loses its place, but this still shows.
fn has_every_word(line: [u8], typed: [u8]) -> Bool {
  if (typed.size - line.size).abs() > 1 { return false }
  (got, due) = (typed.split(' ').list(), line.split(' ').list())
  if got.size != due.size { return false }
  List.filled_by(due.size, at => got[at].size - due[at].size).count(it => it != 0) <= 1
}

// Whether the copy and one more space would line up with the whole line and its closing space.
fn would_space_reach_end(line: [u8], typed: [u8]) -> Bool {
  (spaced_line, spaced_copy) = (concat([line, " "]), concat([typed, " "]))
  steps = Copying { line: spaced_line, typed: spaced_copy, is_finished: false }.align()
  alignment.reach(steps) == spaced_line.size
}

// Whether this key ends the line. Enter has rules of its own, below.
pub fn is_ended_by(typing: Attempt, key: u8) -> Bool {
  spec line = typing.line.bytes
  spec typed = typing.keys()
  claim if result { key == ' ' }

  // A copy that's right ends at the space after its last word, and no sooner.
  claim if key == ' ' and typed == line { result }
  claim if (typed + [' ']).is_prefix_of(line) { not result }
  claim if typed.is_prefix_of(line) and typed.size < line.size - 1 { not result }

  // So does one with a skip.
  claim if key == ' ' and distance.lacks_one(typed, line) and has_two_letters_at_each_end(line) {
    result
  }

  claim every skipped in 0..line.size {
    if (typed + [' ']).is_prefix_of(line.without(skipped)) { not result }
  }

  // Two skips in the last word don't stop the line from ending, unless the copy is right so far.
  claim if key == ' '
      and distance.lacks_two_of_last_word(typed, line)
      and not typed.is_prefix_of(line) {
    result
  }

  proof distance.skips_bound_mistakes(line, typed)
  proof distance.bound_mistakes_so_far(line + [' '], typed + [' '])
  proof parts_join(typed, ' ', [])  // A line that's the copy and a space has one more word.
  key == ' ' and is_at_end(typing)
}

pub spec fn has_two_letters_at_each_end(line: [u8]) -> Bool {
  line.size >= 2
    and line[0] != ' '
    and line[1] != ' '
    and line[line.size - 2] != ' '
    and line[line.size - 1] != ' '
}

// The attempt that's to be scored, if Enter would end the line now.
pub fn ended_by_enter(take typing: Attempt) -> Attempt? {
  // A copy that's right so far is never cut short. One that lacks only its last letter has a skip.
  claim if (old typing.keys()).is_prefix_of(old typing.line.bytes)
      and old typing.strokes.size < old typing.line.size - 1 {
    result is none
  }

  claim if is_ended_by(old typing, ' ') { result is not none }

  // Nothing is lost but spaces at the end.
  claim if result is some(ended) {
    ended.line == old typing.line
      and ended.strokes.is_prefix_of(old typing.strokes)
      and (old typing.strokes)[ended.strokes.size..].all(stroke => stroke.key == ' ')
      and if old typing.has_erased_nothing() { ended.has_erased_nothing() }
  }

  // "A left-out word".
  if has_last_word(typing) {
    typing.drop_last_spaces()
    return typing
  }

  if is_ended_by(typing, ' ') { typing } else { none }
}

// Whether a space has followed the last word without ending the line.
pub fn awaits_enter(typing: Attempt) -> Bool {
  typing.strokes.last()?.key == ' ' and has_last_word(typing)
}

// Whether the copy's last word is the line's, and can't be an earlier word or the start of one.
fn has_last_word(typing: Attempt) -> Bool {
  claim if result and typing.keys().is_prefix_of(typing.line.bytes) {
    typing.strokes.size == typing.line.size
  }

  // With a space in front of every word, only the start of one can match.
  spaced_line = concat([" ", typing.line])
  spaced_copy = concat([" ", without_last_spaces(typing.typed())])
  start = spaced_line.find_last(' ') else panic("a space was just put there")
  last_word = spaced_line[start..]
  spaced_copy.ends_with(last_word) and spaced_line.find_bytes(last_word) == start
}
