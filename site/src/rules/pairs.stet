// Two letters in a row, and the kind of movement that takes the hands from one to the other.
import json { Json }
import ./keyboard { Place }

pub type Letter = u8 where 'a' <= it <= 'z'

pub const alphabet: List<Letter> =
  "abcdefghijklmnopqrstuvwxyz".bytes.filter_map(key => Letter.of(key))

pub data Pair { from: Letter, to: Letter }
pub Pair is Json

// The pair that ends at this position. One with a space in it doesn't count, since the time between
// two words goes on reading as much as on moving.
pub fn ending_at(text: [u8], at: Int) -> Pair? {
  if not (1 <= at < text.size) { return none }
  Pair { from: try Letter.of(text[at - 1]), to: try Letter.of(text[at]) }
}

pub fn all_in(text: [u8]) -> List<Pair> {
  var pairs = List<Pair>()
  for at in 1..text.size {
    if ending_at(text, at) is some(pair) { pairs.push(pair) }
  }

  pairs
}

pub fn Pair.letters(self) -> Text { "{Char(@from)}{Char(@to)}" }

pub fn Pair.start(self) -> Place { place_of(@from) }
pub fn Pair.end(self) -> Place { place_of(@to) }

pub fn place_of(letter: Letter) -> Place {
  keyboard.place_of(letter) else panic("every letter has a key")
}

pub table Movement | label: Str {
  other_hand       | "other hand"
  same_hand        | "same hand"
  row_jump         | "row jump"
  same_finger      | "same finger"
  same_key         | "same key"
}

pub fn Pair.movement(self) -> Movement {
  (start, end) = (@start(), @end())
  if start == end { return :same_key }
  if start.finger() == end.finger() { return :same_finger }
  if start.finger().hand != end.finger().hand { return :other_hand }
  if start.rows_from(end) == 2 { :row_jump } else { :same_hand }
}
