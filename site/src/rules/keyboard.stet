// Where each key of a QWERTY keyboard is, and which finger a touch typist gives it.
// A key is the byte that it types.

pub type Hand = left | right

pub table Finger | hand: Hand | digit: Str {
  left_little    | :left      | "little"
  left_ring      | :left      | "ring"
  left_middle    | :left      | "middle"
  left_index     | :left      | "index"
  right_index    | :right     | "index"
  right_middle   | :right     | "middle"
  right_ring     | :right     | "ring"
  right_little   | :right     | "little"
}

pub fn Finger.label(self) -> Text { "{@hand.name} {@digit}" }

// A row's stagger is how far it starts to the right of the top row, in quarters of a key.
pub table Row | keys: Str     | stagger: Int {
  top         | "qwertyuiop[" | 0
  home        | "asdfghjkl;'" | 1
  bottom      | "zxcvbnm,./"  | 3
}

pub data Place { row: Row, column: Int }

pub fn place_of(key: u8) -> Place? {
  for row in Row.all {
    if row.keys.bytes.find(key) is some(column) { return Place { row, column } }
  }

  none
}

// The distance from the keyboard's left edge, in quarters of a key.
pub fn Place.quarters(self) -> Int { @column * 4 + @row.stagger }

pub fn Place.rows_from(self, other: Place) -> Int { (Int(@row) - Int(other.row)).abs() }

pub fn Place.finger(self) -> Finger {
  match @column {
    0 => :left_little
    1 => :left_ring
    2 => :left_middle
    3 | 4 => :left_index
    5 | 6 => :right_index
    7 => :right_middle
    8 => :right_ring
    else => :right_little
  }
}

// Whether two different keys touch.
pub fn are_neighbors(one: u8, other: u8) -> Bool {
  claim if other == ' ' { not result }

  a = place_of(one) else return false
  b = place_of(other) else return false
  one != other and a.rows_from(b) <= 1 and (a.quarters() - b.quarters()).abs() <= 4
}
