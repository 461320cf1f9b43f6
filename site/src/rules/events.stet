// What the typist really did during a line. The page never keeps a list of these. It's what the
// claims hold the results against.

pub type Event = key(u8, at_ms: Size) | erasure | interruption

pub spec fn keys(history: [Event]) -> [u8] {
  history.filter_map(event => if event is :key(key, _) { some(key) } else { none })
}

// Whether the event at this position is the key `to`, and came `gap` ms after the key `from`, with
// nothing between them and no pause.
spec fn is_move_at(history: [Event], at: Int, from: u8, to: u8, gap: Int) -> Bool {
  1 <= at < history.size
    and history[at - 1] is :key(first, start_ms)
    and history[at] is :key(second, end_ms)
    and (first == from and second == to and gap == end_ms - start_ms and gap <= 1500)
}

pub spec fn has_move(history: [Event], from: u8, to: u8, gap: Int) -> Bool {
  any at in 1..history.size { is_move_at(history, at, from, to, gap) }
}
