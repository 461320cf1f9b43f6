// Times the gap from each key to the next. Every time that the tutor keeps comes from here.

// Anything longer is a pause, and says nothing about the fingers.
pub const longest_gap = 1500

// A time between two keys, in milliseconds. A pause doesn't fit in one.
pub type Gap = Int where 1 <= it <= longest_gap

pub type Stopwatch { pub readonly last_key_ms: Size? = none }

pub fn Stopwatch.new() -> Stopwatch { Stopwatch {} }

// Notes that a key was pressed, and returns the gap before it, unless the typist paused or was
// away.
pub fn Stopwatch.lap(edit self, now_ms: Size) -> Gap? {
  previous = replace(edit @last_key_ms, now_ms)
  Gap.of(now_ms - try previous)
}

pub fn Stopwatch.stop(edit self) { @last_key_ms = none }
