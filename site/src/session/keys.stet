// The copy, and the keys that make it.
part of session

pub var typing = Attempt(@line.text)
pub live copy_text = @typing.typed().utf8_lossy()
var late = LateLetter.nothing

// When the key that's about to type a letter went down. A busy page only gets to it later.
var key_down_ms: Size? = none

// The example goes at the first key, and doesn't come back if that's erased.
var has_typed = false
pub live is_newcomer = @typist.lines_typed == 0 and not @has_typed

pub fn start_over() {
  claim @typing.line == @line.text and @typing.history.is_empty()
  claim @line == old @line and @saved.found == old @saved.found

  @typing = Attempt(@line.text)
  @late = :nothing
  @notice = none
}

pub fn note_key_down(at_ms: Size?) { @key_down_ms = at_ms }

// Takes the field's text after an edit at its end. Only one key or an erasure is typing, so a word
// that comes all at once is refused.
pub fn follow_field(text: Str) {
  // A phone's keyboard may send a letter with no key. Both times count from the page's start.
  now_ms = @key_down_ms.take() else (Clock.monotonic_micros() / 1000)
  (typed, field) = (@copy_text, as_keys(text))
  clear_refusal()
  if typed.starts_with(field) {
    @typing.erase_to(field.size, now_ms)
  } else if field.strip_prefix(typed) is some(added) and added.size == 1 {
    press(added[0], now_ms)
  } else {
    refuse_edit()
  }
}

// Caps Lock is forgiven, since the fingers move in the same way. Each key has to fit in a byte.
fn as_keys(text: Str) -> Text {
  var keys = ""
  for char in text.chars {
    keys.push_char(if char.utf8_size() == 1 { char } else { '?' })
  }

  keys.lower_ascii()
}

pub fn refuse_edit() {
  look_away()
  @notice = :not_typed
}

fn press(key: u8, now_ms: Size) {
  // A key that doesn't end the line just joins the copy, unless it's the last line's late letter or
  // puts that back. A key that's right is neither.
  spec is_right = (old @typing.keys() + [key]).is_prefix_of(old @typing.line.bytes)
  spec concerns_late_letter =
    (old @late).may_drop(key, now_ms) or (old @late).may_put_back(old @typing, key)
  claim if not line_end.is_ended_by(old @typing, key) and (is_right or not concerns_late_letter) {
    @typing.history == old @typing.history + [Event.key(key, now_ms)]
  }

  if line_end.is_ended_by(@typing, key) {
    // `finish` replaces the copy and clears `late`, so this is found before it and set after it.
    to_come = late_letter.after(@typing, now_ms)
    finish(@typing)
    @late = to_come
    return
  }

  @late.press(edit @typing, key, now_ms)
  @has_typed = true
  withdraw(:too_early)
}

pub fn press_enter() {
  if line_end.ended_by_enter(@typing) is some(ended) { return finish(ended) }
  if not @typing.strokes.is_empty() { @notice = :too_early }
}

pub fn look_away() {
  claim @typing.history == old @typing.history + [Event.interruption]

  @typing.interrupt()
  @late.stop_waiting()
}

// In an empty copy it changes nothing, so only its key shows that it was pressed.
pub fn note_backspace() { @late.stop_waiting() }

task notice_leaving {
  loop {
    await Window.wait_for(["blur", "visibilitychange", "pagehide", "pointerdown", "wheel"])
    look_away()
  }
}
