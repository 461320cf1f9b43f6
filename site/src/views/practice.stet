// The line to copy, and the field that it's copied into.
import icons { Icon }
import ../rules/alignment { Step }
import ../rules/lesson { Lesson }
import ../rules/profile
import ../session
import ./my_text { MyText }

pub fn focus_field() { Window.focus("typing") }

// A typist doesn't look to see where the focus is, so his keys go to the field from anywhere. Space
// has other uses, so it's only taken partway through a line, and never from a control.
pub fn catch_stray_key(event: KeyEvent) {
  if event.in_text_field { return }
  is_partway = not session.copy_text.is_empty()
  is_for_field = match event.key {
    " " => is_partway and not is_on_control()
    "Backspace" => is_partway
    else => is_character(event)
  }

  if is_for_field { focus_field() }
}

// A click can also give the focus to what's no control, such as a report or a box that scrolls.
fn is_on_control() -> Bool {
  Window.find("button, input, summary", "id").any(((_, has_focus)) => has_focus)
}

pub view Practice() {
  <section class="practice" aria-label="Practice" style.--line-size="{session.line.text.size}">
    <header>
      <div class="aims">
        <Focus/>
        if not session.line.again.is_empty() {
          <p class="again">"Again: " <b>{session.line.again.join(" ")}</b></p>
        }
      </div>
      <div>
        <MyText/>
        <button
          class="ghost small"
          on.click={
            session.next_line()
            focus_field()
          }
        >
          <Icon name={icons.shuffle}/>"Another line"
        </button>
      </div>
    </header>
    <Original/>
    <input
      id="typing"
      aria-label="Your copy"
      aria-describedby="original"
      placeholder="type the line here"
      autofocus
      autocomplete="off"
      autocapitalize="none"
      autocorrect="off"
      spellcheck="false"
      value={session.copy_text}
      on.beforeinput={prepare_edit(event)}
      on.compositionstart={put_cursor_at_end()}
      on.input={
        session.follow_field(value)
        put_cursor_at_end()
      }
      on.paste.prevent={session.refuse_edit()}
      on.cut.prevent={session.refuse_edit()}
      on.drop.prevent={session.refuse_edit()}
      on.keydown={
        session.note_key_down(time_of_character(event))
        session.clear_refusal()
        if event.key == "Backspace" { session.note_backspace() }
        if not is_typing(event) { session.look_away() }
      }
      on.keydown.enter={session.press_enter()}
      on.keydown.escape={session.start_over()}
      on.blur={session.look_away()}
    />
    <footer>
      <Hint/>
      <Keys/>
    </footer>
  </section>
}

// The browser edits wherever the cursor is, so that goes to the end just before each edit.
fn prepare_edit(event: TextEvent) {
  if event.input_type == "deleteByDrag" {
    event.prevent_default()
    return session.refuse_edit()
  }

  // An input method selects the word that it's composing, in order to replace it.
  if event.is_composing { return }

  // A phone's keyboard can move the cursor with no key or click, so that may only show now.
  end = session.copy_text.size
  if event.selection != (end, end) {
    session.look_away()
    put_cursor_at_end()
  }
}

fn put_cursor_at_end() { Window.place_caret("typing", session.copy_text) }

// Any other key takes a hand off the line. A phone's keyboard and an input method don't say which
// letter was pressed, and call it Unidentified or Process.
fn is_typing(event: KeyEvent) -> Bool {
  is_character(event) or event.key is "Backspace" | "Shift" | "Unidentified" | "Process"
}

fn is_character(event: KeyEvent) -> Bool {
  event.key.size == 1 and not (event.ctrl or event.meta or event.alt)
}

fn time_of_character(event: KeyEvent) -> Size? {
  if is_character(event) { Size.of(try event.time_stamp.round().to_int()) } else { none }
}

view Focus() {
  <p class="focus">
    if session.pinned is some(pair) {
      "Drilling " <b class="pair">{pair.letters()}</b> " "
      <button
        class="small"
        on.click={
          session.toggle_pin(pair)
          focus_field()
        }
      >
        "Stop drilling"
      </button>
    } else if session.line.focus.is_empty() {
      "Looking for your slow pairs"
    } else {
      "This line works on "
      for pair in session.line.focus key pair.letters() { <b class="pair">{pair.letters()}</b> " " }
    }
  </p>
}

// The caret follows the alignment, so after a skip it's still where the typist thinks he is.
view Original() {
  live steps = session.typing.steps()
  live reach = alignment.reach(@steps)

  <label id="original" for="typing">
    for at, key in session.line.text.bytes key at {
      <span
        class.done={at < @reach}
        class.caret={at == @reach}
        class.mistyped={is_mistyped(@steps, at)}
        class.in-focus={session.line.is_in_focus(at)}
      >
        "{Char(key)}"
      </span>
    }
    <span class="line-end" class.caret={@reach == session.line.text.size}></span>
  </label>
}

fn is_mistyped(steps: [Step], at: Int) -> Bool {
  steps.any(step => step.is_mistake() and 0 <= at - step.shown_at() < max(step.kind.of_line, 1))
}

view Hint() {
  <p class="hint" class.news={session.hint is not none} role="status">
    match session.hint {
      none => {
        <kbd>"Space"</kbd>
        " after the last word brings the next line. "
        <kbd>"Esc"</kbd>
        " starts this one over."
      }
      some(:too_early) => "There's more of the line to type. Esc starts it over."
      some(:awaits_enter) => "That was the last word, so Enter ends the line."
      some(:not_typed) => "The line has to be typed, so a paste, cut or drop changes nothing."
      some(:too_different) => "That was too far from the line to count. Are your hands on F and J?"
      some(:new_keys(taught)) => "New keys: {spelled_out(taught.new_keys)}"
    }
  </p>
}

fn spelled_out(keys: Str) -> Text { keys.upper_ascii().bytes.map(key => "{Char(key)}").join(" ") }

view Keys() {
  live lines_left = profile.lines_to_advance - session.typist.accurate_lines

  fn choose(chosen: Lesson) {
    session.choose_lesson(chosen)
    focus_field()
  }

  <div class="keys">
    if session.typist.lesson.next() is some(next) {
      <span>
        "Next keys: {spelled_out(next.new_keys)}, after {@lines_left.with_noun("more line", "more lines")} at {profile.accuracy_to_advance}%"
      </span>
      <button class="small" on.click={choose(next)}>"Add them now"</button>
      <button class="small" on.click={choose(lesson.last)}>"All keys"</button>
    } else {
      <span>"All 26 letters are in use"</span>
    }
    if session.typist.lesson.previous() is some(previous) {
      <button class="small" on.click={choose(previous)}>"Fewer keys"</button>
    }
  </div>
}
