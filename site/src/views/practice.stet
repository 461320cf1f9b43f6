// The line to copy, and the field that it's copied into.
import icons { Icon }
import ../rules/alignment { Step }
import ../rules/lesson { Lesson }
import ../rules/profile
import ../session

pub fn focus_field() { Window.focus("typing") }

pub view Practice() {
  <section class="practice" aria-label="Practice">
    <header>
      <Focus/>
      <button
        class="ghost small"
        on.click={
          session.next_line()
          focus_field()
        }
      >
        <Icon name={icons.shuffle}/>"Another line"
      </button>
    </header>
    <Original/>
    <input
      id="typing"
      aria-label="Your copy"
      aria-describedby="original"
      placeholder="type the line here"
      autofocus
      autocomplete="off"
      autocapitalize="none"
      autocorrect="off"
      spellcheck="false"
      value={session.typing.typed().utf8_lossy()}
      on.input={session.follow_field(value)}
      on.keydown.enter={session.finish()}
      on.keydown.escape={session.start_over()}
      on.blur={session.look_away()}
    />
    <footer>
      <Hint/>
      <Keys/>
    </footer>
  </section>
}

view Focus() {
  <p class="focus">
    if session.pinned is some(pair) {
      "Drilling " <b class="pair">{pair.letters()}</b> " "
      <button
        class="small"
        on.click={
          session.toggle_pin(pair)
          focus_field()
        }
      >
        "Stop drilling"
      </button>
    } else if session.line.focus.is_empty() {
      "Looking for your slow pairs"
    } else {
      "This line works on "
      for pair in session.line.focus key pair.letters() { <b class="pair">{pair.letters()}</b> " " }
    }
  </p>
}

// The caret follows the alignment, so after a skip it's still where the typist thinks he is.
view Original() {
  live steps = session.typing.steps()
  live reach = alignment.reach(@steps)

  <label id="original" for="typing">
    for at, key in session.line.text.bytes key at {
      <span
        class.done={at < @reach}
        class.caret={at == @reach}
        class.missed={is_missed(@steps, at)}
        class.in-focus={session.line.is_in_focus(at)}
      >
        "{Char(key)}"
      </span>
    }
    <span class="line-end" class.caret={@reach == session.line.text.size}></span>
  </label>
}

// A letter that was added has no place in the original, so the one before it takes the mark.
fn is_missed(steps: [Step], at: Int) -> Bool {
  steps.any(step => {
    end = step.line_at + step.kind.of_line
    step.is_mistake() and min(step.line_at, end - 1) <= at < end
  })
}

view Hint() {
  <p class="hint" class.news={session.notice is not none} role="status">
    match session.notice {
      none => {
        <kbd>"Space"</kbd>
        " after the last word brings the next line. "
        <kbd>"Esc"</kbd>
        " starts this one over."
      }
      some(:too_early) => "There's more of the line to type. Esc starts it over."
      some(:too_different) => "That was too far from the line to count. Are your hands on F and J?"
      some(:new_keys(taught)) => "New keys: {spelled_out(taught.new_keys)}"
    }
  </p>
}

fn spelled_out(keys: Str) -> Text { keys.upper_ascii().bytes.map(key => "{Char(key)}").join(" ") }

view Keys() {
  live lines_left = profile.lines_to_advance - session.typist.accurate_lines

  fn choose(chosen: Lesson) {
    session.choose_lesson(chosen)
    focus_field()
  }

  <div class="keys">
    if session.typist.lesson.next() is some(next) {
      <span>
        "Next keys: {spelled_out(next.new_keys)}, after {@lines_left.with_noun("more line", "more lines")} at {profile.accuracy_to_advance}%"
      </span>
      <button class="small" on.click={choose(next)}>"Add them now"</button>
      <button class="small" on.click={choose(lesson.last)}>"All keys"</button>
    } else {
      <span>"All 26 letters are in use"</span>
    }
    if session.typist.lesson.previous() is some(previous) {
      <button class="small" on.click={choose(previous)}>"Fewer keys"</button>
    }
  </div>
}
