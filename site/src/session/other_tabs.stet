// What this tab does when it hears that another has saved.
part of session

// The line may have some of those keys. No other change to the profile needs a new line.
fn follow_keys_taken_away() {
  claim every key in @line.text.bytes { @typist.lesson.has(key) }

  if Int(@typist.lesson) < Int(@line.lesson) { next_line() }
}

fn follow_text() { start_afresh() }

fn follow_forgetting() {
  claim @due_back.words.is_empty() and @line.again.is_empty()

  // The new line mustn't be made from what was forgotten, whichever save this tab hears of first.
  read_saves_again()
  start_after_forgetting()
}

fn read_saves_again() {
  @saved.read_again()
  @saved_text.read_again()
}

// A hidden tab may be frozen, and then it doesn't hear what the others save.
task catch_up {
  loop {
    await Window.wait_for(["visibilitychange"])
    read_saves_again()
    @forgetting.read_again()
  }
}
