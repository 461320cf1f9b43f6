// The line to copy, what it's composed from, and the one before it.
part of session

// While a pair is pinned, every line works on it alone.
pub var pinned: Pair? = none

// The missed words that are to begin a line.
var due_back = Again()
pub var line = compose_line()
pub var last_review: Review? = none

fn compose_line() -> Line {
  claim result.lesson == @typist.lesson
  claim every word in result.again { @due_back.words.has(word) }

  composer.compose(
    @supply,
    @typist.standings(),
    @pinned,
    Random.below(1 << 30),
    usage: @usage,
    due_back: @due_back,
  )
}

pub fn next_line() {
  claim @line.lesson == @typist.lesson and @typing.line == @line.text

  @line = compose_line()
  if @pinned is some(pair) and not @line.focus.has(pair) { @pinned = none }
  start_over()
}

// A new line, with no missed words.
fn start_afresh() {
  claim @line.lesson == @typist.lesson
  claim @due_back.words.is_empty() and @line.again.is_empty()

  @due_back = Again()
  next_line()
}

// What every tab does at a forgetting, whichever of them it was asked for in.
fn start_after_forgetting() {
  claim @line.lesson == @typist.lesson
  claim @due_back.words.is_empty() and @line.again.is_empty()

  @pinned = none
  start_afresh()
}

pub fn toggle_pin(pair: Pair) {
  @pinned = if @pinned == pair { none } else { pair }
  next_line()
}

fn finish(ended: Attempt) {
  finished = review.of(ended)
  lesson_before = @line.lesson
  @due_back.learn(finished)
  save_and_go_on(finished)
  if not finished.is_useful() { @notice = :too_different }
  if Int(@line.lesson) > Int(lesson_before) { @notice = :new_keys(@line.lesson) }
  @last_review = finished
}
