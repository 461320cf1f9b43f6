// The page's state: the saved profile and text, and the line that's being typed.
import page
import storage
import ./rules/again { Again }
import ./rules/attempt { Attempt }
import ./rules/composer { Line }
import ./rules/costs
import ./rules/events { Event }
import ./rules/late_letter { LateLetter }
import ./rules/lesson { Lesson }
import ./rules/line_end
import ./rules/own_text { OwnText }
import ./rules/pairs { Pair }
import ./rules/profile { Profile }
import ./rules/review { Review }
import ./rules/stock

live saved = storage.slot("profile", Profile {}, on.outside_change: follow_other_tab())

// The text has a slot of its own, so that changing it can't touch the profile, and a line's end
// doesn't have to save it again.
live saved_text = storage.slot("text", OwnText {}, on.outside_change: start_afresh())
pub live my_text = @saved_text.value
pub live has_text = not @my_text.counts.is_empty()
pub live usage = costs.usage_in(@my_text)

// This changes at each forgetting. A tab that slept through one couldn't tell from the other saves,
// which may have filled again.
live forgetting = storage.slot("forgetting", "", on.outside_change: follow_forgetting())

// This is `@saved.value`, in a form that a proof can follow.
pub live typist = @saved.found else Profile {}

// The stock follows just the lesson, so that it isn't made again after every line.
live taught = @typist.lesson
pub live supply = stock.of(@taught, text: @my_text)

pub var pinned: Pair? = none
var missed = Again()
pub var line = compose_line()
pub var typing = Attempt(@line.text)
var late = LateLetter.nothing
pub live copy_text = @typing.typed().utf8_lossy()
pub var last_review: Review? = none

// The functions below prove this as they change the line or the profile. Here the tests check it
// after every event, which covers any that's added later.
tested claim @typing.line == @line.text and @line.text.bytes.all(key => @typist.lesson.has(key))

tested claim @line.again.all(word => @missed.words.has(word))

// The example goes at the first key, and doesn't come back if that's erased.
var has_typed = false
pub live is_newcomer = @typist.lines_typed == 0 and not @has_typed

pub type Notice = too_early | awaits_enter | not_typed | too_different | new_keys(Lesson)
var notice: Notice? = none

// A refusal only lasts until the next key. Other news gives way while the line waits for Enter.
pub live hint: Notice? = if line_end.awaits_enter(@typing) and @notice != Notice.not_typed {
  :awaits_enter
} else {
  @notice
}

fn compose_line() -> Line {
  claim result.lesson == @typist.lesson
  claim every word in result.again { @missed.words.has(word) }

  composer.compose(
    @supply,
    @typist.standings(),
    @pinned,
    Random.below(1 << 30),
    usage: @usage,
    missed: @missed,
  )
}

pub fn next_line() {
  claim @line.lesson == @typist.lesson and @typing.line == @line.text

  @line = compose_line()
  if @pinned is some(pair) and not @line.focus.has(pair) { @pinned = none }
  start_over()
}

// A new line, with no missed words.
fn start_afresh() {
  claim @missed.words.is_empty() and @line.again.is_empty()

  @missed = Again()
  next_line()
}

pub fn start_over() {
  claim @typing.line == @line.text and @typing.history.is_empty()
  claim @line == old @line and @saved.found == old @saved.found

  @typing = Attempt(@line.text)
  @late = :nothing
  @notice = none
}

// When the key that's about to type a letter went down. A busy page only gets to it later.
var key_down_ms: Size? = none

pub fn note_key_down(at_ms: Size?) { @key_down_ms = at_ms }

// Takes the field's text after an edit at its end. Only one key or an erasure is typing, so a word
// that comes all at once is refused.
pub fn follow_field(text: Str) {
  // A phone's keyboard may send a letter with no key. Both times count from the page's start.
  now_ms = @key_down_ms.take() else (Clock.monotonic_micros() / 1000)
  (typed, field) = (@copy_text, as_keys(text))
  clear_refusal()
  if typed.starts_with(field) {
    @typing.erase_to(field.size, now_ms)
  } else if field.strip_prefix(typed) is some(added) and added.size == 1 {
    press(added[0], now_ms)
  } else {
    refuse_edit()
  }
}

// Caps Lock is forgiven, since the fingers move in the same way. Each key has to fit in a byte.
fn as_keys(text: Str) -> Text {
  var keys = ""
  for char in text.chars {
    keys.push_char(if char.utf8_size() == 1 { char } else { '?' })
  }

  keys.lower_ascii()
}

pub fn refuse_edit() {
  look_away()
  @notice = :not_typed
}

pub fn clear_refusal() {
  if @notice == Notice.not_typed { @notice = none }
}

fn press(key: u8, now_ms: Size) {
  // A key that doesn't end the line just joins the copy, unless it's the last line's late letter or
  // puts that back. A key that's right is neither.
  spec is_right = (old @typing.keys() + [key]).is_prefix_of(old @typing.line.bytes)
  spec concerns_late_letter =
    (old @late).may_drop(key, now_ms) or (old @late).may_put_back(old @typing, key)
  claim if not line_end.is_ended_by(old @typing, key) and (is_right or not concerns_late_letter) {
    @typing.history == old @typing.history + [Event.key(key, now_ms)]
  }

  if line_end.is_ended_by(@typing, key) {
    // `finish` replaces the copy and clears `late`, so this is found before it and set after it.
    to_come = late_letter.after(@typing, now_ms)
    finish(@typing)
    @late = to_come
    return
  }

  @late.press(edit @typing, key, now_ms)
  @has_typed = true
  if @notice == Notice.too_early { @notice = none }
}

pub fn press_enter() {
  if line_end.ended_by_enter(@typing) is some(ended) { return finish(ended) }
  if not @typing.strokes.is_empty() { @notice = :too_early }
}

fn finish(ended: Attempt) {
  finished = review.of(ended)
  lesson_before = @line.lesson
  @missed.learn(finished)
  save_and_go_on(finished)
  if not finished.is_useful() { @notice = :too_different }
  if Int(@line.lesson) > Int(lesson_before) { @notice = :new_keys(@line.lesson) }
  @last_review = finished
}

fn save_and_go_on(finished: Review) {
  claim @line.lesson == @typist.lesson

  @saved.change(it => it.learn(finished))
  next_line()
}

pub fn look_away() {
  claim @typing.history == old @typing.history + [Event.interruption]

  @typing.interrupt()
  @late.stop_waiting()
}

// In an empty copy it changes nothing, so only its key shows that it was pressed.
pub fn note_backspace() { @late.stop_waiting() }

task notice_leaving {
  loop {
    await Window.wait_for(["blur", "visibilitychange", "pagehide", "pointerdown", "wheel"])
    look_away()
  }
}

pub fn choose_lesson(chosen: Lesson) {
  claim @line.lesson == @typist.lesson

  @saved.change(it => it.begin(chosen))
  next_line()
}

// While a pair is pinned, every line works on it alone.
pub fn toggle_pin(pair: Pair) {
  @pinned = if @pinned == pair { none } else { pair }
  next_line()
}

// Neither this nor `remove_text` writes to the saved times, slips, scores or keys.
pub fn use_text(text: OwnText) {
  claim @line.lesson == @typist.lesson
  claim @missed.words.is_empty() and @line.again.is_empty()
  claim before Storage.set(_, key, _) { key != "profile" }

  @saved_text.set(text)
  start_afresh()
}

pub fn remove_text() {
  claim @line.lesson == @typist.lesson
  claim @missed.words.is_empty() and @line.again.is_empty()
  claim before Storage.set(_, key, _) { key != "profile" }

  erase_text()
  start_afresh()
}

fn erase_text() {
  @saved_text.set(OwnText {})
  erase_save("text")
}

// A slot keeps a save that it couldn't wholly read, and that may have his words or times.
fn erase_save(name: Str) {
  for key in [name, "{name}.unread", "{name}.replaced"] { _ = Storage.set(:local, key, none) }
}

pub fn forget() {
  claim @line.lesson == @typist.lesson
  claim @missed.words.is_empty() and @line.again.is_empty()

  @saved.set(Profile {})
  erase_save("profile")
  erase_text()
  @forgetting.set(page.uuid())
  @pinned = none
  @last_review = none
  @has_typed = false
  start_afresh()
}

// If another tab takes keys away, this one's line may have some of them.
fn follow_other_tab() {
  claim every key in @line.text.bytes { @typist.lesson.has(key) }

  if Int(@typist.lesson) < Int(@line.lesson) { next_line() }
}

fn follow_forgetting() {
  claim @missed.words.is_empty() and @line.again.is_empty()

  // The new line mustn't be made from what was forgotten, whichever save this tab hears of first.
  read_saves_again()
  @pinned = none
  start_afresh()
}

fn read_saves_again() {
  @saved.read_again()
  @saved_text.read_again()
}

// A hidden tab may be frozen, and then it doesn't hear what the others save.
task catch_up {
  loop {
    await Window.wait_for(["visibilitychange"])
    read_saves_again()
    @forgetting.read_again()
  }
}
