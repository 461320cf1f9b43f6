// The page's state, and all that changes it. Each part has its own state at its top.
import page
import storage
import ./rules/again { Again }
import ./rules/attempt { Attempt }
import ./rules/composer { Line }
import ./rules/costs
import ./rules/events { Event }
import ./rules/late_letter { LateLetter }
import ./rules/lesson { Lesson }
import ./rules/line_end
import ./rules/own_text { OwnText }
import ./rules/pairs { Pair }
import ./rules/profile { Profile }
import ./rules/review { Review }
import ./rules/stock

part session/saves, session/lines, session/keys, session/hint, session/other_tabs

// The parts prove this as they change the line or the profile. Here the tests check it after every
// event, which covers any that's added later.
tested claim @typing.line == @line.text and @line.text.bytes.all(key => @typist.lesson.has(key))

tested claim @line.again.all(word => @due_back.words.has(word))

// Every save goes through one of the functions below, as app.stet claims, and brings a new line.

fn save_and_go_on(finished: Review) {
  claim @line.lesson == @typist.lesson

  @saved.change(it => it.learn(finished))
  next_line()
}

pub fn choose_lesson(chosen: Lesson) {
  claim @line.lesson == @typist.lesson

  @saved.change(it => it.begin(chosen))
  next_line()
}

// Neither this nor `remove_text` writes to the saved times, slips, scores or keys.
pub fn use_text(text: OwnText) {
  claim @line.lesson == @typist.lesson
  claim @due_back.words.is_empty() and @line.again.is_empty()
  claim before Storage.set(_, key, _) { key != "profile" }

  @saved_text.set(text)
  start_afresh()
}

pub fn remove_text() {
  claim @line.lesson == @typist.lesson
  claim @due_back.words.is_empty() and @line.again.is_empty()
  claim before Storage.set(_, key, _) { key != "profile" }

  erase_text()
  start_afresh()
}

pub fn forget() {
  claim @line.lesson == @typist.lesson
  claim @due_back.words.is_empty() and @line.again.is_empty()

  erase_profile()
  erase_text()
  @forgetting.set(page.uuid())

  // Only this tab goes back to a newcomer's page. Any other goes on showing its own last line, and
  // doesn't bring back the example if it has been typed in.
  @last_review = none
  @has_typed = false
  start_after_forgetting()
}
