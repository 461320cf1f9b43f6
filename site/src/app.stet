import widgets/dialog { ConfirmDialog }
import widgets/tooltips { Tooltips }
import ./rules/composer
import ./rules/example
import ./rules/records
import ./session
import ./views/last_line { LastLine }
import ./views/practice { Practice }
import ./views/progress { Totals }
import ./views/reports { Reports }
import ./views/weak_pairs { WeakPairs }

// These are the only ways to make a line or to save, and each claims to leave a line for the lesson
// that's saved.
claim never uses composer.compose except [session.compose_line]

claim never uses Storage.set except [
  session.save_and_go_on,
  session.choose_lesson,
  session.use_text,
  session.remove_text,
  session.forget,
]

view Page() {
  live shown = if session.is_newcomer { example.typist } else { session.typist }
  live usage = if session.is_newcomer { none } else { session.usage }

  // The page is drawn at every key, and the arrows would be laid out again each time.
  live standings = @shown.standings()

  <main on.keydown={practice.catch_stray_key(event)}>
    <header class="masthead">
      <hgroup>
        <h1>"Typing the " <em>"Slow Pairs"</em></h1>
        <p>"You know where the keys are. It's the moves between them that hold you back."</p>
      </hgroup>
      <Totals typist={session.typist}/>
    </header>
    <Practice/>
    <WeakPairs taught={@shown.lesson} standings={@standings} usage={@usage}/>
    if session.last_review is some(line) {
      <LastLine line={line} usual={records.usual_gap(session.typist.records)}/>
    }
    <Reports typist={@shown} usage={@usage}/>
    <Footer/>
    <ConfirmDialog/>
    <Tooltips/>
  </main>
}

view Footer() {
  <footer class="page-end">
    <p>
      "The speed and accuracy at the top are the average of your last ten lines. "
      "Your times and your words are kept in this browser, and go nowhere else."
    </p>
    <button
      class="ghost small"
      disabled={session.typist.lines_typed == 0 and not session.has_text}
      on.click={forget()}
    >
      "Forget my typing"
    </button>
  </footer>
}

action forget() {
  skip if running

  detail =
    "Your times, your mistakes, your text and the keys that you've gained will all be erased."
  if await dialog.confirm(
    "Forget your typing?",
    detail: detail,
    accept: "Forget it",
    is_destructive: true,
  ) {
    session.forget()
  }
}
