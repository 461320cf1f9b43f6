import widgets/tooltips { Tooltips }
import ./rules/records
import ./session
import ./views/last_line { LastLine }
import ./views/practice { Practice }
import ./views/progress { Totals }
import ./views/reports { Reports }
import ./views/weak_pairs { WeakPairs }

view Page() {
  <main on.keydown={if is_stray_letter(event) { practice.focus_field() }}>
    <header class="masthead">
      <hgroup>
        <h1>"Typing the " <em>"Slow Pairs"</em></h1>
        <p>"You know where the keys are. It's the moves between them that hold you back."</p>
      </hgroup>
      <Totals typist={session.typist}/>
    </header>
    <Practice/>
    <WeakPairs taught={session.typist.lesson} standings={session.typist.standings()}/>
    if session.last_review is some(line) {
      <LastLine line={line} usual={records.usual_gap(session.typist.records)}/>
    }
    <Reports typist={session.typist}/>
    <Tooltips/>
  </main>
}

// A typist doesn't look to see where the focus is, so a letter from anywhere goes to the field.
fn is_stray_letter(event: KeyEvent) -> Bool {
  is_shortcut = event.ctrl or event.meta or event.alt
  event.key.size == 1 and event.key != " " and not is_shortcut and not event.in_text_field
}
