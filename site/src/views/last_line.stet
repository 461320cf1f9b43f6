// The line that was just finished, with the copy aligned under it and each movement's time above.
import icons { Icon }
import ../rules/alignment { Kind, Step }
import ../rules/records
import ../rules/review { Review, Timing }
import ../rules/stopwatch { Gap }
import ./wording { mistake_name }

pub view LastLine(line: Review, usual: Gap?) {
  <section aria-label="Your last line">
    <header>
      <h2>"Your last line"</h2>
      <ul class="verdict">
        if line.words_a_minute is some(speed) { <li class="badge">"{speed} wpm"</li> }
        <li class="badge">"{line.accuracy()}% right"</li>
        for kind in Kind.all {
          count = line.mistakes().count(step => step.kind == kind)
          if count > 0 {
            <li class="badge danger">"{count} × {mistake_name(kind)}"</li>
          }
        }
        if not line.erased.is_empty() {
          <li class="muted">
            <span class="erased"><Icon name={icons.delete}/></span>
            " You erased {line.erased.size} of these."
          </li>
        }
      </ul>
      <small class="muted">"Each bar is the time from one letter to the next."</small>
    </header>
    <div class="strip" aria-hidden="true">
      for number, word in steps_by_word(line) key number {
        <div class="word">
          for index in word key index { <Column line={line} index={index} usual={usual}/> }
        </div>
      }
    </div>
    <InWords line={line}/>
  </section>
}

// The positions of each word's steps, with the space after it. The strip wraps between these.
fn steps_by_word(line: Review) -> List<List<Size>> {
  var words: List<List<Size>> = [[]]
  for index, step in line.steps {
    // A space that's swapped with a word's first letter has to stay with that letter.
    if step.kind == :swapped and due(line, step).starts_with(" ") { words.push([]) }
    words[words.size - 1].push(index)
    if due(line, step).ends_with(" ") { words.push([]) }
  }

  words
}

view Column(line: Review, index: Size, usual: Gap?) {
  step = line.steps[index]
  erased = line.erased_at(step)

  <div class="step" class.mistake={step.is_mistake()} class.retyped={not erased.is_empty()}>
    <span class="time">
      if line.timing_at(index) is some(timing) and usual is some(pace) {
        lag = records.lag(timing.gap, pace)
        <i
          class.lagging={lag >= records.slow_lag}
          style.height="{min((100 + lag) / 3, 100)}%"
          data-tip={timing_text(timing)}
        ></i>
      }
    </span>
    <span class="due">{due(line, step)}</span>
    if step.is_mistake() { <span class="got">{got(line, step)}</span> }
    for at, mistake in erased key at {
      <span class="erased" data-tip={erased_text(mistake)}>
        <Icon name={icons.delete}/>
      </span>
    }
  </div>
}

// What the strip's tooltips say, for someone with no mouse.
view InWords(line: Review) {
  <details class="in-words">
    <summary>"Each time and erased mistake"</summary>
    <ol>
      for index, step in line.steps key index {
        if line.timing_at(index) is some(timing) { <li>{timing_text(timing)}</li> }
        for at, mistake in line.erased_at(step) key at { <li>{erased_text(mistake)}</li> }
      }
    </ol>
  </details>
}

fn timing_text(timing: Timing) -> Text { "{timing.pair.letters()}: {timing.gap} ms" }
fn erased_text(mistake: Step) -> Text { "{mistake_name(mistake.kind)}, erased" }

fn due(line: Review, step: Step) -> Text {
  line.line.bytes[step.line_at..step.line_at + step.kind.of_line].utf8_lossy()
}

fn got(line: Review, step: Step) -> Text {
  if step.kind == :skipped { return "–" }
  strokes = line.strokes[step.typed_at..step.typed_at + step.kind.of_typed]
  strokes.map(stroke => stroke.key).utf8_lossy().replace(" ", "␣")
}
