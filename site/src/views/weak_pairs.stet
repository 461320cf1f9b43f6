// The diagram, beside a list of the pairs that most need practice.
import ../rules/costs { Usage }
import ../rules/lesson { Lesson }
import ../rules/pairs { Pair }
import ../rules/records { Standing }
import ../session
import ./diagram { Diagram }
import ./practice
import ./wording { text_size }

pub view WeakPairs(taught: Lesson, standings: [Standing], usage: Usage?) {
  var pointed_at: Pair? = none
  live listed = costs.listed(standings, usage)

  // A row that leaves the list while it's under the pointer never hears the pointer go.
  live highlighted = @listed.first_where(it => it.pair == @pointed_at)?.pair

  <section class="weak-pairs" aria-label="Weakest pairs">
    <div>
      <header>
        if session.is_newcomer {
          <h2>"An example keyboard"</h2>
          <p class="badge warning">"Type the line above, and yours takes its place"</p>
        } else {
          <h2>"Your keyboard"</h2>
        }
      </header>
      <Diagram taught={taught} standings={standings} usage={usage} highlighted={@highlighted}/>
    </div>
    <div>
      <h2>"Weakest pairs"</h2>
      if @listed.is_empty() {
        <p class="muted">
          "None stands out yet. A pair gets an arrow once it has been timed {records.least_gaps} times, "
          "and mostly takes {records.slow_lag}% longer than your usual move. Pauses never count."
        </p>
      }
      <ol>
        for standing in @listed key standing.pair {
          <li
            on.pointerenter={@pointed_at = standing.pair}
            on.pointerleave={@pointed_at = none}
            on.focusin={@pointed_at = standing.pair}
            on.focusout={@pointed_at = none}
          >
            <b class="pair">{standing.pair.letters()}</b>
            <div>
              <p class="trouble">{trouble(standing)}</p>
              if usage is some(mine) { <p class="cost">{cost_text(mine, mine.cost(standing))}</p> }
              <small>{fingering(standing.pair)}</small>
            </div>
            <DrillButton pair={standing.pair}/>
          </li>
        }
      </ol>
      if usage is some(mine) {
        <p class="total">"All pairs together: {cost_text(mine, mine.total_cost(standings))}"</p>
      }
      if session.has_text {
        <p class="caption">
          "Your text has " <span class="text-size">{text_size(session.my_text)}</span> "."
        </p>
      } else {
        <p class="caption">
          "Give something that you wrote under " <i>"My text"</i>
          ", and these will go by the time that they cost you, and lines will use your words."
        </p>
      }
    </div>
  </section>
}

pub view DrillButton(pair: Pair) {
  if not session.is_newcomer and session.supply.can_practice(pair) {
    <button
      class="small"
      aria-label="Drill {pair.letters()}"
      aria-pressed={session.pinned == pair}
      on.click={
        session.toggle_pin(pair)
        practice.focus_field()
      }
    >
      "Drill"
    </button>
  }
}

fn cost_text(usage: Usage, cost: Int) -> Text { "{usage.seconds(cost)} s per 1,000 words" }

fn trouble(standing: Standing) -> Text {
  var parts = List<Text>()
  if standing.is_slow() { parts.push("{standing.lag}% slower") }
  if standing.is_error_prone() {
    parts.push("{standing.slips} slips in {standing.tries} tries")
  }

  parts.join(", ")
}

fn fingering(pair: Pair) -> Text {
  (from, to) = (pair.start().finger(), pair.end().finger())
  match pair.movement() {
    :same_key | :same_finger => "{from.label()}, twice running"
    :row_jump => "{from.label()} to {to.digit}, over a row"
    :same_hand => "{from.label()} to {to.digit}"
    :other_hand => "{from.label()} to {to.label()}"
  }
}
