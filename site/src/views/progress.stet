// Speed and mistakes over the recent lines.
import ../rules/alignment { Kind }
import ../rules/profile { Profile, Score }
import ./wording { mistake_name }

const chart_width = 600
const chart_height = 160

pub view Totals(typist: Profile) {
  <dl class="totals">
    <div data-tip="The average of your last ten lines">
      <dt>"words a minute"</dt>
      <dd>
        if typist.recent_speed() is some(speed) { "{speed}" } else { "–" }
      </dd>
    </div>
    <div data-tip="The average of your last ten lines">
      <dt>"right"</dt>
      <dd>
        if typist.recent_accuracy() is some(percent) { "{percent}%" } else { "–" }
      </dd>
    </div>
    <div><dt>"lines typed"</dt><dd>"{typist.lines_typed}"</dd></div>
  </dl>
}

pub view Progress(scores: [Score]) {
  live speeds = scores.filter_map(score => score.words_a_minute)

  if @speeds.size < 2 {
    <p class="muted">"Type two lines, and your speed and your mistakes will be charted here."</p>
  } else {
    <div class="progress">
      <div>
        <h3>"Words a minute, over the last {scores.size} lines"</h3><SpeedChart speeds={@speeds}/>
      </div>
      <div>
        <h3>"Mistakes in those lines"</h3>
        <MistakeChart mistakes={scores.flat_map(score => score.mistakes)}/>
      </div>
    </div>
  }
}

view SpeedChart(speeds: [Int]) {
  // The axis runs between the multiples of ten on each side of the speeds.
  live low = (speeds.min() else 0) / 10 * 10
  live high = (speeds.max() else 0) / 10 * 10 + 10
  live points = List.filled_by(
    speeds.size,
    at => (at * chart_width / (speeds.size - 1), height_of(speeds[at], @low, @high)),
  )

  <svg
    viewBox="-36 -10 {chart_width + 46} {chart_height + 20}"
    role="img"
    aria-label="From {speeds[0]} to {speeds[speeds.size - 1]} words a minute"
  >
    for speed in [@low, (@low + @high) / 2, @high] {
      y = height_of(speed, @low, @high)
      <line x1="0" x2={chart_width} y1={y} y2={y}/>
      <text x="-10" y={y}>"{speed}"</text>
    }
    <polyline points={@points.map(((x, y)) => "{x},{y}").join(" ")}/>
    for at, (x, y) in @points key at {
      <circle cx={x} cy={y} r="3" data-tip="{speeds[at]} wpm"/>
    }
  </svg>
  <details class="in-words">
    <summary>"Each line's speed"</summary>
    <ol>
      for at, speed in speeds key at { <li>"{speed} wpm"</li> }
    </ol>
  </details>
}

fn height_of(speed: Int, low: Int, high: Int) -> Int {
  (high - speed) * chart_height / (high - low)
}

view MistakeChart(mistakes: [Kind]) {
  for kind in Kind.all {
    if kind == :correct { continue }
    count = mistakes.count(it => it == kind)
    <div class="bar">
      <span>{mistake_name(kind)}</span>
      <span class="track"><i style.width="{100 * count / max(mistakes.size, 1)}%"></i></span>
      <b>" {count}"</b>
    </div>
  }
}
