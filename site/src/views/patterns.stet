// The patterns by finger, row and kind of movement.
import ../rules/patterns { Pattern }
import ../rules/profile { Profile }
import ./wording { signed_percent }

pub view Patterns(typist: Profile) {
  live found = patterns.of(typist)
  live findings = patterns.findings(@found)

  <div class="charts">
    <div>
      <h3>"By the finger that lands"</h3>
      <ul class="hands">
        for pattern in @found {
          :finger(finger) = pattern.group else continue
          <li class="{finger.name}" class.slow={pattern.is_slow()}>
            <b>{signed_percent(pattern.lag)}</b>
            <small><span class="sr-only">"{finger.hand.name} "</span>{finger.digit}</small>
          </li>
        }
      </ul>
      <p class="palms" aria-hidden="true"><span>"left hand"</span><span>"right hand"</span></p>
    </div>
    <div class="by-row">
      <h3>"By the row it lands on"</h3>
      for pattern in @found {
        if pattern.group is :row(row) { <Bar label="{row.name} row" pattern={pattern}/> }
      }
    </div>
    <div class="by-movement">
      <h3>"By the kind of move"</h3>
      for pattern in @found {
        if pattern.group is :movement(movement) { <Bar label={movement.label} pattern={pattern}/> }
      }
    </div>
  </div>
  <p class="caption">
    "Each figure compares the time of those moves with the usual time between two letters."
  </p>
  <ul class="findings">
    for sentence in @findings { <li>{sentence}</li> }
    if @findings.is_empty() { <li>"No finger, row or kind of move stands out so far."</li> }
  </ul>
}

// A bar grows to the right of the usual time if it's slower, and to the left if it's quicker.
view Bar(label: Str, pattern: Pattern) {
  live reach = (pattern.lag else 0).clamp(-30, 70)

  <div class="bar" class.slow={pattern.is_slow()}>
    <span>{label}</span>
    <span class="track">
      <i style.left="{30 + min(@reach, 0)}%" style.width="{@reach.abs()}%"></i>
    </span>
    <b>" {signed_percent(pattern.lag)}"</b>
  </div>
}
