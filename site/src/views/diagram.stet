// The keyboard, with the slow movements drawn across it.
import ../rules/arrows { Arrow, key_pitch }
import ../rules/costs { Usage }
import ../rules/keyboard { Place, Row }
import ../rules/lesson { Lesson }
import ../rules/pairs { Pair }
import ../rules/records { Standing }

const keys_in_a_row = 10
const key_size = key_pitch - 6.0

pub view Diagram(taught: Lesson, standings: [Standing], usage: Usage?, highlighted: Pair?) {
  live drawn = arrows.of(standings, usage: usage)
  live has_highlight = @drawn.any(arrow => arrow.pair == highlighted)

  <figure>
    <svg viewBox="-32 -50 690 216" role="img" aria-label={description(@drawn)}>
      for row in Row.all {
        for column in 0..keys_in_a_row {
          <Key place={Place { row, column }} is_introduced={taught.has(row.keys[column])}/>
        }
      }
      for arrow in @drawn {
        <g
          class="arrow"
          class.caught-up={not arrow.is_slow}
          class.faded={@has_highlight and arrow.pair != highlighted}
          data-pair="{arrow.pair.letters()}"
        >
          <path class="edge" d={arrow.shaft} stroke-width={arrow.width + 4.0}/>
          <path class="edge" d={arrow.head} stroke-width="3"/>
          <path class="widest" d={arrow.shaft} stroke-width={arrow.widest}/>
          <path class="shaft" d={arrow.shaft} stroke-width={arrow.width}/>
          <path class="head" d={arrow.head}/>
        </g>
      }
      <Letters taught={taught}/>
    </svg>
    <figcaption>
      <span><i class="now"></i>"slow, and thicker if slower"</span>
      <span><i class="before"></i>"at its slowest"</span>
      <span><i class="mended"></i>"caught up"</span>
    </figcaption>
  </figure>
}

view Key(place: Place, is_introduced: Bool) {
  live middle = arrows.center(place)
  live key = place.row.keys[place.column]

  <g
    class="key {place.finger().name}"
    class.introduced={is_introduced}
    transform="translate({@middle.x} {@middle.y})"
  >
    <rect x={-key_size / 2.0} y={-key_size / 2.0} width={key_size} height={key_size} rx="9"/>
    if @key is 'f' | 'j' { <path class="bump" d="M-6,19 h12"/> }
  </g>
}

// These are drawn last, so that an arrow doesn't hide the letters that it crosses.
view Letters(taught: Lesson) {
  for row in Row.all {
    for column in 0..keys_in_a_row {
      (key, middle) = (row.keys[column], arrows.center(Place { row, column }))
      <text x={middle.x} y={middle.y} class.introduced={taught.has(key)}>"{Char(key)}"</text>
    }
  }
}

fn description(drawn: [Arrow]) -> Text {
  slow = drawn.filter(arrow => arrow.is_slow).map(arrow => arrow.pair.letters())
  if slow.is_empty() { return "A keyboard with no slow pairs" }
  "A keyboard with arrows for the slow pairs {slow.join(", ")}"
}
