import ./attempt { Attempt }
import ./keyboard { Hand }
import ./pairs { Pair }

// Types a key every 100 ms. In `keys`, < is Backspace, + waits 100 ms more, _ waits 5 seconds, and
// ^ leaves the page for 300 ms.
pub fn attempt_at(line: Str, keys: Str) -> Attempt {
  var attempt = Attempt(line), now: Size = 0
  for key in keys.bytes {
    now += match key {
      '_' => 5000
      '^' => 300
      else => 100
    }

    match key {
      '+' | '_' => continue
      '^' => attempt.interrupt()
      '<' => attempt.erase_to(attempt.strokes.size - 1, now)
      else => attempt.press(key, now)
    }
  }

  attempt
}

pub fn pair(letters: Str) -> Pair { Pair { from: letters[0], to: letters[1] } }

pub type Slip = skip | double | swap | wrong | extra

pub fn with_slip(take keys: List<u8>, slip: Slip, at: Int) -> List<u8> {
  match slip {
    :skip => _ = keys.remove(at)
    :double => keys.insert(at, keys[at])
    :swap => keys.swap(at, at + 1)
    :wrong => keys[at] = '1'
    :extra => keys.insert(at, '1')
  }

  keys
}

// What comes out if these hands are resting one key to the right.
pub fn one_key_over(keys: [u8], hands: [Hand]) -> List<u8> {
  keys.map(key => {
    place = keyboard.place_of(key) else return key
    if hands.has(place.finger().hand) { place.row.keys[place.column + 1] } else { key }
  })
}
