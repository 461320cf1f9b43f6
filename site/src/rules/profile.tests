import ./typing { attempt_at }

fn after(lines: [Str]) -> Profile {
  var typist = Profile {}
  for keys in lines { typist.learn(review.of(attempt_at("she slid", keys))) }
  typist
}

fn slow_pairs(typist: Profile) -> List<Text> {
  typist.standings().filter(it => it.is_slow()).map(it => "{it.pair.letters()} {it.lag}")
}

test "a pair that's slow three times is marked, and practice clears it" {
  slow = "she sl+id"
  expect slow_pairs(after([slow, slow])).is_empty()
  expect slow_pairs(after([slow, slow, slow])) == ["li 100"]
  practiced = after([slow, slow, slow, "she slid", "she slid", "she slid"])
  expect slow_pairs(practiced).is_empty()
  expect practiced.standings().filter(it => it.has_caught_up()).map(it => it.worst_lag) == [100]
}

type Break = no_break | pause | time_away

test "no pattern of pauses and time away marks a pair, even if it's repeated" (breaks: [Break; 8]) {
  var keys = ""
  for at, key in "she slid".bytes {
    keys.add(match breaks[at] {
      :no_break => ""
      :pause => "_"
      :time_away => "^"
    })

    keys.push(key)
  }

  typist = after([keys, keys, keys, keys])
  expect typist.lines_typed == 4 and typist.standings().all(it => it.lag == 0 and not it.is_weak())
}

test "three accurate lines introduce the next keys" {
  (clean, sloppy) = ("she slid", "she sild")
  expect after([clean, sloppy, clean]).lesson == :home
  advanced = after([clean, sloppy, clean, clean])
  expect advanced.lesson == :rt and advanced.accurate_lines == 0
}

test "a long practice ends at the last lesson, and keeps only the recent scores" {
  typist = after(["she slid"; 70])
  expect typist.lesson == lesson.last and typist.lines_typed == 70 and typist.scores.size == 60
}

test "nonsense changes nothing" { expect after(["xxxxxxxx"]) == Profile {} }

// What comes before a key. To retype it is to press it and erase it first.
type Lead = straight | pause | time_away | retype
data Move { lead: Lead, gap: Gap }
type Moves = List<Move> where 1 <= it.size <= 30

test "each pair keeps the last nine times that were really between its keys" (moves: Moves) {
  line = "she sheds his shed"
  var typist = Profile {}, model = Map<Text, List<Gap>>(), now = 0
  for round in 0..5 {
    var attempt = attempt_at(line, "")
    for at, key in line.bytes {
      move = moves[(round * line.size + at) % moves.size]
      match move.lead {
        :pause => now += 1500
        :time_away => attempt.interrupt()
        :retype if at > 0 => {
          attempt.press(key, now + 7)
          attempt.erase_to(at, now + 8)
          now += 8
        }
        else => {}
      }

      now += move.gap
      attempt.press(key, now)
      if at > 0 and line[at - 1] != ' ' and key != ' ' {
        edit times = model.get_or_insert("{Char(line[at - 1])}{Char(key)}", [])
        if move.lead == :straight { times.push(move.gap) }
        if times.size == 10 { _ = times.remove(0) }
      }
    }

    typist.learn(review.of(attempt))
    expect typist.records.map(it => (it.pair.letters(), it.gaps))
      == model.map((letters, times) => (letters, times))
  }
}
