import ./records { Record }
import ./review
import ./typing { Slip, attempt_at, pair, with_slip }

test "a finger's slips add up, though no one key has many" {
  var typist = Profile {}
  for letter in "ol".bytes { typist.key_tries[letter] = [true, false, true, false] }
  typist.key_tries['h'] = [false; 12]
  typist.key_tries['t'] = [false; 4]
  expect findings(of(typist)) == ["Keys of the right ring finger went wrong 4 times in 8."]

  // The other keys now go wrong just half as often.
  typist.key_tries['n'] = [true, true, true, false]
  typist.key_tries['s'] = [true, true, true, false]
  expect findings(of(typist)).all(sentence => not sentence.contains("right ring"))
}

test "a kind of move's slips are those of its pairs, which name no finger or row" {
  var all =
    ["so", "to", "al", "el"].map(letters => Record { pair: pair(letters), tries: [true, false] })
  all.push(Record { pair: pair("as"), tries: [false; 12] })
  expect findings(of(Profile { records: all }))
    == ["Moves from one hand to the other went wrong 4 times in 8."]
  all.push(Record { pair: pair("in"), tries: [true, true, true] })
  all.push(Record { pair: pair("ed"), tries: [true, true] })
  expect findings(of(Profile { records: all })).is_empty()
}

test "nothing is said without enough to go on" {
  expect findings(of(Profile {})).is_empty()
  expect findings(of(Profile {
    records: [
      Record { pair: pair("th"), gaps: [100; 9] },
      Record { pair: pair("ex"), gaps: [300; 5] },
    ],
  })).is_empty()
}

const park = "park help open paper shop spend keep picture"

const p_doubled_once: List<Text> = [
  "Keys of the right little finger went wrong 9 times in 9.",
  "Keys on the top row went wrong 9 times in 24.",
]

fn after(line: Str, copies: [Text]) -> Profile {
  var typist = Profile {}
  for keys in copies { typist.learn(review.of(attempt_at(line, keys))) }
  typist
}

fn by_finger_and_row(typist: Profile) -> List<Pattern> {
  of(typist).filter(it => it.group is not :movement(_))
}

fn named_after(copies: [Text]) -> List<Text> { findings(by_finger_and_row(after(park, copies))) }

test "a doubled letter counts against its own finger and row, even if it's erased" {
  keys = park.replace("p", each("pp", "pp<"))
  expect after(park, [keys]).scores[0].accuracy == 79
  expect named_after([keys]) == p_doubled_once
}

test "a word's first letter counts as any other does" {
  keys: Text = "oark help open oaper shop spend keep oicture"
  expect named_after([keys]).is_empty()
  expect named_after([keys, keys]) == [
    "Keys of the right little finger went wrong 6 times in 18.",
    "Keys on the top row went wrong 6 times in 48.",
  ]
}

test "a swap counts against the letter that came too early" {
  expect named_after(List.filled(4, park.replace("help", "hlep"))) == [
    "Keys of the right ring finger went wrong 4 times in 12.",
    "Keys on the home row went wrong 4 times in 40.",
  ]
}

test "a skipped space and an extra key count against no finger or row" {
  copies = List<Text>.filled(4, "parkhelp open paper shop spend kezep picture")
  expect after(park, copies).scores.all(it => it.mistakes == [:skipped, :extra])
  expect named_after(copies).is_empty()
}

test "a key's slips are forgotten after a hundred more tries" {
  var copies: List<Text> = [park.replace("p", "pp")]
  copies.grow_by(10, park)
  expect named_after(copies).has("Keys of the right little finger went wrong 9 times in 99.")
  copies.push(park)
  expect named_after(copies).is_empty()
}

// The keys of each finger and then of each row, in the order of the patterns.
const keys_of_groups: List<Text> = [
  "qaz", "wsx", "edc", "rfvtgb", "yhnujm", "ik", "ol", "p", "qwertyuiop", "asdfghjkl", "zxcvbnm",
]

// One line with one slip. If that's erased, he only sees it at the end, and backs up to it.
data Go { slip: Slip, at: Int, is_erased: Bool }

fn Go.keys(self, line: Str) -> Text {
  keys = with_slip(line.bytes, @slip, @at).utf8_lossy()
  if not @is_erased { return keys }
  keys + "<".repeat(keys.size - @at) + line.bytes[@at..].utf8_lossy()
}

// Each group's slips and tries, worked out from what the typist did, with no alignment.
fn expected_counts(line: Str, goes: [Go]) -> List<(Int, Int)> {
  var tries = List<(u8, Bool)>()
  for go in goes {
    culprit = match go.slip {
      :skip | :double | :wrong => go.at
      :swap if line[go.at] != line[go.at + 1] => go.at + 1
      :swap | :extra => -1
    }

    for at, key in line.bytes { tries.push((key, at == culprit)) }
  }

  keys_of_groups.map(keys => {
    var recent = List<(u8, Bool)>()
    for key in keys.bytes {
      of_key = tries.filter(it => it.0 == key)
      recent.extend(of_key[max(of_key.size - 100, 0)..])
    }

    (recent.count(it => it.1), Int(recent.size))
  })
}

fn counts(line: Str, goes: [Go]) -> List<(Int, Int)> {
  by_finger_and_row(after(line, goes.map(go => go.keys(line)))).map(it => (it.slips, it.tries))
}

test "each kind of slip counts against just its own key, wherever it comes" {
  set_time_limit(120s)
  line = each("keep all papers", "even a dizzy ox")
  slip = Slip.all[each(0..5)]
  for at in 0..line.size - if slip == :swap { 1 } else { 0 } {
    // Until a line has ended, a slip in its last two letters can pass for another kind.
    for is_erased in [false, at < line.size - 2] {
      goes = [Go { slip, at, is_erased }]
      expect counts(line, goes) == expected_counts(line, goes)
    }
  }
}

type Position = Int where 0 <= it < 18
type Habits = List<(Slip, Position, Bool)> where 1 <= it.size <= 12

test "over many lines, a finger or row has the slips of its keys' last hundred tries" (
  habits: Habits,
) {
  set_time_limit(120s)
  line = "even eleven were here"
  goes = List.filled_by(14, n => {
    (slip, at, is_erased) = habits[n % habits.size]
    Go { slip, at, is_erased }
  })

  expect counts(line, goes) == expected_counts(line, goes)
}
