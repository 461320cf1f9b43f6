import ./profile { Profile }
import ./review
import ./typing { attempt_at, pair }

test "a finger's slips add up, though no one pair has many" {
  var all =
    ["ho", "to", "al", "el"].map(letters => Record { pair: pair(letters), tries: [true, false] })
  all.push(Record { pair: pair("th"), tries: [false; 12] })
  expect findings(of(all)) == ["Moves to the right ring finger went wrong 4 times in 8."]
  all.push(Record { pair: pair("in"), tries: [true, true, true] })
  all.push(Record { pair: pair("as"), tries: [true, true] })
  expect findings(of(all)).all(sentence => not sentence.contains("right ring"))
}

test "nothing is said without enough to go on" {
  expect findings(of([])).is_empty()
  expect findings(of([
    Record { pair: pair("th"), gaps: [100; 9] },
    Record { pair: pair("ex"), gaps: [300; 5] },
  ])).is_empty()
}

const park = "park help open paper shop spend keep picture"

const p_doubled_once: List<Text> = [
  "Keys of the right little finger went wrong 9 times in 9.",
  "Keys on the top row went wrong 9 times in 24.",
]

fn after(line: Str, copies: [Text]) -> Profile {
  var typist = Profile {}
  for keys in copies { typist.learn(review.of(attempt_at(line, keys))) }
  typist
}

fn by_finger_and_row(typist: Profile) -> List<Pattern> {
  of(typist.records).filter(it => it.group is not :movement(_))
}

fn named_after(copies: [Text]) -> List<Text> { findings(by_finger_and_row(after(park, copies))) }

test "a doubled letter counts against its own finger and row, even if it's erased" {
  keys = park.replace("p", each("pp", "pp<"))
  expect after(park, [keys]).scores[0].accuracy == 79
  expect named_after([keys]) == p_doubled_once
}

test "a word's first letter counts as any other does" {
  keys: Text = "oark help open oaper shop spend keep oicture"
  expect named_after([keys]).is_empty()
  expect named_after([keys, keys]) == [
    "Keys of the right little finger went wrong 6 times in 18.",
    "Keys on the top row went wrong 6 times in 48.",
  ]
}

test "a swap counts against the letter that came too early" {
  expect named_after(List.filled(4, park.replace("help", "hlep"))) == [
    "Keys of the right ring finger went wrong 4 times in 12.",
    "Keys on the home row went wrong 4 times in 40.",
  ]
}

test "a skipped space and an extra key count against no finger or row" {
  copies = List<Text>.filled(4, "parkhelp open paper shop spend kezep picture")
  expect after(park, copies).scores.all(it => it.mistakes == [:skipped, :extra])
  expect named_after(copies).is_empty()
}

test "a key's slips are forgotten after a hundred more tries" {
  var copies: List<Text> = [park.replace("p", "pp")]
  copies.grow_by(10, park)
  expect named_after(copies).has("Keys of the right little finger went wrong 9 times in 99.")
  copies.push(park)
  expect named_after(copies).is_empty()
}
