import ./typing { pair }

test "a finger's slips add up, though no one pair has many" {
  var all =
    ["ho", "to", "al", "el"].map(letters => Record { pair: pair(letters), tries: [true, false] })
  all.push(Record { pair: pair("th"), tries: [false; 12] })
  expect findings(of(all)) == ["Moves to the right ring finger went wrong 4 times in 8."]
  all.push(Record { pair: pair("in"), tries: [true, true, true] })
  all.push(Record { pair: pair("as"), tries: [true, true] })
  expect findings(of(all)).all(sentence => not sentence.contains("right ring"))
}

test "nothing is said without enough to go on" {
  expect findings(of([])).is_empty()
  expect findings(of([
    Record { pair: pair("th"), gaps: [100; 9] },
    Record { pair: pair("ex"), gaps: [300; 5] },
  ])).is_empty()
}
