import random
import ./own_text
import ./records { Record }
import ./samples { among_steady, record, short_text }
import ./typing

fn usage_of(text: Str) -> Usage {
  usage_in(own_text.read(text) catch _ { panic("the text was refused") }) else panic("no words")
}

fn rows(text: Str, others: [Record]) -> List<Text> {
  usage = usage_of(text)
  listed(records.standings(among_steady(others)), usage)
    .map(it => "{it.pair.letters()} {usage.seconds(usage.cost(it))}")
}

test "every use inside a word counts, even in a word that came once" {
  usage = usage_of("so ".repeat(97) + "banana banana aaa")
  expect ["so", "an", "aa", "os", "ab"].map(it => usage.uses_of(typing.pair(it)))
    == [97, 4, 2, 0, 0]
  expect usage_in(OwnText {}) is none
}

test "a pair that's neither slow nor error-prone loses nothing" {
  suspect = Record { pair: typing.pair("he"), gaps: [300, 300] }
  standings = records.standings(among_steady([record("th", 124, slips: 1), suspect]))
  expect usage_of(short_text).total_cost(standings) == 0

  // Nor does a pair's time count just because it has slips, whether it's over the usual or under.
  expect rows(short_text, [record("th", each(60, 124), slips: 2, tries: 10)]) == ["th 80.0"]
}

test "costs that look the same are told apart, and true ties keep their order" {
  // In seconds, 2 slips in 7 tries cost 1.4286 here, and 143 ms costs 1.43.
  text = "so ".repeat(98) + "ab cd"
  expect rows(text, [record("ab", 100, slips: 2, tries: 7), record("cd", 242)])
    == ["ab 1.4", "cd 1.4"]

  // These both cost 5 s, and with no text the one with more slips is first.
  thirds = [record("ab", 100, slips: 2, tries: 6), record("cd", 100, slips: 4, tries: 8)]
  expect rows("so ".repeat(95) + "ab ab ab cd cd", thirds) == ["cd 5.0", "ab 5.0"]
}

test "a cost is rounded to the nearest tenth" {
  text = "so ".repeat(99) + "ab"
  expect [124, 125].flat_map(delay => rows(text, [record("ab", 100 + delay)]))
    == ["ab 1.2", "ab 1.3"]
  expect rows("aaaaaaaaaaaaaaaa ".repeat(100), [record("aa", 1500, slips: 3)]) == ["aa 28,500.0"]
}

test "the list and the total match a plain sum in floating point" (seed: u32) {
  var rng = random.new(seed)
  words = List.filled_by(100, _ => {
    List.filled_by(rng.between(2, 7), _ => u8('m' + rng.below(3))).utf8_lossy()
  })

  drawn = ["mm", "mn", "mo", "nm", "nn", "no", "om", "zz"].map(letters => {
    tries = rng.between(1, 12)
    record(letters, rng.between(100, 200), slips: rng.below(tries + 1), tries: tries)
  })

  var model = Map<Pair, F64>()
  for it in drawn {
    slow_ms = if it.gaps[0] >= 125 { F64(it.gaps[0] - 100) } else { 0.0 }
    slips_ms = if it.slips() >= 2 { 500.0 * F64(it.slips()) / F64(it.tries.size) } else { 0.0 }
    for word in words {
      for at in 1..word.size {
        if word[at - 1] == it.pair.from and word[at] == it.pair.to {
          model.get_or_insert(it.pair, 0.0) += (slow_ms + slips_ms) / 100.0
        }
      }
    }
  }

  (usage, standings) = (usage_of(words.join(" ")), records.standings(among_steady(drawn)))
  var dearest = model.values()
  dearest.sort_with((one, other) => one > other)
  for at, it in listed(standings, usage) {
    expect ((model.get(it.pair) else 0.0) - (dearest.get(at) else 0.0)).abs() < 1e-9
  }

  total = usage.seconds(usage.total_cost(standings)).replace(",", "").to_float() else 0.0
  expect (total - dearest.sum()).abs() < 0.050001
}
