import ./again { after_missing }
import ./own_text
import ./records { Pace, Record }
import ./samples { among_steady, record, short_text }
import ./typing

fn standing(letters: Str, pace: Pace) -> Standing {
  Standing {
    pair: typing.pair(letters),
    gap: 150,
    lag: 50,
    pace,
    slips: 0,
    tries: 5,
    worst_lag: 50,
  }
}

fn focus_of(line: Line) -> List<Text> { line.focus.map(it => it.letters()).sorted() }

fn words_with(line: Line, letters: Str) -> Int {
  line.text.words().list().count(word => word.contains(letters))
}

test "a line is different words from the lesson, and fits on the page" {
  taught = Lesson.all[each(0..8)]
  line = compose(stock.of(taught), [], none, each(0..10))
  words = line.text.split(' ').list()
  expect 44 <= line.text.size <= 54
  expect words.all(word => taught.words().has(word) and words.count(it => it == word) == 1)
}

test "each weak pair has a word, and most words have a weak pair" {
  standings = [
    standing("br", :slow), standing("ce", :slow), standing("um", :slow),
    standing("th", :steady),
  ]
  line = compose(stock.of(lesson.last), standings, none, each(0..30))
  expect focus_of(line) == ["br", "ce", "um"]
  counts = ["br", "ce", "um"].map(letters => words_with(line, letters))
  expect counts.all(count => count >= 1) and counts.sum() * 4 >= line.text.words().list().size * 3
}

test "words with two weak pairs are favored" {
  // Only "brief" and a few others have both, among some sixty words that have one.
  standings = [standing("br", :slow), standing("ri", :slow)]
  lines = List.filled_by(30, seed => compose(stock.of(lesson.last), standings, none, seed))
  expect lines.sum(line => words_with(line, "bri")) >= 60
}

test "suspects fill the room that weak pairs leave" {
  standings = [standing("ed", :slow), standing("sh", :suspect), standing("li", :steady)]
  expect focus_of(compose(stock.of(:home), standings, none, 1)) == ["ed", "sh"]
}

test "a weak or pinned pair is left out if its keys haven't been introduced" {
  line = compose(
    stock.of(:home),
    [standing("br", :slow), standing("ce", :suspect)],
    typing.pair("qu"),
    1,
  )
  expect line.focus.is_empty()
  expect line.text.bytes.all(key => "asdfghjklei ".bytes.has(key))
}

test "a pinned pair is the whole focus, even if only one word has it" {
  line = compose(stock.of(lesson.last), [standing("br", :slow)], typing.pair("gz"), 1)
  expect focus_of(line) == ["gz"] and words_with(line, "zigzag") >= 5
}

test "every fourth word leaves the focus, to explore" {
  line = compose(stock.of(lesson.last), [], typing.pair("br"), each(0..5))
  for at, word in line.text.words().list() { expect word.contains("br") == (at % 4 != 3) }
}

test "a suspect is checked even when there are weak pairs to spare" {
  weak = ["br", "ce", "um", "ol"].map(letters => standing(letters, :slow))
  line = compose(stock.of(lesson.last), weak + [standing("ly", :suspect)], none, each(0..10))
  expect line.focus.size == 3 and words_with(line, "ly") >= 1
}

test "a new key is explored, even while old pairs are being drilled" {
  old_pairs = Set.of(Lesson.home.words().flat_map(word => pairs.all_in(word)))
  var standings: List<Standing> = [standing("ed", :slow)]
  for pair in old_pairs { standings.push(standing(pair.letters(), :steady)) }
  line = compose(stock.of(:rt), standings, none, each(0..10))
  expect words_with(line, "r") + words_with(line, "t") >= 1
}

fn lines_for(
  text: Str,
  known: [Record],
  taught: Lesson = lesson.last,
  pinned: Pair? = none,
  due_back: Again = Again(),
) -> List<Line> {
  mine = own_text.read(text) catch _ { panic("the text was refused") }
  (supply, usage) = (stock.of(taught, text: mine), costs.usage_in(mine))
  standings = records.standings(among_steady(known))
  List.filled_by(
    50,
    seed => compose(supply, standings, pinned, seed, usage: usage, due_back: due_back),
  )
}

fn times_in_focus(lines: [Line], letters: Str) -> Int {
  lines.count(line => line.focus.has(typing.pair(letters)))
}

test "with a text, the six costliest pairs that can be practiced are drawn, and a costlier more often" {
  // No line can have "qz", which comes only in a word that he wrote once.
  text =
    "the ".repeat(40) + "in ".repeat(20) + "or up we by ".repeat(9) + "so so so qzqzqzqzqzqzqzqz"
  common = ["th", "in", "or", "up", "we", "by"].map(letters => record(letters, 150))
  lines = lines_for(text, common + [record("so", 220), record("qz", 900)])
  expect times_in_focus(lines, "so") == 0 and times_in_focus(lines, "qz") == 0
  rarer = ["or", "up", "we", "by"].map(letters => times_in_focus(lines, letters))
  expect rarer.all(times => 0 < times < times_in_focus(lines, "in"))
  expect times_in_focus(lines, "in") < times_in_focus(lines, "th")
}

test "a suspect keeps its place, but a pair that his words lack isn't worked on" {
  weak = ["th", "he", "er", "ot", "oz"].map(letters => record(letters, 150))
  suspects = [("ly", 400), ("zz", 200)].map(((letters, gap)) => {
    Record { pair: typing.pair(letters), gaps: [gap] }
  })

  lines = lines_for(short_text, weak + suspects)
  expect lines.all(line => line.focus.size == 3 and line.focus[2].letters() == "zz")
  expect times_in_focus(lines, "oz") == 0 and times_in_focus(lines, "ly") == 0
  expect lines_for(short_text, [record("oz", 250)]).all(line => line.focus.is_empty())
}

fn words_of(line: Line) -> List<Text> { line.text.words().list().map(word => "{word}") }

fn tried(text: Str) -> List<Record> {
  Set.of(pairs.all_in(text)).keys().map(pair => Record { pair, tries: [false] })
}

test "a pair takes his words first, then built-in ones, and only then repeats" {
  for line in lines_for(short_text, [], pinned: typing.pair("er")) {
    words = words_of(line)
    expect words[..2].sorted() == ["kubernetes", "other"] and words[2].contains("er")
    expect Set.of(words).size == words.size
  }

  for line in lines_for("zigzags ".repeat(100), [], pinned: typing.pair("gz")) {
    expect words_of(line)[..2] == ["zigzags", "zigzag"] and words_with(line, "zigzag") >= 4
  }
}

test "with enough words of his, a line has no others" {
  text = "deploy cluster rollback ingress the shard replica token schema cache ".repeat(10)
  for line in lines_for(text, []) { expect words_of(line).all(word => text.contains("{word} ")) }
}

test "the untried pairs of his text come first, even if only a built-in word can bring one" {
  known = "kafka flakes sledge glad shed ".repeat(20)
  for line in lines_for(known + "fiddle", tried(known)) { expect words_of(line)[0] == "fiddle" }
  for line in lines_for(known + "gzk", tried(known)) { expect words_of(line)[3] == "zigzag" }
}

test "once his pairs are all tried, his words still come, and the fourth looks for other pairs" {
  text = "kafka flakes sledge glad shed ".repeat(20)
  for line in lines_for(text, tried(text)) {
    words = words_of(line)
    expect (words[..3] + words[4..6]).all(word => text.contains(word))
    expect pairs.all_in(words[3]).any(pair => not text.contains(pair.letters()))
  }

  // When there's nothing left to look for, that word is his too.
  for line in lines_for(text, tried(text + lesson.last.words().join(" "))) {
    expect words_of(line)[..5].all(word => text.contains(word))
  }
}

test "a line of his longest words still explores" {
  text = "aaaaaaaaaaaaaaab aaaaaaaaaaaaaaac aaaaaaaaaaaaaaad ".repeat(34)
  for line in lines_for(text, tried(text), pinned: typing.pair("aa")) {
    expect words_of(line).size == 4 and not words_of(line)[3].contains("aa")
  }
}

test "whatever the text, a line has only usable or built-in words with the lesson's keys" (
  taught: Lesson,
  seed: u32,
) {
  set_time_limit(120s)
  var rng = random.new(seed)
  keys = "asdfghjkleirtnocumwpybvqxz"
  made_up = List.filled_by(60, _ => {
    reach = rng.between(2, 26)
    List.filled_by(rng.between(2, 16), _ => keys[rng.below(reach)]).utf8_lossy()
  })

  written = List.filled_by(100, _ => made_up[rng.below(60)])
  mine = own_text.read(written.join(" "))
  slow = Set.of(pairs.all_in(written[0])).keys().map(it => record(it.letters(), 200))
  standings = records.standings(among_steady(slow))
  line = compose(stock.of(taught, text: mine), standings, none, seed, usage: costs.usage_in(mine))
  key_counts = [11, 13, 15, 17, 19, 21, 23, 26]
  expect line.text.bytes.all(key => key == ' ' or keys.bytes[..key_counts[Int(taught)]].has(key))
  for word in words_of(line) {
    expect written.count(it => it == word) >= 2 or taught.words().has(word)
  }
}

test "with no text, lines are as they were before there were texts" {
  standings = [standing("br", :slow), standing("ce", :slow), standing("ly", :suspect)]
  supply = stock.of(lesson.last)
  expect compose(supply, standings, none, 1).text
    == "practice bridge really coast balance brick slowly"
  expect compose(supply, [], none, 1).text == "rain lion mother glasses quickly climate below"
}

test "missed words begin a line, come once in it, and make it no longer than it could be" (
  seed: u32,
) {
  standings = [standing("br", :slow), standing("ce", :slow), standing("um", :slow)]
  supply = stock.of(lesson.last)
  longest = supply.words.filter(word => word.size == 9)
  choices: List<List<Text>> = [["desk"], ["shelf", "sake"], longest[..2]]
  for due in choices {
    line = compose(supply, standings, none, seed, due_back: after_missing(due))
    expect line.again == due and words_of(line)[..due.size] == due
    expect due.all(word => words_of(line).count(it => it == word) == 1)
    expect 44 <= line.text.size <= 53
    expect line.focus.size >= 2 and line.focus.all(pair => line.text.contains(pair.letters()))
  }
}

test "a drill goes on after the missed words, and the fourth word still explores" {
  due: List<Text> = if each(true, false) { ["desk"] } else { ["desk", "shelf"] }

  // Only "zigzag" has this pair, so a word that explores won't have it by chance.
  line =
    compose(stock.of(lesson.last), [], typing.pair("gz"), each(0..5), due_back: after_missing(due))
  expect line.again == due and focus_of(line) == ["gz"]
  for at, word in words_of(line) {
    expect word.contains("gz") == (at >= due.size and at % 4 != 3)
  }
}

test "after two of the longest missed words, a line only names the pairs that it has room for" {
  due: List<Text> = ["aaaaaaaaaaaaaaaa", "bbbbbbbbbbbbbbbb"]
  others: List<Text> = [
    "cccccccccccccccc", "dddddddddddddddd", "eeeeeeeeeeeeeeee", "ffffffffffffffff",
  ]
  weak = ["cc", "dd", "ee"].map(letters => record(letters, 150))
  for line in lines_for(
    "{(due + others).join(" ")} ".repeat(20),
    weak,
    due_back: after_missing(due),
  ) {
    expect words_of(line)[..2] == due and line.text.size == 67
    expect focus_of(line) == [words_of(line)[2].first_bytes(2)]
  }
}

test "a missed word is left out while the lesson lacks its keys" {
  line = compose(stock.of(:home), [], none, 1, due_back: after_missing(["zoo", "desk"]))
  expect line.again == ["desk"] and line.text.starts_with("desk ") and not line.text.contains("zoo")
}
