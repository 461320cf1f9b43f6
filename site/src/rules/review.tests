import ./typing { Slip, attempt_at, with_slip }

fn reviewed(keys: Str) -> Review { of(attempt_at("the field", keys)) }

// Each pair with its time, and a ! if it tripped the typist.
fn tries(keys: Str) -> Text {
  reviewed(keys)
    .tries()
    .map(it => {
      "{it.pair.letters()}{it.gap.map(gap => "{gap}") else ""}{if it.has_tripped { "!" } else { "" }}"
    })
    .join(" ")
}

test "each pair gets its own time" {
  expect tries("th+e fie++ld") == "th100 he200 fi100 ie100 el300 ld100"
}

test "after a skip, the times still go to the right pairs" {
  expect tries("te fie++ld") == "th! he fi100 ie100 el300 ld100"
}

test "a mistake is blamed on one pair, and the movements through it aren't timed" {
  expect tries("the feild") == "th100 he100 fi ie! el ld100"
  expect tries("the fiwld") == "th100 he100 fi100 ie! el ld100"
  expect tries("the fiield") == "th100 he100 fi100 ie! el100 ld100"
  expect tries("the fiw<eld") == "th100 he100 fi100 ie! el100 ld100"
}

test "a pause or time away leaves its pair untimed, and the speed as it was" {
  keys = each("th_e field", "th^e field")
  expect tries(keys) == "th100 he fi100 ie100 el100 ld100"
  expect reviewed(keys).words_a_minute == 120
}

test "corrections cost speed and accuracy" {
  review = reviewed("the fiw<eld")
  expect review.words_a_minute == 96 and review.accuracy() == 88
}

test "a line that's all pauses has no speed" {
  expect reviewed("t_h_e_ _f_i_e_l_d").words_a_minute is none
}

test "a line typed with the hands one key over teaches nothing" {
  expect reviewed("teh fild").is_useful()
  expect not reviewed("yjr gor;f").is_useful()
}

test "one skipped letter is one mistake, wherever the typist backs up to" {
  line = "a hill is red"
  skipped = each(2..12)
  keys = line.bytes[..skipped].utf8_lossy() + line.bytes[skipped + 1..].utf8_lossy()
  for noticed in skipped + 1..=keys.size {
    for kept in 0..noticed {
      first_go = keys.first_bytes(noticed) + "<".repeat(noticed - kept)
      still_skipped = first_go + keys.bytes[kept..].utf8_lossy()
      expect of(attempt_at(line, still_skipped)).mistakes().size == 1
    }
  }
}

test "a skip that's mended is one mistake, even if it was made twice" {
  line = "a hill is red"
  skipped = each(2..12)
  keys = line.bytes[..skipped].utf8_lossy() + line.bytes[skipped + 1..].utf8_lossy()

  // In a double letter, a skip only shows at the second key after it.
  for noticed in min(skipped + 2, keys.size)..=keys.size {
    false_start = keys.bytes[skipped..noticed].utf8_lossy() + "<".repeat(noticed - skipped)
    for times in 1..=2 {
      mended =
        line.first_bytes(skipped) + false_start.repeat(times) + line.bytes[skipped..].utf8_lossy()
      expect of(attempt_at(line, mended)).mistakes().size == 1
    }
  }
}

test "a letter that's skipped again is one mistake, even if an earlier skip was mended" {
  expect reviewed("te fild<<<<<<he fild").mistakes().map(it => it.line_at).sorted() == [1, 6]
}

test "two skips in a word are two mistakes, even if the letter after them is typed again" {
  mistakes = of(attempt_at("a seed is", "a ed<d is")).mistakes()
  expect mistakes.map(it => it.kind) == [:skipped, :skipped]
}

test "erasing keys and typing the same ones again changes no mistake, however close they are" {
  set_time_limit(120s)
  line = "a seed is"
  once = with_slip(line.bytes, Slip.all[each(0..5)], each(2..5))
  for slip in Slip.all {
    for at in 2..6 {
      keys = with_slip(once, slip, at)
      expected = of(attempt_at(line, keys.utf8_lossy()))
      for noticed in 3..=keys.size {
        for kept in 2..noticed {
          retyped = concat([keys[..noticed], "<".repeat(noticed - kept), keys[kept..]])
          review = of(attempt_at(line, retyped.utf8_lossy()))
          expect review.mistakes() == expected.mistakes()
          expect review.culprits_at == expected.culprits_at
        }
      }
    }
  }
}

// For each go at a line, which of three slips it has.
type Goes = List<[Bool; 3]> where 1 <= it.size <= 4

test "a slip counts once, whichever goes at the line it was made in" (
  slips: [Slip; 3],
  goes: Goes,
) {
  line = "the quick brown fox jumps"
  var keys = "", copy_size = 0
  for has_slip in goes {
    var typed: List<u8> = line.bytes
    for n in reverse 0..3 {
      if has_slip[n] { typed = with_slip(typed, slips[n], 1 + 9 * n) }
    }

    keys.add("<".repeat(copy_size) + typed.utf8_lossy())
    copy_size = typed.size
  }

  made = [0, 1, 2].count(n => goes.any(has_slip => has_slip[n]))
  expect of(attempt_at(line, keys)).mistakes().size == made
}

// The line, with each erased mistake after the letter that it's shown at.
fn marked(keys: Str) -> Text {
  review = reviewed(keys)
  var text = ""
  for step in review.steps {
    text.add(review.line.bytes[step.line_at..step.line_at + step.kind.of_line].utf8_lossy())
    for mistake in review.erased_at(step) { text.add("({mistake.kind.name})") }
  }

  text
}

test marked {
  "the fi1<eld"         => "the fie(wrong)ld"
  "te fi1<eld"          => "the fie(wrong)ld"
  "the fei<<ield"       => "the fi(swapped)eld"
  "te fie<<<<<he field" => "th(skipped)e field"
  "1the<<<<the field"   => "t(extra)he field"
  "the fielddd<<"       => "the field(doubled)(doubled)"
  "the fi1<<eild"       => "the fie(wrong)ld"
}

type KeyChoice = Int where 0 <= it < 10

test "every erased mistake is shown just once" (choices: List<KeyChoice>) {
  var typing = Attempt("the field")
  for choice in choices {
    key = "the fi1<<<"[choice]
    if key == '<' {
      typing.erase_to(max(typing.strokes.size - 1, 0), 0)
    } else {
      typing.press(key, 0)
    }
  }

  review = of(typing)
  shown = review.steps.flat_map(step => review.erased_at(step))
  expect shown.size == review.erased.size and review.erased.all(mistake => shown.has(mistake))
}

// The line, with a capital for each letter that a slip counts against.
fn culprits(keys: Str) -> Text {
  review = reviewed(keys)
  var text = review.line.into_bytes()
  for at in review.culprits_at { text[at] = review.line.upper_ascii()[at] }
  text.utf8_lossy()
}

test culprits {
  "the fiiield"         => "the fIeld"
  "the fieldd"          => "the fielD"
  "the feiild"          => "the fIEld"
  "thef ield"           => "the Field"
  "th efield"           => "the field"
  "the  field"          => "the field"
  "the fiwwld"          => "the fiEld"
  "the fi11eld"         => "the field"
  "the fi11<<eld"       => "the fiEld"
  "the fi11eld<<<<<eld" => "the field"
  "the fii<wld"         => "the fIEld"
  "the fii<w<eld"       => "the fIEld"
  "the fiw<r<eeld"      => "the fiEld"
}

test "a try has one slip at most" {
  expect reviewed("the fiw<r<eeld").tries_of('e') == [false, true]
}
