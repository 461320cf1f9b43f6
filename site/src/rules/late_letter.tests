import ./typing { attempt_at }

// The new line's copy, if these keys come this long after the Space that ended "the hedge".
fn copy_after(last_copy: Str, gap: Size, line: Str, keys: Str) -> Text {
  var late = after(attempt_at("the hedge", last_copy), 1000), next = Attempt(line)
  for key in keys.bytes { late.press(edit next, key, 1000 + gap) }
  next.typed().utf8_lossy()
}

test copy_after {
  "the hedg", 1500, "glad he", "egl"   => "gl"
  "the hedg", 1501, "glad he", "egl"   => "egl"
  "the hedg", 100, "else he", "els"    => "els"
  "the hedg", 100, "glad he", "ee"     => "e"
  "the hedg", 100, "glad he", "ge"     => "ge"
  "the hedg", 100, "glad he", "x"      => "x"
  "teh hedx", 100, "glad he", "e"      => ""
  "the hedge", 100, "glad he", "e"     => "e"
  "the hede", 100, "glad he", "e"      => "e"
  "the hedgx", 100, "glad he", "e"     => "e"
  "the hedg", 100, "hedge he", "ehedg" => "hedg"
  "the hedg", 100, "hedge he", "edg"   => "edg"
  "the hedg", 100, "he fled", "e fl"   => "e fl"
  "the hedg", 100, "member he", "emem" => "mem"
  "the hedg", 100, "member he", "emb"  => "emb"
}
