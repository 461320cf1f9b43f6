fn neighbors_of(key: u8) -> Text {
  "abcdefghijklmnopqrstuvwxyz[;',./ ".bytes.filter(other => are_neighbors(key, other)).utf8_lossy()
}

test "a key's neighbors are the keys that touch it" {
  expect neighbors_of('s') == "adewxz"
  expect neighbors_of('q') == "aw"
  expect neighbors_of('b') == "ghnv"
  expect neighbors_of('l') == "kop;,."
  expect neighbors_of(' ') == ""
}

test "each finger has its usual letters" {
  alphabet = "abcdefghijklmnopqrstuvwxyz".bytes
  letters =
    Finger.all.map(finger => alphabet.filter(key => place_of(key)?.finger() == finger).utf8_lossy())
  expect letters == ["aqz", "swx", "cde", "bfgrtv", "hjmnuy", "ik", "lo", "p"]
}
