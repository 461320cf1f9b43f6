test "the tutor finds his awkward pairs, and practice brings them down" {
  standings = typist.standings()
  found = standings.filter(it => it.worst_lag >= 60)
  expect found.size >= 6 and found.all(it => awkward_pairs.has(it.pair.letters()))
  expect found.sum(it => it.lag) * 4 < found.sum(it => it.worst_lag) * 3
}
