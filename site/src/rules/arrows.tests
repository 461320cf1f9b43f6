test "of too many slow pairs, the slowest get the arrows" {
  standings = List.filled_by(10, n => {
    pair = Pair { from: 'a', to: u8('a' + n) }
    Standing { pair, gap: 200, lag: 30 + 40 * n, pace: :slow, slips: 0, tries: 3, worst_lag: 400 }
  })

  drawn = of(standings)
  expect drawn.map(it => it.pair.letters()) == ["aj", "ai", "ah", "ag", "af", "ae", "ad", "ac"]
  for at in 1..drawn.size { expect drawn[at].width < drawn[at - 1].width }
}
