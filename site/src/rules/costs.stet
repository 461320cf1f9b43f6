// What each pair costs the typist in his own words.
import ./own_text { OwnText }
import ./pairs { Pair }
import ./records { Standing }

const slip_ms = 500
const pairs_listed = 5

// Time is counted in ticks, so that costs are exact. Every number of tries up to 12 divides this.
const ticks_a_ms = 27_720

// How often each pair comes inside the words of a text.
pub type Usage { word_count: Int, uses: Map<Pair, Int> }

pub fn usage_in(text: OwnText) -> Usage? {
  claim (result is none) == text.counts.is_empty()

  if text.counts.is_empty() { return none }
  var uses = Map<Pair, Int>()
  for word, count in text.counts {
    for pair in pairs.all_in(word) { uses.get_or_insert(pair, 0) += count }
  }

  Usage { word_count: text.word_count(), uses }
}

pub fn Usage.uses_of(self, pair: Pair) -> Int { @uses.get(pair) else 0 }

// The ticks that a pair loses at each use.
fn loss(standing: Standing) -> Int {
  claim if not standing.is_weak() { result == 0 }

  // Nothing is rounded. Both sides are multiplied by the tries, to keep the share whole.
  spec delay = if standing.pace == :slow { standing.delay } else { 0 }
  spec slips = if standing.slips >= 2 { standing.slips } else { 0 }
  claim if 1 <= standing.tries <= 12 {
    result * standing.tries == (delay * standing.tries + 500 * slips) * ticks_a_ms
  }

  var ticks = 0
  if standing.is_slow() { ticks += standing.delay * ticks_a_ms }
  if standing.is_error_prone() {
    ticks += slip_ms * ticks_a_ms * standing.slips / standing.tries
  }

  ticks
}

// The ticks that a pair loses over the whole text.
pub fn Usage.cost(self, standing: Standing) -> Int { loss(standing) * @uses_of(standing.pair) }

pub fn Usage.total_cost(self, standings: [Standing]) -> Int { standings.sum(it => @cost(it)) }

// A cost in seconds for each 1,000 words, which is milliseconds a word, to the nearest tenth.
pub fn Usage.seconds(self, cost: Int) -> Text {
  ticks_a_tenth = ticks_a_ms / 10 * @word_count
  tenths = (cost + ticks_a_tenth / 2) / ticks_a_tenth
  "{(tenths / 10).with_commas()}.{tenths % 10}"
}

// The weak pairs, with the costliest first. Ties keep their order, as all do if there's no text.
pub fn weak_pairs(standings: [Standing], usage: Usage?) -> List<Standing> {
  weak = standings.filter(it => it.is_weak())
  if usage is some(mine) { weak.sorted_by(it => -mine.cost(it)) } else { weak }
}

// The rows of Weakest pairs.
pub fn listed(standings: [Standing], usage: Usage?) -> List<Standing> {
  claim result.size == min(standings.count(it => it.is_weak()), 5)
  claim every row in result { row.is_weak() and standings.has(row) }

  // No pair is above one that costs more,
  claim if usage is some(mine) {
    every lower in 0..result.size {
      every upper in 0..lower { mine.cost(result[upper]) >= mine.cost(result[lower]) }
    }
  }

  // or in its place.
  claim if usage is some(mine) {
    every it in standings {
      if it.is_weak() and not result.has(it) {
        every row in result { mine.cost(row) >= mine.cost(it) }
      }
    }
  }

  weak = weak_pairs(standings, usage)
  weak[..min(weak.size, pairs_listed)]
}
