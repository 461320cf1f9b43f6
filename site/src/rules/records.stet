// What's remembered about each pair, and when that makes it slow or error-prone.
import json { Json }
import ./pairs { Pair }
import ./review { Try }
import ./stopwatch { Gap }

// Only recent tries are kept, so that practice soon shows.
const gaps_kept = 9
const tries_kept = 12

pub const least_gaps = 3
pub const slow_lag = 25
const least_slips = 2

pub data Record {
  pair: Pair,
  gaps: List<Gap> = [],
  // For each recent try, whether it had a mistake.
  tries: List<Bool> = [],
  // The greatest lag that it has had while it was slow.
  worst_lag: Int = 0,
}

pub Record is Json

pub spec fn last_nine(gaps: [Gap]) -> [Gap] { gaps[max(gaps.size - 9, 0)..] }

pub fn Record.add(edit self, latest: Try) {
  claim if latest.gap is some(gap) and old @gaps.size <= 9 { @gaps == last_nine(old @gaps + [gap]) }
  claim if latest.gap is none { @gaps == old @gaps }
  claim every gap in @gaps { (old @gaps).has(gap) or latest.gap == gap }

  if latest.gap is some(gap) {
    @gaps.push(gap)
    if @gaps.size > gaps_kept { _ = @gaps.remove(0) }
  }

  @tries.push(latest.has_tripped)
  if @tries.size > tries_kept { _ = @tries.remove(0) }
}

pub fn Record.slips(self) -> Int { @tries.count(has_tripped => has_tripped) }

// Of two middle gaps this takes the shorter, which gives the typist the benefit of the doubt.
pub fn median(gaps: [Gap]) -> Gap? {
  claim (result is none) == gaps.is_empty()
  claim if result is some(middle) { 2 * gaps.count(gap => gap >= middle) > gaps.size }
  claim if result is some(middle) { 2 * gaps.count(gap => gap <= middle) >= gaps.size }

  if gaps.is_empty() { return none }
  sorted = gaps.sorted()
  at = (sorted.size - 1) / 2
  sorted[at]
}

// The typist's own pace, which every pair is measured against.
pub fn usual_gap(records: [Record]) -> Gap? {
  // It's in the middle of all his times. If it were his quickest, nearly every pair would be slow.
  spec times = records.flat_map(record => record.gaps)
  claim match result {
    none => times.is_empty()
    some(usual) => 2 * times.count(gap => gap <= usual) >= times.size
      and 2 * times.count(gap => gap >= usual) > times.size
  }

  median(records.flat_map(record => record.gaps))
}

// How much longer than usual a gap is, as a percentage.
pub fn lag(gap: Gap, usual: Gap) -> Int { Int(gap) * 100 / usual - 100 }

// A pair is a suspect if it has been slow so far, but has been timed too seldom to be sure.
pub type Pace = unknown | suspect | slow | steady

pub data Standing {
  pair: Pair,
  gap: Gap?,
  lag: Int = 0,
  // The same in milliseconds.
  delay: Int = 0,
  pace: Pace = :unknown,
  slips: Int,
  tries: Int,
  worst_lag: Int,
}

spec fn is_mostly_slow(gaps: [Gap], usual_gap: Gap?) -> Bool {
  usual_gap is some(usual)
    and gaps.size >= 3
    and 2 * gaps.count(gap => 4 * gap >= 5 * usual) > gaps.size
}

pub fn Record.standing(self, usual_gap: Gap?) -> Standing {
  // A hesitation that's too short to be a pause can't make a pair slow either. Most tries have to
  // be.
  claim (result.pace == :slow) == is_mostly_slow(@gaps, usual_gap)

  // What a slow pair loses is its time less the usual one, and is never nothing.
  claim if result.pace == :slow {
    result.gap is some(gap)
      and usual_gap is some(usual)
      and result.delay == gap - usual
      and result.delay > 0
  }

  var standing = Standing {
    pair: @pair,
    gap: median(@gaps),
    slips: @slips(),
    tries: @tries.size,
    worst_lag: @worst_lag,
  }

  if standing.gap is some(gap) and usual_gap is some(usual) {
    standing.lag = lag(gap, usual)
    standing.delay = Int(gap) - usual
    standing.pace = pace(@gaps.size >= least_gaps, standing.lag >= slow_lag)
  }

  standing
}

table pace(is_timed_enough: Bool, is_lagging: Bool) -> Pace {
  true  | true  => :slow
  true  | false => :steady
  false | true  => :suspect
  false | false => :unknown
}

pub fn Standing.is_slow(self) -> Bool { @pace == :slow }
pub fn Standing.is_error_prone(self) -> Bool { @slips >= least_slips }
pub fn Standing.is_weak(self) -> Bool { @is_slow() or @is_error_prone() }
pub fn Standing.has_caught_up(self) -> Bool { @worst_lag > 0 and not @is_weak() }

// How much a pair needs practice. One slip weighs as much as a lag of 15%.
pub fn Standing.weakness(self) -> Int {
  (if @is_slow() { @lag } else { 0 }) + (if @is_error_prone() { 15 * @slips } else { 0 })
}

// Every pair's standing, with the weakest first.
pub fn standings(records: [Record]) -> List<Standing> {
  // A pair is only listed as slow on the strength of its own saved times.
  claim every it in result {
    if it.is_slow() {
      any record in records {
        record.pair == it.pair and is_mostly_slow(record.gaps, usual_gap(records))
      }
    }
  }

  // And no slow pair is left out.
  claim every record in records {
    if is_mostly_slow(record.gaps, usual_gap(records)) {
      any it in result { it.pair == record.pair and it.is_slow() }
    }
  }

  usual = usual_gap(records)
  records.map(record => record.standing(usual)).sorted_by(it => (-it.weakness(), -it.lag))
}
