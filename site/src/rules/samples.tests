// The lines, texts and records that several files of tests use.
import ./records { Record }
import ./typing

// They need only the first keys, and make a line of the shortest length.
pub const eight_words = "flash desk ideas shelf glad field sake hedge"

// In this order, a copy with "shelf" twice looks finished a word early.
pub const eight_reordered = "desk sake hedge glad shelf field ideas flash"

// Eight of its pieces are words.
pub const odd_line = `"Well-known," I said. Don't e-mail ann@example.com (or CAFÉ mp3)—the Kubernetes cluster's down! internationalization`

// It has 100 words.
pub const short_text =
  "the ".repeat(60) + "other ".repeat(20) + "kubernetes ".repeat(18) + "pizza pizza"

pub fn record(letters: Str, gap: Int, slips: Int = 0, tries: Int = 3) -> Record {
  Record {
    pair: typing.pair(letters),
    gaps: [gap; 3],
    tries: List.filled_by(tries, at => at < slips),
  }
}

// Enough steady pairs to make the usual time 100 ms, and then these.
pub fn among_steady(others: [Record]) -> List<Record> {
  ["as", "sd", "df", "jk"].map(it => Record { pair: typing.pair(it), gaps: [100; 9] }) + others
}
