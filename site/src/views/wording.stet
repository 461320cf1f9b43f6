// The wording that more than one view uses.
import ../rules/alignment { Kind }
import ../rules/own_text { OwnText }

pub table mistake_name(kind: Kind) -> Str {
  :correct  => "correct"
  :swapped  => "swapped"
  :doubled  => "doubled"
  :neighbor => "neighboring key"
  :skipped  => "skipped"
  :wrong    => "wrong key"
  :extra    => "extra key"
}

pub fn signed_percent(lag: Int?) -> Text {
  percent = lag else return "–"
  if percent > 0 { "+{percent}%" } else { "{percent}%" }
}

pub fn text_size(text: OwnText) -> Text {
  "{text.word_count().with_commas()} words, {text.counts.size.with_commas()} different"
}
