// Looks past single pairs, for a finger, a row or a kind of movement that's weak as a whole.
import ./keyboard { Finger, Row }
import ./pairs { Letter, Movement, Pair }
import ./profile { Profile }
import ./records
import ./stopwatch { Gap }

// A group needs this many tries before anything is said about it.
const least_tries = 6
const notable_lag = 15
const least_slips = 4

pub type Group = finger(Finger) | row(Row) | movement(Movement)

fn Group.has_key(self, letter: Letter) -> Bool {
  match self {
    :finger(finger) => pairs.place_of(letter).finger() == finger
    :row(row) => pairs.place_of(letter).row == row
    :movement(_) => false
  }
}

// A pair's times go to the finger and the row of its second key, which is the one that's reached
// for.
fn Group.has(self, pair: Pair) -> Bool {
  if self is :movement(movement) { pair.movement() == movement } else { @has_key(pair.to) }
}

fn Group.subject(self) -> Text {
  match self {
    :finger(finger) => "Moves to the {finger.label()} finger"
    :row(row) => "Moves to the {row.name} row"
    :movement(:other_hand) => "Moves from one hand to the other"
    :movement(:same_hand) => "Moves between fingers of one hand"
    :movement(:row_jump) => "Jumps over the home row"
    :movement(:same_finger) => "Moves that use one finger twice"
    :movement(:same_key) => "Double letters"
  }
}

fn Group.subject_of_slips(self) -> Text {
  match self {
    :finger(finger) => "Keys of the {finger.label()} finger"
    :row(row) => "Keys on the {row.name} row"
    :movement(_) => @subject()
  }
}

pub data Pattern { key group: Group, lag: Int?, slips: Int, tries: Int, is_error_prone: Bool }

pub fn Pattern.is_slow(self) -> Bool { @lag is some(lag) and lag >= notable_lag }

pub fn of(typist: Profile) -> List<Pattern> {
  groups = Finger.all.map(it => Group.finger(it))
    + Row.all.map(it => Group.row(it))
    + Movement.all.map(it => Group.movement(it))
  usual = records.usual_gap(typist.records)
  groups.map(group => measure(group, typist, usual))
}

fn measure(group: Group, typist: Profile, usual: Gap?) -> Pattern {
  // A finger or row is only named for four or more slips of its own keys, and it misses none.
  claim if result.is_error_prone { result.slips >= 4 }
  claim if group is not :movement(_) {
    result.slips
      == pairs.alphabet.sum(it => if group.has_key(it) { typist.slips_of(it) } else { 0 })
  }

  members = typist.records.filter(record => group.has(record.pair))
  (slips, tries) = slips_and_tries(group, typist, is_inside: true)
  (other_slips, other_tries) = slips_and_tries(group, typist, is_inside: false)
  slips_over_twice_as_often = slips * other_tries > 2 * other_slips * tries
  Pattern {
    group,
    lag: lag_of(members.flat_map(record => record.gaps), usual),
    slips,
    tries,
    is_error_prone: slips >= least_slips and slips_over_twice_as_often,
  }
}

// Counts them inside the group or outside it. A kind of move goes by pairs, and the rest by keys.
fn slips_and_tries(group: Group, typist: Profile, is_inside: Bool) -> (Int, Int) {
  if group is :movement(_) {
    moves = typist.records.filter(it => group.has(it.pair) == is_inside)
    return (moves.sum(it => it.slips()), moves.sum(it => Int(it.tries.size)))
  }

  var slips = 0, tries = 0
  for letter in pairs.alphabet {
    if group.has_key(letter) != is_inside { continue }
    slips += typist.slips_of(letter)
    tries += typist.tries_of(letter).size
  }

  (slips, tries)
}

fn lag_of(gaps: [Gap], usual: Gap?) -> Int? {
  if gaps.size < least_tries { return none }
  records.lag(try records.median(gaps), try usual)
}

// A sentence for each pattern that stands out, with the slowest first.
pub fn findings(patterns: [Pattern]) -> List<Text> {
  var sentences = List<Text>()
  for it in patterns.sorted_by(it => -(it.lag else 0)) {
    if it.is_slow() and it.lag is some(lag) {
      sentences.push("{it.group.subject()} take {lag}% longer than usual.")
    }

    if it.is_error_prone {
      sentences.push("{it.group.subject_of_slips()} went wrong {it.slips} times in {it.tries}.")
    }
  }

  sentences
}
