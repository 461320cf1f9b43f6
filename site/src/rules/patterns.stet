// Looks past single pairs, for a finger, a row or a kind of movement that's weak as a whole.
import ./keyboard { Finger, Row }
import ./pairs { Movement, Pair }
import ./records { Record }
import ./stopwatch { Gap }

// A group needs this many tries before anything is said about it.
const least_tries = 6
const notable_lag = 15
const least_slips = 4

// A pair belongs to the finger and the row of its second key, which is the one that's reached for.
pub type Group = finger(Finger) | row(Row) | movement(Movement)

fn Group.has(self, pair: Pair) -> Bool {
  match self {
    :finger(finger) => pair.end().finger() == finger
    :row(row) => pair.end().row == row
    :movement(movement) => pair.movement() == movement
  }
}

fn Group.subject(self) -> Text {
  match self {
    :finger(finger) => "Moves to the {finger.label()} finger"
    :row(row) => "Moves to the {row.name} row"
    :movement(:other_hand) => "Moves from one hand to the other"
    :movement(:same_hand) => "Moves between fingers of one hand"
    :movement(:row_jump) => "Jumps over the home row"
    :movement(:same_finger) => "Moves that use one finger twice"
    :movement(:same_key) => "Double letters"
  }
}

pub data Pattern { key group: Group, lag: Int?, slips: Int, tries: Int, is_error_prone: Bool }

pub fn Pattern.is_slow(self) -> Bool { @lag is some(lag) and lag >= notable_lag }

pub fn of(all: [Record]) -> List<Pattern> {
  groups = Finger.all.map(it => Group.finger(it))
    + Row.all.map(it => Group.row(it))
    + Movement.all.map(it => Group.movement(it))
  usual = records.usual_gap(all)
  groups.map(group => measure(group, all, usual))
}

fn measure(group: Group, all: [Record], usual: Gap?) -> Pattern {
  members = all.filter(record => group.has(record.pair))
  (slips, tries) = slips_and_tries(members)
  (other_slips, other_tries) = slips_and_tries(all.filter(record => not group.has(record.pair)))
  slips_over_twice_as_often = slips * other_tries > 2 * other_slips * tries
  Pattern {
    group,
    lag: lag_of(members.flat_map(record => record.gaps), usual),
    slips,
    tries,
    is_error_prone: slips >= least_slips and slips_over_twice_as_often,
  }
}

fn slips_and_tries(some_records: [Record]) -> (Int, Int) {
  (some_records.sum(it => it.slips()), some_records.sum(it => Int(it.tries.size)))
}

fn lag_of(gaps: [Gap], usual: Gap?) -> Int? {
  if gaps.size < least_tries { return none }
  records.lag(try records.median(gaps), try usual)
}

// A sentence for each pattern that stands out, with the slowest first.
pub fn findings(patterns: [Pattern]) -> List<Text> {
  var sentences = List<Text>()
  for it in patterns.sorted_by(it => -(it.lag else 0)) {
    if it.is_slow() and it.lag is some(lag) {
      sentences.push("{it.group.subject()} take {lag}% longer than usual.")
    }

    if it.is_error_prone {
      sentences.push("{it.group.subject()} went wrong {it.slips} times in {it.tries}.")
    }
  }

  sentences
}
