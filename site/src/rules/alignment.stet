// Lines up what was typed with the original, and explains it by the fewest mistakes.
import ./keyboard

// What happened at one point of a line, and how many letters of each text that takes up. If two
// explanations need equally few mistakes, the kind that's listed first is taken to be likelier.
pub table Kind | of_line: Size | of_typed: Size | mistakes: Size {
  correct      | 1             | 1              | 0
  swapped      | 2             | 2              | 1
  doubled      | 0             | 1              | 1
  neighbor     | 1             | 1              | 1
  skipped      | 1             | 0              | 1
  wrong        | 1             | 1              | 1
  extra        | 0             | 1              | 1
}

// The positions are where the step starts in each text.
pub data Step { kind: Kind, line_at: Size, typed_at: Size }

pub fn Step.is_mistake(self) -> Bool { @kind != :correct }

// Until a copy is finished, the rest of the line is still to come, and so hasn't been skipped.
pub data Copying { line: [u8], typed: [u8], is_finished: Bool }

fn Copying.ends_at(self, i: Size, j: Size) -> Bool {
  j == @typed.size and (i == @line.size or not @is_finished)
}

// Whether a step of this kind could start at letter i of the line and letter j of what was typed.
fn Copying.allows(self, kind: Kind, i: Size, j: Size) -> Bool {
  if i + kind.of_line > @line.size or j + kind.of_typed > @typed.size { return false }
  match kind {
    :correct => @line[i] == @typed[j]
    :swapped => @line[i] != @typed[j] and @line[i] == @typed[j + 1] and @line[i + 1] == @typed[j]
    :doubled => j > 0 and @typed[j] == @typed[j - 1]
    :neighbor => @line[i] != @typed[j] and keyboard.are_neighbors(@line[i], @typed[j])
    :wrong => @line[i] != @typed[j]
    :skipped | :extra => true
  }
}

// The best step to take from some point, and how many mistakes there are from there to the end.
data Choice { kind: Kind, mistakes: Int }

fn Copying.choose(self, plan: [List<Choice>], i: Size, j: Size) -> Choice {
  if @ends_at(i, j) { return Choice { kind: :correct, mistakes: 0 } }
  var best: Choice? = none
  for kind in Kind.all {
    if not @allows(kind, i, j) { continue }
    mistakes = kind.mistakes + plan[i + kind.of_line][j + kind.of_typed].mistakes
    if best is some(so_far) and so_far.mistakes <= mistakes { continue }
    best = Choice { kind, mistakes }
  }

  best else panic("a letter that's left over can always be skipped or extra")
}

// Makes a choice for every two positions, working back from the ends of the texts.
fn Copying.plan(self) -> List<List<Choice>> {
  blank_row = List.filled(@typed.size + 1, Choice { kind: :correct, mistakes: 0 })
  var plan = List.filled(@line.size + 1, blank_row)
  for i in reverse 0..=@line.size {
    for j in reverse 0..=@typed.size { plan[i][j] = @choose(plan, i, j) }
  }

  plan
}

pub fn Copying.align(self) -> List<Step> {
  plan = @plan()
  var steps = List<Step>(), i: Size = 0, j: Size = 0
  while not @ends_at(i, j) {
    kind = plan[i][j].kind
    steps.push(Step { kind, line_at: i, typed_at: j })
    i += kind.of_line
    j += kind.of_typed
  }

  steps
}
