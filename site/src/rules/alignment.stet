// Lines up what was typed with the original, and explains it by the fewest mistakes.
import json { Json }
import ./keyboard
import ./distance { fewest_mistakes }

// What happened at one point of a line, and how many letters of each text that takes up. If two
// explanations need equally few mistakes, the kind that's listed first is taken to be likelier.
pub table Kind | of_line: Size | of_typed: Size | mistakes: Size {
  correct      | 1             | 1              | 0
  swapped      | 2             | 2              | 1
  doubled      | 0             | 1              | 1
  neighbor     | 1             | 1              | 1
  skipped      | 1             | 0              | 1
  wrong        | 1             | 1              | 1
  extra        | 0             | 1              | 1
}

pub Kind is Json

// The positions are where the step starts in each text.
pub data Step { kind: Kind, line_at: Size, typed_at: Size }

pub fn Step.is_mistake(self) -> Bool { @kind != :correct }

// Where in the line a mistake is shown. A key that was added has no letter of its own, so it goes
// with the one before it, or with the first if it came before them all.
pub fn Step.shown_at(self) -> Int {
  if @kind.of_line == 0 { max(@line_at - 1, 0) } else { @line_at }
}

// Where in the line the key is that a mistake counts against, if it has one. That may be a space.
pub fn Step.culprit_at(self, steps: [Step]) -> Int? {
  match @kind {
    :skipped | :neighbor | :wrong => @line_at
    :swapped => @line_at + 1  // This is the one that came too early.
    :doubled => {
      // The repeat of a key that was itself wrong or extra is of no letter in the line.
      first = try steps.last_where(it => it.typed_at < @typed_at and it.kind != :doubled)
      if first.kind is :correct | :swapped { first.line_at } else { none }
    }
    :correct | :extra => none
  }
}

// How many of the line's letters these steps have covered.
pub fn reach(steps: [Step]) -> Int { steps.sum(step => Int(step.kind.of_line)) }

// Where a step is, in terms that hold from one go at the line to the next: the letter that was due,
// and how many keys had already been added in front of it.
pub data Spot { line_at: Size, keys_added: Int }

pub fn Step.spot(self, steps: [Step]) -> Spot {
  keys_added = steps.count(it => it.line_at == @line_at and it.typed_at < @typed_at)
  Spot { line_at: @line_at, keys_added }
}

// Whether each step starts where the one before it ended, and a correct one has the right key.
pub spec fn is_lined_up(steps: [Step], line: [u8], typed: [u8]) -> Bool {
  every at, step in steps {
    starts_in_place = if at == 0 {
      step.line_at == 0 and step.typed_at == 0
    } else {
      step.line_at == steps[at - 1].line_at + steps[at - 1].kind.of_line
        and step.typed_at == steps[at - 1].typed_at + steps[at - 1].kind.of_typed
    }

    starts_in_place
      and if step.kind == :correct {
        step.line_at < line.size
          and step.typed_at < typed.size
          and line[step.line_at] == typed[step.typed_at]
      }
  }
}

// Until a copy is finished, the rest of the line is still to come, and so hasn't been skipped.
pub data Copying { line: [u8], typed: [u8], is_finished: Bool }

fn Copying.ends_at(self, i: Size, j: Size) -> Bool {
  j == @typed.size and (i == @line.size or not @is_finished)
}

// Whether a step of this kind could start at letter i of the line and letter j of what was typed.
fn Copying.allows(self, kind: Kind, i: Size, j: Size) -> Bool {
  if i + kind.of_line > @line.size or j + kind.of_typed > @typed.size { return false }
  match kind {
    :correct => @line[i] == @typed[j]
    :swapped => @line[i] != @typed[j] and @line[i] == @typed[j + 1] and @line[i + 1] == @typed[j]
    :doubled => j > 0 and @typed[j] == @typed[j - 1]
    :neighbor => @line[i] != @typed[j] and keyboard.are_neighbors(@line[i], @typed[j])
    :wrong => @line[i] != @typed[j]
    :skipped | :extra => true
  }
}

// The best step to take from some point, and how many mistakes there are from there to the end.
data Choice { kind: Kind, mistakes: Int }

spec fn Copying.fewest_from(self, i: Int, j: Int) -> Int {
  fewest_mistakes(@line, @typed, @is_finished, i, j)
}

spec fn Copying.is_best(self, choice: Choice, i: Size, j: Size) -> Bool {
  kind = choice.kind
  if choice.mistakes != @fewest_from(i, j) { return false }
  if @ends_at(i, j) { return true }
  @allows(kind, i, j)
    and choice.mistakes == kind.mistakes + @fewest_from(i + kind.of_line, j + kind.of_typed)
    // A key is only called wrong or extra if a skip would need more mistakes.
    and if kind is :wrong | :extra and i < @line.size {
      choice.mistakes < 1 + @fewest_from(i + 1, j)
    }
}

// Whether the plan has the best choice for every point that comes after this one.
spec fn Copying.is_planned_after(self, plan: [List<Choice>], i: Int, j: Int) -> Bool {
  plan.size == @line.size + 1 and every row in 0..plan.size {
    plan[row].size == @typed.size + 1 and every column in 0..=@typed.size {
      if row > i or (row == i and column > j) { @is_best(plan[row][column], row, column) }
    }
  }
}

fn Copying.choose(self, plan: [List<Choice>], i: Size, j: Size) -> Choice {
  proved require i <= @line.size and j <= @typed.size and @is_planned_after(plan, i, j)
  claim @is_best(result, i, j)

  if @ends_at(i, j) { return Choice { kind: :correct, mistakes: 0 } }
  var best: Choice? = none
  for kind in Kind.all {
    if not @allows(kind, i, j) { continue }
    mistakes = kind.mistakes + plan[i + kind.of_line][j + kind.of_typed].mistakes
    if best is some(so_far) and so_far.mistakes <= mistakes { continue }
    best = Choice { kind, mistakes }
  }

  best else panic("a letter that's left over can always be skipped or extra")
}

// Makes a choice for every two positions, working back from the ends of the texts.
fn Copying.plan(self) -> List<List<Choice>> {
  claim @is_planned_after(result, 0, -1)

  blank_row = List.filled(@typed.size + 1, Choice { kind: :correct, mistakes: 0 })
  var plan = List.filled(@line.size + 1, blank_row)
  for i in reverse 0..=@line.size {
    for j in reverse 0..=@typed.size { plan[i][j] = @choose(plan, i, j) }
  }

  plan
}

// Whether the copy is one key short, with no other mistake, and both texts end in a word and a
// space.
spec fn Copying.is_ending_one_short(self) -> Bool {
  last = @line.size - 1
  last >= 2
    and @typed.size == last
    and @fewest_from(0, 0) <= 1
    and (@line[last - 2] != ' ' and @line[last - 1] != ' ' and @line[last] == ' ')
    and (@typed[last - 2] != ' ' and @typed[last - 1] == ' ')
}

pub fn Copying.align(self) -> List<Step> {
  claim result.count(step => step.is_mistake()) == @fewest_from(0, 0)
  claim every step in result { @allows(step.kind, step.line_at, step.typed_at) }
  claim is_lined_up(result, @line, @typed)
  claim (reach(result) - @typed.size).abs() <= @fewest_from(0, 0)
  claim if @is_ending_one_short() { reach(result) == @line.size }
  claim if @is_finished {
    result.count(step => step.kind == :skipped) >= @line.size - @typed.size
  }

  plan = @plan()
  var steps = List<Step>(), i: Size = 0, j: Size = 0
  while not @ends_at(i, j) {
    invariant steps.count(step => step.is_mistake()) + @fewest_from(i, j) == @fewest_from(0, 0)
    invariant steps.count(step => step.kind == :skipped) >= i - j
    invariant reach(steps) == i and (i - j).abs() <= steps.count(step => step.is_mistake())
    invariant if @is_ending_one_short() and @ends_at(i, j) { i == @line.size }
    invariant is_lined_up(steps, @line, @typed)
    invariant match steps.last() {
      none => i == 0 and j == 0
      some(last) =>
        i == last.line_at + last.kind.of_line and j == last.typed_at + last.kind.of_typed
    }

    kind = plan[i][j].kind
    steps.push(Step { kind, line_at: i, typed_at: j })
    i += kind.of_line
    j += kind.of_typed
  }

  steps
}

// Leaving out any one letter of any line is exactly one mistake, and it's called a skip.
pub proof fn one_skip_is_one_mistake(copying: Copying, skipped: Size) {
  require copying.is_finished and skipped < copying.line.size
  require copying.typed == copying.line.without(skipped)
  claim copying.align().count(step => step.is_mistake()) == 1
  claim copying.align().count(step => step.kind == :skipped) == 1

  distance.exact_copy_has_none(copying.line, copying.line, true, 0)
  distance.skip_adds_at_most_one(copying.line, copying.line, true, skipped, 0, 0)
}

// Whatever else went wrong, and whether or not the line is finished, leaving out one more letter
// costs at most one more mistake.
pub proof fn a_skip_never_spreads(whole: Copying, shorter: Copying, skipped: Size) {
  require shorter.line == whole.line and shorter.is_finished == whole.is_finished
  require skipped < whole.typed.size and shorter.typed == whole.typed.without(skipped)
  claim shorter.align().count(step => step.is_mistake())
    <= whole.align().count(step => step.is_mistake()) + 1

  distance.skip_adds_at_most_one(whole.line, whole.typed, whole.is_finished, skipped, 0, 0)
}

pub proof fn right_so_far_is_no_mistake(copying: Copying) {
  require copying.typed.is_prefix_of(copying.line)
  require not copying.is_finished or copying.typed.size == copying.line.size
  claim copying.align().count(step => step.is_mistake()) == 0

  distance.exact_copy_has_none(copying.line, copying.typed, copying.is_finished, 0)
}

// From one step up to another, if there are only doubled keys between them, it's all the same key.
proof fn Copying.repeats_one_key(self, steps: [Step], first: Int, later: Int) {
  require is_lined_up(steps, @line, @typed) and 0 <= first < later < steps.size
  require every step in steps { @allows(step.kind, step.line_at, step.typed_at) }
  require every at in first + 1..later {
    steps[at].kind == :doubled or steps[at].kind.of_typed == 0
  }

  require steps[first].kind is :correct | :swapped
  claim steps[later].typed_at > 0
    and @typed[steps[later].typed_at - 1] == @line[steps[first].line_at]
  decreases later

  if later > first + 1 { @repeats_one_key(steps, first, later - 1) }
}

// A doubled or swapped letter only counts against a key that really was repeated, or came too
// early.
pub proof fn culprit_was_pressed(copying: Copying, index: Size) {
  require index < copying.align().size

  spec steps = copying.align()
  spec step = steps[index]
  claim if step.kind is :doubled | :swapped and step.culprit_at(steps) is some(at) {
    copying.line[at] == copying.typed[step.typed_at]
  }

  prove every later in 0..steps.size {
    every earlier in 0..later {
      steps[earlier].typed_at + steps[earlier].kind.of_typed <= steps[later].typed_at
    }
  }

  if steps.find_last_where(it => it.typed_at < step.typed_at and it.kind != :doubled) is some(first)
      and steps[first].kind is :correct | :swapped {
    copying.repeats_one_key(steps, first, index)
  }
}
