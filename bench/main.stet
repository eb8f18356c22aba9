// Times draws, estimates and the report of redundant sets on 500 huge sets, at the default
// accuracy, for several patterns of overlap.
import overlap { Drawable, Nestable, Union }
import random { Rng }
import overlap/assignments { PartialAssignment }
import overlap/boxes { Box }
import ../support/timing { timed }

const set_count = 500
const variable_count = 1000
const axis_count = 30
const axis_end = 1_000_000

fn random_assignment(fixed_count: Size, edit rng: Rng) -> PartialAssignment {
  variables = rng.sample(List.filled_by(variable_count, variable => variable), fixed_count)
  PartialAssignment(variable_count, variables.map(variable => (variable, rng.chance(0.5))))
}

// A box that's narrowed to `width` on some of its axes, and takes any value on the others.
fn random_box(narrow_count: Size, width: Size, edit rng: Rng) -> Box {
  var ranges = List.filled(axis_count, (1, axis_end))
  for axis in rng.sample(List.filled_by(axis_count, axis => axis), narrow_count) {
    low = rng.between(1, axis_end - width + 1)
    ranges[axis] = (low, low + width - 1)
  }

  Box(ranges)
}

// A near copy of the other boxes in its group. Only the last axis tells the groups apart.
fn grouped_box(group: Int, edit rng: Rng) -> Box {
  var ranges = List.filled_by(axis_count, _ => (rng.between(1, 20_000), axis_end))
  ranges[axis_count - 1] = if group == 0 { (1, 550_000) } else { (550_001, axis_end) }
  Box(ranges)
}

fn report(label: Str, work: fn() -> Text) {
  (answer, took) = timed(work)
  Console.print("  {label.pad_end(15)}{"{took.ms()}".pad_start(6)} ms  {answer}")
}

fn time_calls<S: Drawable + Nestable>(title: Str, union: Union<S>, edit rng: Rng) {
  Console.print(title)
  report("1000 draws", () => {
    for _ in 0..1000 { _ = union.draw(edit rng) }
    ""
  })

  report("size", () => {
    estimate = union.estimate_size(edit rng)
    "{estimate}, {estimate.trials} trials"
  })

  report("contributions", () => {
    "{union.estimate_contributions(edit rng).sum(estimate => estimate.trials)} trials"
  })

  report("redundant", () => "{union.redundant_sets().size} sets")
}

fn main() {
  var rng = random.new(1)
  for fixed_count in [3, 9, 40] {
    union = Union(List.filled_by(set_count, _ => random_assignment(fixed_count, edit rng)))
    time_calls("Assignments that fix {fixed_count} of {variable_count} variables", union, edit rng)
  }

  for (narrow_count, width) in [(axis_count, 990_000), (4, 200_000), (axis_count, 100_000)] {
    union = Union(List.filled_by(set_count, _ => random_box(narrow_count, width, edit rng)))
    time_calls("Boxes with {narrow_count} of {axis_count} sides cut to {width}", union, edit rng)
  }

  grouped = Union(List.filled_by(set_count, index => grouped_box(index % 2, edit rng)))
  time_calls("Boxes in two groups of near copies", grouped, edit rng)
}
