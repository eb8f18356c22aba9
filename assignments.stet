// Sets of true-or-false assignments, in which some variables are fixed and the rest are free.

pub module

import big { Nat }
import random { Rng }
import ./blocks { Block, BoxLike }
import ./boxes { Side }
import ./clues { Clues, meets_all }
import ./overlap { Drawable, Nestable }

// The variables are numbered from 0. A member has a Bool for each of them, so two sets with
// different numbers of variables have no member in common.
pub type PartialAssignment { pub readonly variable_count: Size, pub readonly fixed: Map<Int, Bool> }
  claim every variable, _ in @fixed { 0 <= variable < @variable_count }

// Each case holds the number of the variable that's at fault.
pub type BadVariable = out_of_range(Int) | contradicted(Int)

BadVariable is Shown {
  fn text(self) -> Text {
    match self {
      :out_of_range(variable) => "there's no variable {variable}"
      :contradicted(variable) => "variable {variable} is fixed as both true and false"
    }
  }
}

// Fixes each (variable, value) pair, and leaves the other variables free. A pair may be repeated.
pub fn PartialAssignment.new(variable_count: Size, pairs: [(Int, Bool)]) -> PartialAssignment
    fails BadVariable {
  claim fails == any pair in pairs {
    not (0 <= pair.0 < variable_count) or pairs.has((pair.0, not pair.1))
  }

  claim if succeeds {
    result.variable_count == variable_count
      and (every pair in pairs { result.fixed.get(pair.0) == pair.1 })
      and every variable, value in result.fixed { pairs.has((variable, value)) }
  }

  var fixed = Map<Int, Bool>()
  for (variable, value) in pairs {
    if not (0 <= variable < variable_count) { fail :out_of_range(variable) }
    if fixed.get(variable) == (not value) { fail :contradicted(variable) }
    fixed[variable] = value
  }

  PartialAssignment { variable_count, fixed }
}

// Whether one variable agrees is a coin flip that the processor can't predict, so this many are
// tested between branches.
const batch = 6

pub PartialAssignment is Drawable {
  Member = List<Bool>

  fn size(self) -> Nat {
    claim result.value() == big.power(2, @variable_count - @fixed.size)

    Nat.from_u64(1).shl(@variable_count - @fixed.size)
  }

  fn draw(self, edit rng: Rng) -> List<Bool> {
    claim @covers(result)

    var values = coin_flips(@variable_count, edit rng)
    for variable, value in @fixed { values[variable] = value }
    values
  }

  fn has(self, values: List<Bool>) -> Bool {
    claim result == @covers(values)

    if values.size != @variable_count { return false }

    var agrees = true, tested = 0
    for variable, value in @fixed {
      agrees &= values[variable] == value
      tested += 1
      if tested % batch == 0 and not agrees { return false }
    }

    agrees
  }

  fn has_given_clues(self, values: List<Bool>, edit clues: Clues) -> Bool {
    claim result == @covers(values)

    values.size == @variable_count
      and meets_all(
        @fixed.size,
        edit clues,
        batch,
        at => values[@fixed.key_at(at)] == @fixed.value_at(at),
      )
  }
}

pub PartialAssignment is Nestable {
  // The more variables a set fixes, the fewer members it has.
  fn is_inside(self, other: PartialAssignment) -> Bool {
    claim if result {
      every values: [Bool] {
        if @covers(values) { other.covers(values) }
      }
    }

    claim if not result {
      @covers(@member_avoiding(other)) and not other.covers(@member_avoiding(other))
    }

    other.variable_count == @variable_count
      and other.fixed.all((variable, value) => @fixed.get(variable) == value)
  }
}

// A positive coordinate stands for true, and any other for false. So every point stands for some
// assignment, and a free variable needs no side.
pub PartialAssignment is BoxLike {
  fn block(self) -> Block {
    // A search follows the order of the sides, so equal sets have to list theirs alike.
    variables = @fixed.keys().sorted()
    var sides = Map<Int, Side>()
    for done, variable in variables {
      invariant every at, side in sides { @fixed.has(at) and side == side_for(@fixed[at]) }
      invariant every at in variables[..done] { sides.has(at) }

      sides[variable] = side_for(@fixed[variable])
    }

    Block(@variable_count, sides)
  }

  fn member_at(point: [Int]) -> List<Bool> { point.map(coordinate => coordinate > 0) }

  spec fn contains(self, values: List<Bool>) -> Bool { @covers(values) }
  spec fn member_for(point: [Int]) -> List<Bool> { point.map(coordinate => coordinate > 0) }
  spec fn point_for(values: List<Bool>) -> [Int] { values.map(value => Int(value)) }
}

fn side_for(value: Bool) -> Side {
  if value {
    Side { low: 1, high: Int.max_value() }
  } else {
    Side { low: Int.min_value(), high: 0 }
  }
}

// What it means for a full assignment to be a member.
pub spec fn PartialAssignment.covers(self, values: [Bool]) -> Bool {
  values.size == @variable_count and every variable, value in @fixed { values[variable] == value }
}

// A member that disagrees with the other set wherever it's free to.
spec fn PartialAssignment.member_avoiding(self, other: PartialAssignment) -> [Bool] {
  range_list(0, @variable_count)
    .map(variable => @fixed.get(variable) else (other.fixed.get(variable) == false))
}

// Uses all 64 bits of each random number.
fn coin_flips(count: Size, edit rng: Rng) -> List<Bool> {
  claim result.size == count

  var flips = List.filled(count, false)
  for start in 0..count by 64 {
    bits = rng.next()
    for offset in 0..min(64, count - start) { flips[start + offset] = ((bits >> offset) & 1) == 1 }
  }

  flips
}
