// This file is only here for its proofs. It states the rules on redundancy for each built-in kind
// of set, in terms of the sets' members.
import ./assignments { PartialAssignment }
import ./boxes { Box }
import ./nesting { is_reported }
import ./overlap { Redundancy, Union }

pub fn redundant_boxes(union: Union<Box>) -> List<Redundancy> {
  spec sets = union.sets

  // Of two boxes where one is inside the other, the inner one is reported, or the later if equal.
  claim every inner, a in sets {
    every outer, b in sets {
      if a.is_inside(b) and (outer < inner or not b.is_inside(a)) { is_reported(result, inner) }
    }
  }

  // Deleting all the reported boxes loses no point.
  claim every found in result {
    not is_reported(result, found.inside) and every point: [Int] {
      if sets[found.set].covers(point) { sets[found.inside].covers(point) }
    }
  }

  union.redundant_sets()
}

// The same two rules, for partial assignments.
pub fn redundant_assignments(union: Union<PartialAssignment>) -> List<Redundancy> {
  spec sets = union.sets

  claim every inner, a in sets {
    every outer, b in sets {
      if a.is_inside(b) and (outer < inner or not b.is_inside(a)) { is_reported(result, inner) }
    }
  }

  claim every found in result {
    not is_reported(result, found.inside) and every values: [Bool] {
      if sets[found.set].covers(values) { sets[found.inside].covers(values) }
    }
  }

  union.redundant_sets()
}
