// Finds the sets that are contained in another.
import ./overlap { Nestable }

pub data Redundancy { set: Int, inside: Int }

pub fn find_redundant<S: Nestable>(sets: [S]) -> List<Redundancy> {
  claim every found in result { 0 <= found.set < sets.size and 0 <= found.inside < sets.size }
  claim if nests_consistently(sets) {
    every found in result {
      sets[found.set].is_inside(sets[found.inside]) and is_outermost(sets, found.inside)
    }
  }

  claim if nests_consistently(sets) {
    every index in 0..sets.size { is_reported(result, index) == not is_outermost(sets, index) }
  }

  var found = List<Redundancy>()
  for set in 0..sets.size {
    inside = outermost_around(sets, set)
    if inside != set { found.push(Redundancy { set, inside }) }
  }

  found
}

// Returns a set that contains this one and that nothing supersedes, which may be this one. One pass
// is enough, since a set that supersedes the answer would have superseded each earlier candidate.
fn outermost_around<S: Nestable>(sets: [S], index: Int) -> Int {
  require 0 <= index < sets.size
  claim 0 <= result < sets.size
  claim if nests_consistently(sets) {
    sets[index].is_inside(sets[result]) and is_outermost(sets, result)
  }

  claim if is_outermost(sets, index) { result == index }

  var outermost = index
  for other in 0..sets.size {
    if supersedes(sets, other, outermost) { outermost = other }
  }

  outermost
}

// Whether one set contains another, and is either larger or listed earlier.
pub fn supersedes<S: Nestable>(sets: [S], outer: Int, inner: Int) -> Bool {
  sets[inner].is_inside(sets[outer]) and (outer < inner or not sets[outer].is_inside(sets[inner]))
}

pub spec fn is_reported(report: [Redundancy], index: Int) -> Bool {
  any found in report { found.set == index }
}

// Any set that contains this one is an equal one, and isn't listed earlier.
pub spec fn is_outermost<S: Nestable>(sets: [S], index: Int) -> Bool {
  every at, other in sets {
    if sets[index].is_inside(other) { other.is_inside(sets[index]) and index <= at }
  }
}

// This holds whenever `is_inside` is right.
pub spec fn nests_consistently<S: Nestable>(sets: [S]) -> Bool {
  every a in sets {
    a.is_inside(a) and every b in sets {
      every c in sets {
        if a.is_inside(b) and b.is_inside(c) { a.is_inside(c) }
      }
    }
  }
}
