// Finds the redundant sets, both for the report and for trimming. A set is redundant if another
// *supersedes* it: that one contains it, and is either larger or listed earlier.
import ./indexes { ascends, indexes_below, is_part_of }
import ./overlap { Nestable }

pub data Redundancy { set: Int, inside: Int }

// Returns where in `among` a set first supersedes this one, or none if it isn't redundant there.
fn find_superseder<S: Nestable>(set: Int, among: [Int], sets: [S]) -> Int? {
  require 0 <= set < sets.size
  claim (result is none) == is_outermost(set, among, sets)

  inner = sets[set]
  var at = 0  // Counting by hand takes fewer instructions here than `for at, other`.
  for other in among {
    outer = sets[other]
    if inner.is_inside(outer) and (other < set or not outer.is_inside(inner)) { return at }
    at += 1
  }

  none
}

// Leaves out the sets that would be reported if only those at `among` were listed.
pub fn without_redundant<S: Nestable>(among: [Int], sets: [S]) -> List<Int> {
  proved require ascends(among) and every index in among { 0 <= index < sets.size }
  proved require nests_consistently(sets)
  claim is_part_of(result, among)
  claim every index in among { result.has(index) == is_outermost(index, among, sets) }
  claim every index in among {
    any other in result { sets[index].is_inside(sets[other]) }
  }

  // A set that's left out needn't be asked again, since whatever supersedes it can stand in for it.
  var left = copy among, at = 0
  while at < left.size {
    invariant 0 <= at <= left.size and is_part_of(left, among)
    invariant every index in among { left.has(index) or not is_outermost(index, left, sets) }
    invariant every done in left[..at] { is_outermost(done, among, sets) }

    if find_superseder(left[at], left, sets) is none { at += 1 } else { left.remove(at) }
  }

  left
}

pub fn find_redundant<S: Nestable>(sets: [S]) -> List<Redundancy> {
  spec every_set = range_list(0, sets.size)

  claim every found in result { 0 <= found.set < sets.size and 0 <= found.inside < sets.size }
  claim if nests_consistently(sets) {
    every found in result {
      sets[found.set].is_inside(sets[found.inside]) and is_outermost(found.inside, every_set, sets)
    }
  }

  claim if nests_consistently(sets) {
    every index in 0..sets.size {
      is_reported(result, index) == not is_outermost(index, every_set, sets)
    }
  }

  all = indexes_below(sets.size)
  var found = List<Redundancy>()
  for set in 0..sets.size {
    invariant every each in found { each.set < set }

    inside = outermost_around(set, all, sets)
    if inside != set { found.push(Redundancy { set, inside }) }
  }

  found
}

// Returns a set that contains this one and that nothing supersedes, which may be this one. One pass
// is enough, since a set that supersedes the answer would have superseded each earlier candidate.
fn outermost_around<S: Nestable>(set: Int, among: [Int], sets: [S]) -> Int {
  require 0 <= set < sets.size
  claim 0 <= result < sets.size
  claim if nests_consistently(sets) {
    sets[set].is_inside(sets[result]) and is_outermost(result, among, sets)
  }

  claim if is_outermost(set, among, sets) { result == set }

  var outermost = set, passed = 0
  while find_superseder(outermost, among[passed..], sets) is some(at) {
    invariant if nests_consistently(sets) {
      sets[set].is_inside(sets[outermost]) and is_outermost(outermost, among[..passed], sets)
    }

    (outermost, passed) = (among[passed + at], passed + at + 1)
  }

  outermost
}

pub spec fn is_reported(report: [Redundancy], index: Int) -> Bool {
  any found in report { found.set == index }
}

// Of the sets at `among`, any that contains this one is an equal one, and isn't listed earlier.
pub spec fn is_outermost<S: Nestable>(index: Int, among: [Int], sets: [S]) -> Bool {
  0 <= index < sets.size and every at, other in sets {
    if among.has(at) and sets[index].is_inside(other) {
      other.is_inside(sets[index]) and index <= at
    }
  }
}

// This holds whenever `is_inside` is right.
pub spec fn nests_consistently<S: Nestable>(sets: [S]) -> Bool {
  every a in sets {
    a.is_inside(a) and every b in sets {
      every c in sets {
        if a.is_inside(b) and b.is_inside(c) { a.is_inside(c) }
      }
    }
  }
}
