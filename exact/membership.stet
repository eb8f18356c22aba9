// The terms that the exact answers are claimed in: the caller's own sets, and their members.
import ../blocks { BoxLike }

pub spec fn is_in_set<S: BoxLike>(member: S.Member, sets: [S], index: Int) -> Bool {
  0 <= index < sets.size and sets[index].contains(member)
}

pub spec fn is_in_any<S: BoxLike>(member: S.Member, sets: [S]) -> Bool {
  any set in sets { set.contains(member) }
}

pub spec fn is_only_in<S: BoxLike>(member: S.Member, index: Int, among: [Int], sets: [S]) -> Bool {
  opaque

  is_in_set(member, sets, index)
    and every other in among { other == index or not is_in_set(member, sets, other) }
}

// Whether the sets at `by` together have every member of this one.
pub spec fn is_covered<S: BoxLike>(index: Int, by: [Int], sets: [S]) -> Bool {
  opaque

  every member: S.Member {
    if is_in_set(member, sets, index) {
      any other in by { is_in_set(member, sets, other) }
    }
  }
}
