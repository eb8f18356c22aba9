// These only serve trimming's proofs. A project that adds this package proves them with no saved
// proof to help, so each step about members is a small lemma. test/prove_deps.sh checks that.
part of trimming

// Whether a trimming keeps just the sets that are left, as needed if they have a point.
spec fn words<Member>(trimming: Trimming<Member>, thinned: Thinned) -> Bool {
  opaque

  trimming.kept.size == thinned.left.size
    and (every at, each in trimming.kept {
      each.set == thinned.left[at] and (each.reason is :needed(_)) == thinned.gaps.has(each.set)
    })
}

proof fn covers_in_turn<S: BoxLike>(first: [Int], second: [Int], third: [Int], sets: [S]) {
  require covers_all(first, second, sets) and covers_all(second, third, sets)
  claim covers_all(first, third, sets)
}

proof fn covers_with_more<S: BoxLike>(
  left: [Int],
  whole: [Int],
  by: [Int],
  part: [Int],
  sets: [S],
) {
  require covers_all(by, part, sets) and every index in by { left.has(index) }
  require every index in whole { part.has(index) or left.has(index) }
  claim covers_all(left, whole, sets)
}

proof fn retires_fairly<S: BoxLike>(
  trimming: Trimming<S.Member>,
  thinned: Thinned,
  reliable: [Int],
  named: [Int],
  sets: [S],
) {
  require is_true_trimming(trimming, sets) and words(trimming, thinned)
  require every index in thinned.left {
    if thinned.gaps.has(index) { not is_replaced(index, named, sets) }
  }

  require every index in reliable {
    thinned.left.has(index) and (thinned.gaps.has(index) or not named.has(index))
  }

  require every index in 0..sets.size { named.has(index) or is_covered(index, reliable, sets) }
  claim is_fair_retirement(trimming, named, sets)
}

proof fn nothing_is_lost<S: BoxLike>(kept: [Int], sets: [S]) {
  require every index in 0..sets.size { is_covered(index, kept, sets) }
  claim loses_nothing(kept, sets)
}

proof fn is_not_replaced<S: BoxLike>(
  member: S.Member,
  index: Int,
  named: [Int],
  left: [Int],
  sets: [S],
) {
  require is_only_in(member, index, left, sets)
  require every other in 0..sets.size { named.has(other) or left.has(other) }
  claim not is_replaced(index, named, sets)
}
