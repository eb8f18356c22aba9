// What trimming's stages promise each other, and why that makes its answer true and fair.
//
// A project that adds this package proves these with no saved proof to help, so each step about
// members is a small lemma. test/prove_deps.sh checks that.
part of trimming

// The indexes are those of real sets, and each needed set's point is its own.
spec fn Stage.is_true<S: BoxLike>(self, sets: [S]) -> Bool {
  ascends(@left)
    and (every index in @left { 0 <= index < sets.size })
    and every index, point in @needed { is_only_in(S.member_for(point), index, @left, sets) }
}

// Each of these sets was deleted, is needed or is undecided.
spec fn Stage.has_tried(self, tried: [Int]) -> Bool {
  every index in tried {
    @needed.has(index) or @undecided.has(index) or not @left.has(index)
  }
}

// Whether a stage tried just the named sets, and left all of the others.
spec fn retires<S: BoxLike>(retired: Stage, named: [Int], sets: [S]) -> Bool {
  retired.has_tried(named)
    and (every index in retired.undecided { named.has(index) })
    and every index in 0..sets.size { named.has(index) or retired.left.has(index) }
}

// Whether a stage covers all that retiring left, apart from the undecided sets, and without those.
spec fn trims_after<S: BoxLike>(trimmed: Stage, retired: Stage, sets: [S]) -> Bool {
  trimmed.has_tried(trimmed.left)
    and (every index in trimmed.left {
      retired.left.has(index) and not retired.undecided.has(index)
    })
    and every index in retired.left {
      retired.undecided.has(index) or is_covered(index, trimmed.left, sets)
    }
}

// Whether a trimming keeps just the sets that trimming left and the named ones that are undecided,
// for the reasons that the stages found.
spec fn keeps_what_is_left<Member>(
  trimming: Trimming<Member>,
  retired: Stage,
  trimmed: Stage,
) -> Bool {
  (every index in trimmed.left {
    any each in trimming.kept { each.set == index }
  })
    and every each in trimming.kept {
      (trimmed.left.has(each.set) or retired.undecided.has(each.set))
        and follows_stages(each.set, each.reason, retired, trimmed)
    }
}

// A named set that reached the limit is undecided. Any other is needed if retiring found it so, or
// if trimming did and no named set is undecided.
spec fn follows_stages<Member>(
  set: Int,
  reason: Reason<Member>,
  retired: Stage,
  trimmed: Stage,
) -> Bool {
  if retired.undecided.has(set) { return reason is :undecided }
  if retired.needed.has(set) or (trimmed.needed.has(set) and retired.undecided.is_empty()) {
    reason is :needed(_)
  } else {
    true
  }
}

spec fn covers_all<S: BoxLike>(by: [Int], indexes: [Int], sets: [S]) -> Bool {
  every index in indexes { is_covered(index, by, sets) }
}

spec fn covers_everything<S: BoxLike>(by: [Int], sets: [S]) -> Bool {
  every index in 0..sets.size { is_covered(index, by, sets) }
}

proof fn covers_in_turn<S: BoxLike>(first: [Int], second: [Int], third: [Int], sets: [S]) {
  require covers_all(first, second, sets) and covers_all(second, third, sets)
  claim covers_all(first, third, sets)
}

proof fn nothing_is_lost<S: BoxLike>(kept: [Int], retired: Stage, trimmed: Stage, sets: [S]) {
  require covers_everything(retired.left, sets) and trims_after(trimmed, retired, sets)
  require every index in retired.left {
    if retired.undecided.has(index) or trimmed.left.has(index) { kept.has(index) }
  }

  claim loses_nothing(kept, sets)
}

// As in `trim`, `retire` is the caller's list, and `named` is the same indexes in order.
proof fn retires_fairly<S: BoxLike>(
  trimming: Trimming<S.Member>,
  retired: Stage,
  trimmed: Stage,
  named: [Int],
  retire: [Int],
  sets: [S],
) {
  require every index in 0..sets.size { named.has(index) == retire.has(index) }
  require retired.is_true(sets) and retires(retired, named, sets)
  require trimmed.is_true(sets) and trims_after(trimmed, retired, sets)
  require is_true_trimming(trimming, sets) and keeps_what_is_left(trimming, retired, trimmed)
  claim is_fair_retirement(trimming, retire, sets)

  // Every unnamed set was still there when retiring found a named one to be needed.
  prove every index, point in retired.needed { not is_replaced(index, retire, sets) } by {
    is_not_replaced(S.member_for(point), index, retire, retired.left, sets)
  }

  // The unnamed sets are covered by what trimming left, and any named set among that is needed.
  prove every index in trimmed.left { retired.needed.has(index) or not retire.has(index) }
  prove every index in 0..sets.size { retire.has(index) or is_covered(index, trimmed.left, sets) }
}

proof fn is_not_replaced<S: BoxLike>(
  member: S.Member,
  index: Int,
  named: [Int],
  left: [Int],
  sets: [S],
) {
  require is_only_in(member, index, left, sets)
  require every other in 0..sets.size { named.has(other) or left.has(other) }
  claim not is_replaced(index, named, sets)
}
