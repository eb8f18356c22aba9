// Reads and checks a trimming, for the tests with and without named sets.
import ../overlap { BoxLike, Union, WorkLimit, default_work_limit }
import ./listing { alone_has, indexes_of, is_plainly_covered }
import ./trimming { Trimming }

pub fn kept_in<Member>(trimming: Trimming<Member>) -> List<Int> {
  trimming.kept.map(each => each.set)
}

pub fn undecided_in<Member>(trimming: Trimming<Member>) -> List<Int> {
  trimming.kept.filter_map(each => if each.reason is :undecided { each.set } else { none })
}

// Whether each set that's kept as needed has a member that no other kept set has.
pub fn has_true_members<S: BoxLike>(sets: [S], trimming: Trimming<S.Member>) -> Bool {
  kept = kept_in(trimming)
  trimming.kept.all(each => match each.reason {
    :needed(member) => alone_has(sets, each.set, kept, member)
    :undecided => true
  })
}

// Whether just these sets are kept, and all are truly needed.
pub fn keeps_as_needed<S: BoxLike>(
  union: Union<S>,
  trimming: Trimming<S.Member>,
  kept: [Int],
) -> Bool {
  kept_in(trimming) == kept
    and undecided_in(trimming).is_empty()
    and has_true_members(union.sets, trimming)
}

// What a planner relies on at any limit, however trimming goes about it.
pub fn expect_harmless<S: BoxLike>(
  sets: [S],
  trimming: Trimming<S.Member>,
  named: [Int],
  limit: WorkLimit,
  cases: [S.Member],
) {
  (kept, undecided) = (kept_in(trimming), undecided_in(trimming))
  expect trimming.deleted == indexes_of(sets).filter(index => not kept.has(index))
  expect has_true_members(sets, trimming)
  expect limit < default_work_limit or undecided.is_empty()

  // No case is lost, and no unnamed set goes on account of a named one that's undecided.
  reliable = kept.filter(index => not (named.has(index) and undecided.has(index)))
  for set in trimming.deleted {
    expect is_plainly_covered(sets, set, if named.has(set) { kept } else { reliable }, cases)
  }

  // No named set is called needed where the unnamed ones do its job.
  unnamed = indexes_of(sets).filter(index => not named.has(index))
  for set in named.filter(index => kept.has(index)) {
    expect not unnamed.any(other => sets[set].is_inside(sets[other]))
    expect undecided.has(set) or not is_plainly_covered(sets, set, unnamed, cases)
  }
}
