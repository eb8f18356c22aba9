// Looks for a member that one union has and another lacks.
import ../blocks { BoxLike }
import ../indexes { indexes_below }
import ../steps { WorkLimit }
import ./membership { is_in_any }
import ./searcher { Searcher }

// What one union has that another lacks: this member at least, or nothing at all.
pub type Difference<Member> = member(Member) | nothing | undecided

pub data Comparison<Member> { only_here: Difference<Member>, only_there: Difference<Member> }

pub spec fn is_true_difference<S: BoxLike>(
  difference: Difference<S.Member>,
  sets: [S],
  others: [S],
) -> Bool {
  match difference {
    :member(member) => is_in_any(member, sets) and not is_in_any(member, others)
    :nothing => every member: S.Member {
      if is_in_any(member, sets) { is_in_any(member, others) }
    }
    :undecided => true
  }
}

// Looks for a member of `sets` that's in none of `others`.
pub fn difference<S: BoxLike>(sets: [S], others: [S], limit: WorkLimit) -> Difference<S.Member> {
  claim is_true_difference(result, sets, others)

  searcher = Searcher(others, limit)
  indexes = indexes_below(others.size)
  var is_settled = true
  for at, set in sets {
    invariant if is_settled {
      every member: S.Member {
        if is_in_any(member, sets[..at]) { is_in_any(member, others) }
      }
    }

    match searcher.search_block(set.block(), indexes) {
      :gap(point) => return :member(S.member_at(point))
      :covered(_) => {}
      :undecided => is_settled = false  // A later set may still show a difference.
    }
  }

  if is_settled { :nothing } else { :undecided }
}
