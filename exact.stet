// The answers that are exact, or else undecided. Each searches one set at a time, and gives every
// set the whole work limit.
import ./blocks { Block, BoxLike }
import ./search { search }

pub type WorkLimit = Int where it >= 0

// What one union has that another lacks: this member at least, or nothing at all.
pub type Difference<Member> = member(Member) | nothing | undecided

pub data Comparison<Member> { only_here: Difference<Member>, only_there: Difference<Member> }

// Looks for a member of `sets` that's in none of `others`.
pub fn difference<S: BoxLike>(sets: [S], others: [S], limit: WorkLimit) -> Difference<S.Member> {
  blocks = blocks_of(others)
  indexes = List.filled_by(others.size, index => index)
  var is_settled = true
  for set in sets {
    var steps_left: Int = limit
    match search(set.block(), blocks, indexes, edit steps_left) {
      :gap(point) => return :member(S.member_at(point))
      :covered(_) => {}
      :undecided => is_settled = false  // A later set may still show a difference.
    }
  }

  if is_settled { :nothing } else { :undecided }
}

fn blocks_of<S: BoxLike>(sets: [S]) -> List<Block> { sets.map(set => set.block()) }
