// Answers questions about sets the slow way, by listing every case, and with none of the search.
import ../overlap { BoxLike }

pub fn every_point() -> List<List<Int>> {
  List.filled_by(4, x => [x].list()) + List.filled_by(16, cell => [cell % 4, cell / 4].list())
}

pub fn tangled_points() -> List<List<Int>> {
  List.filled_by(125, cell => [cell % 5, cell / 5 % 5, cell / 25].list())
}

pub fn rows_of(variable_count: Size) -> List<List<Bool>> {
  List.filled_by(1 << variable_count, row => {
    List.filled_by(variable_count, variable => (row >> variable) % 2 == 1)
  })
}

pub fn every_assignment() -> List<List<Bool>> { rows_of(1) + rows_of(4) }

pub fn indexes_of<S>(sets: [S]) -> List<Int> { List.filled_by(sets.size, index => index) }

pub fn any_has<S: BoxLike>(sets: [S], member: S.Member) -> Bool { sets.any(set => set.has(member)) }

pub fn is_inside<S: BoxLike>(set: S, other: S, cases: [S.Member]) -> Bool {
  cases.all(case => not set.has(case) or other.has(case))
}

pub fn is_inside_one<S: BoxLike>(set: S, others: [S], cases: [S.Member]) -> Bool {
  others.any(other => is_inside(set, other, cases))
}

pub fn is_plainly_covered<S: BoxLike>(sets: [S], index: Int, by: [Int], cases: [S.Member]) -> Bool {
  cases.all(case => not sets[index].has(case) or by.any(other => sets[other].has(case)))
}

// Whether, of the sets at `among`, just this one has the member.
pub fn alone_has<S: BoxLike>(sets: [S], index: Int, among: [Int], member: S.Member) -> Bool {
  among.filter(other => sets[other].has(member)) == [index]
}

// Whether another set has all of this one's cases, and has more or is listed earlier.
pub fn is_plainly_redundant<S: BoxLike>(sets: [S], index: Int, cases: [S.Member]) -> Bool {
  is_inside_one(sets[index], sets[..index], cases) or sets.any(other => {
    is_inside(sets[index], other, cases) and not is_inside(other, sets[index], cases)
  })
}

// Tries sets from last to first, and deletes each whose cases are all in the others still there.
pub fn left_after_deleting<S: BoxLike>(
  sets: [S],
  tried: [Int],
  among: [Int],
  cases: [S.Member],
) -> List<Int> {
  var left = copy among
  for set in tried.reversed() {
    others = left.filter(index => index != set)
    if is_plainly_covered(sets, set, others, cases) { left = others }
  }

  left
}
