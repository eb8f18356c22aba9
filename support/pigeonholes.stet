// A union that's hard to search, for both the tests and the scripts.
import ../assignments { PartialAssignment }

// Every assignment is in one of these sets, since the pigeons are one more than the holes. Showing
// that by splitting takes a number of steps that grows as the factorial of the holes.
pub fn pigeonholes(holes: Size) -> List<PartialAssignment> {
  variable_count = (holes + 1) * holes
  var sets = List<PartialAssignment>()
  for pigeon in 0..=holes {
    homeless = List.filled_by(holes, hole => (holes * pigeon + hole, false))
    sets.push(PartialAssignment(variable_count, homeless))
  }

  for hole in 0..holes {
    for second in 0..=holes {
      for first in 0..second {
        sharing = [(holes * first + hole, true), (holes * second + hole, true)]
        sets.push(PartialAssignment(variable_count, sharing))
      }
    }
  }

  sets
}
