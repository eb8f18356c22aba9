// A set that was cut in two, again and again, is settled however its pieces are ordered.
import random
import ../assignments { PartialAssignment }
import ../boxes { Box }
import ../overlap { Union }
import ./comparing { Comparison }
import ./trimming_checks { keeps_as_needed }

// The answers on the path to each leaf of a tree, from the first question down. It asks variable 0
// first, and after variable v it asks 2v + 1 if v is false, and 2v + 2 if it's true.
fn tree_paths(depth: Size) -> List<List<(Int, Bool)>> {
  List.filled_by(1 << depth, leaf => {
    List.filled_by(depth, level => {
      node = ((1 << depth) + leaf) >> (depth - 1 - level)
      (node / 2 - 1, node % 2 == 1)
    })
  })
}

// The leaves of a tree in which variable v has the number `numbers[v]`.
fn renumbered_tree(numbers: [Int]) -> List<PartialAssignment> {
  tree_paths(7).map(path => {
    PartialAssignment(254, path.reversed().map(((variable, value)) => (numbers[variable], value)))
  })
}

fn one_to(last: Size) -> List<Int> { List.filled_by(last, at => at + 1) }

test "a set is retired for the leaves of a tree, whichever way their pairs are written" {
  paths = [List<(Int, Bool)>()].list() + tree_paths(5)
  down = Union(paths.map(path => PartialAssignment(31, path)))
  up = Union(paths.map(path => PartialAssignment(31, path.reversed())))
  trimming = up.trim(retire: [0])
  expect trimming.deleted == [0] and keeps_as_needed(up, trimming, one_to(32))
  expect up.verdicts()[0] == :covered(one_to(32))
  expect down.trim(retire: [0]) == trimming and down.verdicts() == up.verdicts()
}

test "a box is retired for the leaves of a tree, whichever way the axes are numbered" {
  is_mirrored = each(false, true)
  union = Union(([List<(Int, Bool)>()].list() + tree_paths(5)).map(path => {
    var ranges = [(0, 99); 31]
    for (variable, value) in path {
      ranges[if is_mirrored { 30 - variable } else { variable }] = if value {
        (50, 99)
      } else {
        (0, 49)
      }
    }

    Box(ranges)
  }))

  trimming = union.trim(retire: [0])
  expect trimming.deleted == [0] and keeps_as_needed(union, trimming, one_to(32))
}

test "two trees on different variables are compared, however those are numbered" {
  var numbers = List.filled_by(254, variable => variable), rng = random.new(1)
  if each(false, true) { rng.shuffle(edit numbers) }
  (here, there) = (Union(renumbered_tree(numbers[..127])), renumbered_tree(numbers[127..]))
  expect here.compare(Union(there)) == Comparison { only_here: :nothing, only_there: :nothing }

  comparison = here.compare(Union(there[..127]))
  expect comparison.only_there == :nothing
  expect comparison.only_here is :member(values)
    and [127, 129, 133, 141, 157, 189, 253].all(variable => values[numbers[variable]])
}

test "a square is compared with its pieces in few steps, by splitting at their seams" {
  pieces = Union([
    Box([(1, 3), (0, 8)]),
    Box([(4, 9), (1, 9)]),
    Box([(0, 3), (9, 9)]),
    Box([(0, 0), (0, 8)]),
    Box([(4, 9), (0, 0)]),
  ])

  expect Union([Box([(0, 9), (0, 9)])]).compare(pieces, 100)
    == Comparison { only_here: :nothing, only_there: :nothing }
}
