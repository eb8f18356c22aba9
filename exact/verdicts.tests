import random
import ../boxes { Box }
import ../helpers { every_int }
import ../overlap { Union, default_work_limit }
import ./listing {
  alone_has, every_assignment, every_point, indexes_of, is_inside_one, is_plainly_covered, rows_of,
  tangled_points,
}
import ./samples {
  SmallAssignment, SmallBox, all_but_sevens, assignments_of, boxes_of, copies_and_a_square,
  five_intervals, intervals, is_inner_tile, port_rules, rising_limits, six_pairs,
  tangled_assignments, tangled_boxes, tiled_square,
}

fn expect_right_verdicts<S: BoxLike>(union: Union<S>, cases: [S.Member]) {
  sets = union.sets
  is_nested = List.filled_by(sets.size, index => {
    is_inside_one(sets[index], sets[..index], cases)
      or is_inside_one(sets[index], sets[index + 1..], cases)
  })

  var must_decide = copy is_nested
  for limit in rising_limits {
    verdicts = union.verdicts(limit)
    expect verdicts.size == sets.size
    for index, verdict in verdicts {
      match verdict {
        :needed(member) => expect alone_has(sets, index, indexes_of(sets), member)
        :covered(by) => {
          expect by.is_sorted() and not by.has(index) and is_plainly_covered(sets, index, by, cases)
          expect (by.size == 1) == is_nested[index]
          for at in 0..by.size {
            expect not is_plainly_covered(sets, index, by[..at] + by[at + 1..], cases)
          }
        }
        :undecided => expect not must_decide[index] and limit < default_work_limit
      }

      must_decide[index] = verdict is not :undecided
    }
  }
}

test "the verdicts on boxes agree with their listed points" (small: List<SmallBox>) {
  expect_right_verdicts(boxes_of(small), every_point())
}

test "the verdicts on assignments agree with their listed members" (small: List<SmallAssignment>) {
  expect_right_verdicts(assignments_of(small), every_assignment())
}

test "the verdicts on tangled sets agree with their listed members" (seed: Int) {
  var rng = random.new(seed)
  expect_right_verdicts(tangled_boxes(edit rng), tangled_points())
  expect_right_verdicts(tangled_assignments(edit rng), rows_of(6))
}

test "a rule for all ports is needed for the one port that the others leave out" {
  verdicts = port_rules().verdicts()
  expect verdicts[0] is :needed([address, 22]) and 0 <= address <= 4_294_967_295
  expect verdicts[1..] == [:covered([0]), :covered([0])]
  expect port_rules().verdicts(0)[1..] == [:covered([0]), :covered([0])]
}

test "sets can cover each other" {
  expect five_intervals().verdicts()
    == [:covered([2, 3]), :covered([2, 4]), :covered([0, 1]), :covered([0]), :covered([1])]
}

test "assignments can be covered though none is redundant" {
  expect six_pairs().redundant_sets().is_empty()
  expect six_pairs().verdicts() == [[4, 5], [3, 5], [3, 4], [1, 2], [0, 2], [0, 1]].map(
    by => Verdict<List<Bool>>.covered(by.list())
  )
}

test "equal sets cover each other, and a set of another length is needed" {
  union = copies_and_a_square()
  verdicts = union.verdicts()
  expect verdicts[..2] == [:covered([1]), :covered([0])]
  expect verdicts[2] is :needed(point) and union.sets[2].has(point)
}

test "a set is needed for one point among 2^192" {
  expect Union([Box([every_int; 3])].list() + all_but_sevens()).verdicts()[0] == :needed([7, 7, 7])
}

test "a verdict can name 400 sets" {
  union = tiled_square()
  verdicts = union.verdicts()
  expect verdicts[400] == :covered(List.filled_by(400, tile => tile))
  for tile in 0..400 {
    if is_inner_tile(tile) {
      expect verdicts[tile] == :covered([400])
    } else {
      expect verdicts[tile] is :needed(point)
        and alone_has(union.sets, tile, indexes_of(union.sets), point)
    }
  }
}

test "a set with no axes has one member" {
  expect Union([Box([])]).verdicts(0) == [:needed([])]
  expect Union([Box([]), Box([])]).verdicts(0) == [:covered([1]), :covered([0])]
  expect intervals([]).verdicts().is_empty()
}
