// The unions that the tests of several exact answers share, and the limits to try them at.
import random { Rng }
import ../assignments { PartialAssignment }
import ../boxes { Box }
import ../helpers { Below, assignment_of, box_of, every_int }
import ../overlap { Union, WorkLimit, default_work_limit }

// These run from too few steps for any split to enough for all of them.
pub const rising_limits: List<WorkLimit> = [0, 3, 10, 30, 100, 300, default_work_limit]

pub fn intervals(ranges: [(Int, Int)]) -> Union<Box> { Union(ranges.map(range => Box([range]))) }

// Together these have every point of three axes but [7, 7, 7].
pub fn all_but_sevens() -> List<Box> {
  List.filled_by(6, at => {
    var sides = [every_int; 3]
    sides[at / 2] = if at % 2 == 0 { (Int.min_value(), 6) } else { (8, Int.max_value()) }
    Box(sides)
  })
}

const every_address = (0, 4_294_967_295)

pub fn port_rules() -> Union<Box> {
  Union([(0, 65_535), (0, 21), (23, 65_535)].map(ports => Box([every_address, ports])))
}

pub fn five_intervals() -> Union<Box> { intervals([(0, 9), (10, 19), (5, 14), (0, 4), (15, 19)]) }

// Each says that one of three variables is true and another is false.
pub fn six_pairs() -> Union<PartialAssignment> {
  pairs = [(0, 1), (1, 2), (2, 0), (1, 0), (2, 1), (0, 2)]
  Union(pairs.map(((yes, no)) => PartialAssignment(1000, [(yes, true), (no, false)])))
}

pub fn copies_and_a_square() -> Union<Box> {
  Union([Box([(0, 9)]), Box([(0, 9)]), Box([(0, 9), (0, 9)])])
}

// Sets 0 to 399 tile a square, row by row. Set 400 is all of it but its rim.
pub fn tiled_square() -> Union<Box> {
  tiles = List.filled_by(400, tile => {
    Box([tile / 20, tile % 20].map(at => (at * 1_000_000, at * 1_000_000 + 999_999)))
  })

  Union(tiles + [Box([(1, 19_999_998); 2])])
}

pub fn is_inner_tile(tile: Int) -> Bool { 0 < tile / 20 < 19 and 0 < tile % 20 < 19 }

// Generated unions are small enough to list every case. A few of their sets are shorter.
pub data SmallBox { ends: [(Below<4>, Below<4>); 2], kind: Below<4> }
pub data SmallAssignment { fixed: Map<Below<4>, Bool>, kind: Below<4> }

pub fn boxes_of(small: [SmallBox]) -> Union<Box> {
  Union(small.map(box => box_of(if box.kind == 3 { box.ends[..1] } else { box.ends[..] })))
}

pub fn assignments_of(small: [SmallAssignment]) -> Union<PartialAssignment> {
  Union(small.map(set => {
    if set.kind == 3 {
      PartialAssignment(1, [(0, set.fixed.has(0))])
    } else {
      assignment_of(set.fixed)
    }
  }))
}

// Generated lists often nest, which needs no search. These mostly cover each other only in groups.
pub fn tangled_boxes(edit rng: Rng) -> Union<Box> {
  Union(List.filled_by(16, _ => Box(List.filled_by(3, _ => {
    low = rng.below(3)
    (low, low + rng.between(1, 2))
  }))))
}

pub fn tangled_assignments(edit rng: Rng) -> Union<PartialAssignment> {
  Union(List.filled_by(20, _ => {
    variables = rng.sample([0, 1, 2, 3, 4, 5], 3)
    PartialAssignment(6, variables.map(variable => (variable, rng.chance(0.5))))
  }))
}
