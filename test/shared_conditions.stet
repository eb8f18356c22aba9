// Times the estimates on rules that share a long condition, which mustn't matter wherever it is.
import big { Nat }
import overlap { Union }
import random
import overlap/assignments { PartialAssignment }

data Wrong { what: Text }

fn time_of(work: fn() fails Wrong) -> Duration {
  start = Clock.monotonic()
  work()
  Clock.monotonic() - start
}

// Each way has to take about as long as the first. A busy machine can only slow one down, so it
// gets three tries.
fn check_times(title: Str, ways: Size, work: fn(Int) fails Wrong) {
  first = time_of(() => work(0))
  Console.print("{title}, way 0: {first.ms()} ms")
  for way in 1..ways {
    is_quick = [1, 2, 3].any(_ => {
      took = time_of(() => work(way))
      Console.print("{title}, way {way}: {took.ms()} ms")
      took < first * 3 + 100ms
    })

    if not is_quick {
      fail Wrong { what: "{title}: way {way} is much slower than way 0" }
    }
  }
}

// Each set fixes variables 0 to 407. Those in `digits` spell its index, and the others are true.
fn numbered_sets(digits: [Int], is_written_last: Bool) -> Union<PartialAssignment> {
  common = List.filled_by(408, at => (at, true)).filter(((at, _)) => not digits.has(at))
  Union(List.filled_by(256, index => {
    own = List.filled_by(8, bit => (digits[bit], (index >> bit) % 2 == 1))
    PartialAssignment(1000, if is_written_last { common[..] + own } else { own + common[..] })
  }))
}

fn check_numbered_sets() {
  unions = [(0, 1), (400, 1), (25, 51)].flat_map(((first, gap)) => {
    digits = List.filled_by(8, bit => first + gap * bit)
    [false, true].map(is_written_last => numbered_sets(digits, is_written_last))
  })

  check_times("numbered sets", unions.size, way => {
    var rng = random.new(1)
    contributions = unions[way].estimate_contributions(edit rng)
    if contributions.any(each => each.value != Nat.from_u64(1).shl(592)) {
      fail Wrong { what: "a numbered set's contribution isn't 2^592" }
    }

    if unions[way].estimate_size(edit rng).value != Nat.from_u64(1).shl(600) {
      fail Wrong { what: "the size of the numbered sets isn't 2^600" }
    }
  })
}

fn main() { check_numbered_sets() }
