import ./models { is_consistent }

type SmallCore = Int where 0 <= it <= 3
type SmallOffset = Int where 0 <= it <= 3
data SmallPoint { core: SmallCore, offset: SmallOffset }

fn SmallPoint.point(self) -> Point { Point { core: @core, offset: Distance(@offset) } }

test "a tie is refused just when no order of layers fits it" (pairs: [(SmallPoint, SmallPoint)]) {
  var accepted = List<Tie>()
  for number, (a, b) in pairs {
    tie = Tie { number, a: a.point(), b: b.point() }
    conflict = find_conflict(accepted, tie.a, tie.b)
    expect (conflict is none) == is_consistent(accepted + [tie])
    if conflict is some(found) {
      // The ties that it blames are enough for the contradiction.
      expect not is_consistent(accepted.filter(t => found.tie_numbers.has(t.number)) + [tie])
    } else {
      accepted.push(tie)
    }
  }
}

test "a contradiction is found through a long chain of cores" {
  chain = List.filled_by(2_000, core => Tie {
    number: core,
    a: Point { core, offset: 8 },
    b: Point { core: core + 1, offset: 1 },
  })

  (first, last) = (Point { core: 0, offset: 8 }, Point { core: 2_000, offset: 0 })
  expect find_conflict(chain, last, first) is none
  expect find_conflict(chain, Point { ..last, offset: 1 }, first) is some(conflict)
    and conflict.upper == first
    and conflict.tie_numbers.size == 2_000
}
