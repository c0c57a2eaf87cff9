// Marks, by which people steer the splice.
import ./metres { Distance }
import ./ties { CoreId }

pub type MarkKind = exclude | prefer

// Keeps a core's sediment out of the splice, or puts it in, from offset `from` up to, but not
// including, offset `to`.
pub data Mark {
  number: Int,
  kind: MarkKind,
  core: CoreId,
  from: Distance,
  to: Distance,
  reason: Text,
} where from < to

// Whether they differ in nothing but their numbers.
pub fn Mark.is_same_as(self, other: Mark) -> Bool { self == Mark { ..other, number: @number } }

pub spec fn are_in_order(marks: [Mark]) -> Bool {
  every j in 0..marks.size {
    every i in 0..j { marks[i].number <= marks[j].number }
  }
}
