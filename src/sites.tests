// Made-up drill sites, for other modules' tests.
import random
import ./catalog { Core, Digest }
import ./marks { Mark, MarkKind }
import ./metres { Distance, Metres }
import ./ties { Point, Tie, find_conflict }

pub fn core(hole: Str, top: Distance, length: Distance) -> Core {
  digest = Digest { sum: [0; 32] }
  Core { name: "c", hole, top, length, sample_count: 0, file: digest, index: digest }
}

pub fn tie(core: Size, offset: Distance, other_core: Size, other_offset: Distance) -> Tie {
  Tie { number: 0, a: Point { core, offset }, b: Point { core: other_core, offset: other_offset } }
}

pub fn mark(kind: MarkKind, core: Size, from: Distance, to: Distance) -> Mark {
  Mark { number: 0, kind, core, from, to, reason: "" }
}

pub type Hole = a | b | c
pub type Top = Int where 0 <= it <= 20
pub type Length = Int where 1 <= it <= 9
pub data Drilled { hole: Hole, top: Top, length: Length }
pub data Pick { core: u8, offset: u8 }

// A small site. Its numbers are few, so they often meet.
pub data Site { drilled: List<Drilled>, picks: List<(Pick, Pick)> }

pub fn Site.cores(self) -> List<Core> {
  @drilled.first_items(8)
    .map(each => core(each.hole.name, Distance(each.top), Distance(each.length)))
}

pub fn Site.point(self, pick: Pick) -> Point {
  core = Int(pick.core) % min(@drilled.size, 8)
  Point { core, offset: Distance(Int(pick.offset) % (@drilled[core].length + 1)) }
}

// The picks that would be accepted as ties.
pub fn Site.ties(self) -> List<Tie> {
  var ties = List<Tie>()
  if @drilled.is_empty() { return ties }
  for (first, second) in @picks {
    (a, b) = (@point(first), @point(second))
    if a != b and find_conflict(ties, a, b) is none {
      ties.push(Tie { number: ties.size + 1, a, b })
    }
  }

  ties
}

// A mark from one pick down to another offset of its core.
pub data PickedMark { kind: MarkKind, pick: Pick, other_offset: u8 }

// The picked marks that would be accepted, since they aren't empty.
pub fn Site.marks(self, picked_marks: [PickedMark]) -> List<Mark> {
  var marks = List<Mark>()
  for PickedMark { kind, pick, other_offset } in picked_marks {
    (a, b) = (@point(pick), @point(Pick { ..pick, offset: other_offset }))
    if a != b {
      made = mark(kind, a.core, min(a.offset, b.offset), max(a.offset, b.offset))
      marks.push(Mark { ..made, number: marks.size + 1 })
    }
  }

  marks
}

// Ties between any two of some level cores, which agree but don't add up. Each is below the last in
// both its cores, by up to one of `steps`, in micrometres.
pub fn tangle(
  core_count: Size,
  tie_count: Size,
  steps: [Int],
  seed: Int,
) -> (List<Core>, List<Tie>) {
  var rng = random.new(seed), offsets = List.filled(core_count, Metres(0)), ties = List<Tie>()
  for _ in 0..tie_count {
    a = rng.below(core_count)
    b = (a + 1 + rng.below(core_count - 1)) % core_count
    for id in [a, b] {
      offsets[id] += Metres.units(1 + rng.below(steps[rng.below(steps.size)]))
    }

    ties.push(tie(a, offsets[a], b, offsets[b]))
  }

  (offsets.map(offset => core("A", 0, offset + 1)), ties)
}
