// Everything that a store has been told, as lists that only grow.
import bytes { Bytes }
import codec
import sha256
import ./marks { Mark, MarkKind, are_in_order }
import ./metres { Distance, parse_distance, show }
import ./ties { Conflict, CoreId, Point, Tie, find_conflict, no_ties_agree, ties_agree, ties_allow }

// A request that the rules don't allow. Nothing was changed.
pub data Refused { reason: Text }

const name_bytes = ascii_set_where(c => c.is_letter() or c.is_digit() or c is '-' | '_' | '.')

pub type Name = Text where is_name(it), "must be letters, digits, and - _ or . after the first"

fn is_name(text: Str) -> Bool {
  text.get(0) is some(first)
    and (first.is_letter() or first.is_digit())
    and text.bytes.all(byte => name_bytes.has(byte))
}

// The SHA-256 of a file's contents, which is also the file's name.
pub data Digest { sum: [u8; 32] }

pub fn Digest.of(contents: [u8]) -> Digest { Digest { sum: sha256.sha256(contents) } }
pub fn Digest.hex(self) -> Text { codec.hex(@sum) }

pub data Core {
  name: Name,
  hole: Name,
  top: Distance,  // the drilled depth
  length: Distance,
  sample_count: Size,
  file: Digest,
  index: Digest,
} where length > 0

// Refuses an offset that's below the core's bottom.
fn Core.check_offset(self, offset: Distance) {
  claim fails == (offset > @length)

  if offset > @length {
    point = NamedPoint { core: @name, offset }
    fail Refused { reason: "{point} is outside its core, which is {show(@length)} m long" }
  }
}

// A point as people write it, such as A1@8.25.
pub data NamedPoint { core: Name, offset: Distance }

pub NamedPoint is Shown, FromText {
  misfit = "must be a core and an offset in metres, as in A1@8.25"

  fn text(self) -> Text { "{@core}@{show(@offset)}" }

  fn read(text: Str) -> NamedPoint? {
    (core, offset) = text.cut('@')
    NamedPoint { core: try Name.of(core), offset: try parse_distance(try offset) }
  }
}

// Marks and withdrawals are only ever added, so their counts say which marks were active.
pub data Version {
  manifest: Digest,
  core_count: Size,
  tie_count: Size,
  mark_count: Size = 0,  // including those that were withdrawn
  withdrawn_count: Size = 0,
}

// Ties, marks and versions are numbered from 1.
pub type Catalog {
  pub readonly cores: List<Core> = [],
  pub readonly ties: List<Tie> = [],
  pub readonly retracted: List<Int> = [],  // the numbers of ties
  pub readonly marks: List<Mark> = [],
  pub readonly withdrawn: List<Int> = [],  // the numbers of marks
  pub readonly versions: List<Version> = [],
}
  claim every at, mark in @marks {
    mark.number == at + 1 and mark.core < @cores.size and mark.to <= @cores[mark.core].length
  }

  claim every number in @withdrawn { number <= @marks.size }
  claim every version in @versions {
    version.mark_count <= @marks.size and version.withdrawn_count <= @withdrawn.size
  }
  claim every method {
    if (old self).is_sound() { @is_sound() }
  }

pub Catalog is Bytes { is_saved = true }

pub fn Catalog.new() -> Catalog {
  claim result.is_sound()

  proof no_ties_agree()
  Catalog {}
}

// What's true of every catalog that commands can make. Testing it on each read would be slow.
pub spec fn Catalog.is_sound(self) -> Bool {
  ties_agree(@ties_in_force())
    and are_inside(@ties, @cores)
    and (every at, tie in @ties { tie.number == at + 1 })
    and every number in @retracted { number <= @ties.size }
}

pub spec fn Catalog.ties_in_force(self) -> [Tie] {
  @ties.filter(tie => not @retracted.has(tie.number))
}

pub spec fn is_inside(point: Point, cores: [Core]) -> Bool {
  point.core < cores.size and point.offset <= cores[point.core].length
}

pub spec fn are_inside(ties: [Tie], cores: [Core]) -> Bool {
  every tie in ties { is_inside(tie.a, cores) and is_inside(tie.b, cores) }
}

// Whether all that `earlier` records is still here, unchanged and in the same place.
pub fn Catalog.extends(self, earlier: Catalog) -> Bool {
  begins_with(@cores, earlier.cores)
    and begins_with(@ties, earlier.ties)
    and begins_with(@retracted, earlier.retracted)
    and begins_with(@marks, earlier.marks)
    and begins_with(@withdrawn, earlier.withdrawn)
    and begins_with(@versions, earlier.versions)
}

fn begins_with<T: Equal>(items: [T], start: [T]) -> Bool {
  start.size <= items.size and items[..start.size] == start
}

fn Catalog.find_core(self, name: Str) -> CoreId? {
  try @cores.find_where(core => core.name == name)
}

pub fn Catalog.core_named(self, name: Str) -> CoreId {
  claim if @find_core(name) is some(found) { succeeds and result == found } else { fails }

  @find_core(name) else fail Refused { reason: "there's no core {name}" }
}

// Sealing the very same core again is allowed, so that an interrupted command can be repeated.
pub fn Catalog.seal(edit self, take core: Core) {
  claim if (old @cores).any(sealed => sealed.name == (old core).name) {
    @cores == old @cores
  } else {
    succeeds and @cores == old @cores + [old core]
  }

  claim if succeeds { @cores.has(old core) }

  if @find_core(core.name) is some(sealed) {
    if @cores[sealed] == core { return }
    fail Refused { reason: "core {core.name} is already sealed, and can't be changed" }
  }

  @cores.push(core)
}

pub fn Catalog.named(self, point: Point) -> NamedPoint {
  NamedPoint { core: @cores[point.core].name, offset: point.offset }
}

// The point that a name stands for, if it's in a sealed core.
pub spec fn Catalog.point_named(self, point: NamedPoint) -> Point? {
  core = @cores.find_where(each => each.name == point.core) else return none
  if point.offset <= @cores[core].length { Point { core, offset: point.offset } } else { none }
}

fn Catalog.resolve(self, point: NamedPoint) -> Point {
  claim if @point_named(point) is some(found) { succeeds and result == found } else { fails }

  core = @core_named(point.core)
  @cores[core].check_offset(point.offset)
  Point { core, offset: point.offset }
}

pub fn Catalog.active_ties(self) -> List<Tie> {
  claim result == @ties_in_force()

  retracted = Set.of(@retracted)
  @ties.filter(tie => not retracted.has(tie.number))
}

// Returns the tie's number. If the two points already have a tie, that's the one returned.
pub fn Catalog.tie(edit self, first: NamedPoint, second: NamedPoint) -> Int {
  claim if fails { identical(self, old self) }

  // It's accepted just when it joins two real points, and agrees with the ties in force.
  claim if (old self).is_sound() {
    succeeds
      == ((old self).point_named(first) is some(a)
        and (old self).point_named(second) is some(b)
        and a != b
        and ties_allow((old self).ties_in_force(), a, b))
  }

  // It's then in force, and the others are as they were.
  claim if (old self).is_sound() and succeeds {
    @point_named(first) is some(a)
      and @point_named(second) is some(b)
      and any tie in @ties_in_force() { tie.number == result and tie.joins(a, b) }
  }

  claim @retracted == old @retracted
  claim (old @ties).is_prefix_of(@ties) and @ties.size <= old @ties.size + 1

  (a, b) = (@resolve(first), @resolve(second))
  if a == b { fail Refused { reason: "a tie needs two different points" } }

  active = @active_ties()
  for tie in active {
    if (tie.a, tie.b) == (a, b) or (tie.a, tie.b) == (b, a) { return tie.number }
  }

  if find_conflict(active, a, b) is some(conflict) { fail Refused { reason: @explain(conflict) } }

  number = @ties.size + 1
  @ties.push(Tie { number, a, b })
  prove if (old self).is_sound() { @ties_in_force() == active + [Tie { number, a, b }] }
  number
}

fn Catalog.explain(self, conflict: Conflict) -> Text {
  order = "{@named(conflict.upper)} above {@named(conflict.lower)}"
  numbers = conflict.tie_numbers.map(number => "{number}").join(", ")
  match conflict.tie_numbers.size {
    0 => "the tie would break the order of layers within a core, which has {order}"
    1 => "the tie contradicts tie {numbers}, which puts {order}"
    else => "the tie contradicts ties {numbers}, which put {order}"
  }
}

pub fn Catalog.retract(edit self, number: Int) {
  claim fails == not 1 <= number <= @ties.size
  claim if fails { identical(self, old self) }
  claim if succeeds {
    every tie in @ties {
      @ties_in_force().has(tie) == ((old self).ties_in_force().has(tie) and tie.number != number)
    }
  }

  if not 1 <= number <= @ties.size { fail Refused { reason: "there's no tie {number}" } }
  _ = @retracted.push_unique(number)
}

pub spec fn Catalog.marks_in_force(self) -> [Mark] {
  @marks.filter(mark => not @withdrawn.has(mark.number))
}

pub spec fn Catalog.marks_in_force_in(self, version: Version) -> [Mark] {
  withdrawn = @withdrawn.first_items(version.withdrawn_count)
  @marks.first_items(version.mark_count).filter(mark => not withdrawn.has(mark.number))
}

pub fn Catalog.active_marks(self) -> List<Mark> {
  claim result == @marks_in_force() and are_in_order(result)

  still_active(@marks, @withdrawn)
}

// Returns the marks that were active when a version was published.
pub fn Catalog.marks_in(self, version: Version) -> List<Mark> {
  claim result == @marks_in_force_in(version)

  still_active(@marks[..version.mark_count], @withdrawn[..version.withdrawn_count])
}

// Whatever is added to a catalog, its versions keep their marks.
pub proof fn versions_keep_their_marks(earlier: Catalog, later: Catalog) {
  require later.extends(earlier)
  claim every version in earlier.versions {
    later.marks_in_force_in(version) == earlier.marks_in_force_in(version)
  }
}

fn still_active(marks: [Mark], withdrawn: [Int]) -> List<Mark> {
  numbers = Set.of(withdrawn)
  marks.filter(mark => not numbers.has(mark.number))
}

// With no `to`, the mark runs to the core's bottom. If the same mark is active, that's the one
// returned.
pub fn Catalog.mark(
  edit self,
  kind: MarkKind,
  name: Name,
  from: Distance,
  to: Distance?,
  reason: Str,
) -> Mark {
  // It's accepted just when its range is some of a sealed core, and it's then in force as given.
  claim succeeds
    == ((old self).find_core(name) is some(id)
      and from < (to else @cores[id].length) <= @cores[id].length)
  claim if succeeds {
    @marks_in_force().has(result)
      and @find_core(name) == result.core
      and result.kind == kind
      and result.from == from
      and result.to == (to else @cores[result.core].length)
      and result.reason == reason
  }

  claim if fails { identical(self, old self) }
  claim identical(self, Catalog { ..old self, marks: @marks })

  core = @core_named(name)
  end = to else @cores[core].length
  @cores[core].check_offset(from)
  @cores[core].check_offset(end)
  if from >= end {
    fail Refused { reason: "there's no sediment from {show(from)} down to {show(end)}" }
  }

  mark = Mark { number: @marks.size + 1, kind, core, from, to: end, reason }
  for active in @active_marks() {
    if active.is_same_as(mark) { return active }
  }

  @marks.push(mark)
  mark
}

pub fn Catalog.unmark(edit self, number: Int) {
  claim fails == not 1 <= number <= @marks.size
  claim if fails { identical(self, old self) }
  claim identical(self, Catalog { ..old self, withdrawn: @withdrawn })
  claim if succeeds {
    every mark in @marks {
      @marks_in_force().has(mark)
        == ((old self).marks_in_force().has(mark) and mark.number != number)
    }
  }

  if not 1 <= number <= @marks.size { fail Refused { reason: "there's no mark {number}" } }
  _ = @withdrawn.push_unique(number)
}

// Returns the version's number, which is the latest one's if nothing has changed since.
pub fn Catalog.publish(edit self, manifest: Digest) -> Int {
  claim result == @versions.size and @is_published(manifest)
  claim result == old @versions.size + if (old self).is_published(manifest) { 0 } else { 1 }
  claim every added in @versions[old @versions.size..] {
    added.core_count == @cores.size and added.tie_count == @ties_in_force().size
  }

  if @versions.last() is some(latest)
      and latest.manifest == manifest
      and @marks_in(latest) == @active_marks() {
    return @versions.size
  }

  @versions.push(Version {
    manifest,
    core_count: @cores.size,
    tie_count: @active_ties().size,
    mark_count: @marks.size,
    withdrawn_count: @withdrawn.size,
  })

  @versions.size
}

// Whether the latest version has this manifest, and just the marks that are active now.
spec fn Catalog.is_published(self, manifest: Digest) -> Bool {
  @versions.last() is some(latest)
    and latest.manifest == manifest
    and @marks_in_force_in(latest) == @marks_in_force()
}

// Returns the latest version if there's no number.
pub fn Catalog.version(self, number: Int?) -> Version {
  claim succeeds == (1 <= (number else @versions.size) <= @versions.size)
  claim if succeeds { result == @versions[(number else @versions.size) - 1] }

  if @versions.is_empty() { fail Refused { reason: "no version has been published yet" } }

  wanted = number else @versions.size
  if not 1 <= wanted <= @versions.size {
    fail Refused { reason: "there's no version {wanted}. The latest is {@versions.size}" }
  }

  @versions[wanted - 1]
}
