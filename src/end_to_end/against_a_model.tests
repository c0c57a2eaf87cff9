// Generated commands, run on both a store and a slow model of it, which have to answer alike.
import server/scenarios { CommandResult, run_command, write_file }
import ../main { expect_refusal, output, rows_of, samples_given, with_store }
import ../marks { Mark, MarkKind }
import ../metres { Distance, Metres, show }
import ../models { Layout, Line, ModelSpan, is_consistent }
import ../ties { CoreId, Point, Tie }

type Small = Int where 0 <= it <= 4

type Step =
  | seal(hole: Bool, top: Small, length: Small)
  | tie(core: Small, offset: Small, other: Small, other_offset: Small)
  | retract(number: Small)
  | publish(from: Small, size: Small)

// What the store has been told. Cores are named by number, and have a sample every half metre.
type Model {
  lengths: List<Int> = [],
  ties: List<Tie> = [],
  active: List<Tie> = [],
  mark_count: Int = 0,
  marks: List<Mark> = [],
}

fn name_of(point: Point) -> Text { "{point.core}@{show(point.offset)}" }

// Takes a step in both the store and the model, and expects the same outcome.
fn Model.take_step(edit self, step: Step) {
  match step {
    :seal(hole, top, length) => {
      write_file(
        "in.csv",
        "offset\n" + List.filled_by(2 * length + 8, n => "{F64(n) / 2.0}\n").join(""),
      )
      _ = output("seal {@lengths.size} in.csv --hole {hole} --top {3 * top} --length {length + 4}")
      @lengths.push(length + 4)
    }
    :tie(core, offset, other, other_offset) => @tie(
      Point { core: core % @lengths.size, offset: Distance(offset) },
      Point { core: other % @lengths.size, offset: Distance(other_offset) },
    )
    :retract(number) => @retract(number)
    :publish(_, _) => {
      _ = output("publish")
      @expect_mappings()
    }
  }
}

fn Model.tie(edit self, a: Point, b: Point) {
  command = "tie {name_of(a)} {name_of(b)}"
  if a == b {
    return expect_refusal(command, "a tie needs two different points")
  }

  tie = @active.first_where(other => [other.a, other.b].sorted() == [a, b].sorted())
    else Tie { number: @ties.size + 1, a, b }
  if not is_consistent(@active + [tie]) { return @expect_conflict(command, tie) }

  expect output(command) == "tie {tie.number}: {name_of(a)} = {name_of(b)}\n"
  _ = @ties.push_unique(tie)
  _ = @active.push_unique(tie)
}

// A refusal blames only ties that are in force, and just enough of them to contradict this one.
fn Model.expect_conflict(self, command: Str, tie: Tie) {
  words = run_command("s {command}").stderr.replace(",", "").words().list()
  blamed = @active.filter(other => words.has("{other.number}"))
  expect not is_consistent(blamed + [tie])
  for spared in blamed {
    expect is_consistent(blamed.filter(other => other != spared) + [tie])
  }

  (upper, lower) = if words.last() == name_of(tie.b) { (tie.a, tie.b) } else { (tie.b, tie.a) }
  expect is_above(blamed, upper, lower)

  numbers = blamed.map(other => "{other.number}").join(", ")
  cause = match blamed.size {
    0 => "would break the order of layers within a core, which has"
    1 => "contradicts tie {numbers}, which puts"
    else => "contradicts ties {numbers}, which put"
  }

  expect_refusal(command, "the tie {cause} {name_of(upper)} above {name_of(lower)}")
}

// Whether these ties leave no way for `lower` to be above `upper`, in a core that has both.
fn is_above(ties: [Tie], upper: Point, lower: Point) -> Bool {
  not is_consistent(
    ties + [
      Tie { number: 0, a: lower, b: Point { core: 99, offset: 0 } },
      Tie { number: 0, a: upper, b: Point { core: 99, offset: 1 } },
    ]
  )
}

fn Model.retract(edit self, number: Int) {
  command = "retract {number}"
  if not 1 <= number <= @ties.size { return expect_refusal(command, "there's no tie {number}") }
  expect output(command) == "retracted tie {number}\n"
  @active.retain(tie => tie.number != number)
}

fn Model.expect_ties(self) {
  expect rows_of("ties").map(row => row.join(" ")) == @ties.map(tie => {
    status = if @active.has(tie) { "active" } else { "retracted" }
    "{tie.number} {name_of(tie.a)} {name_of(tie.b)} {status}"
  })
}

// The latest version's depths, which are all that the model takes from the store.
fn Model.layout(self) -> Layout {
  var lines = List.filled(@lengths.size, Line())
  for row in rows_of("mappings") {
    core = row[0].to_int() else panic("cores are named by number")
    lines[core].push((micrometres(row[1]), micrometres(row[2])))
  }

  Layout { lines, ties: @active, marks: @marks }
}

// A version meets the ties that are in force, and has no trace of the others.
fn Model.expect_mappings(self) {
  layout = @layout()
  for tie in @active { expect layout.depth(tie.a) == layout.depth(tie.b) }
  for core, length in @lengths {
    offsets = layout.tied_points(core).map(point => point.offset.units) + [0, length * 1_000_000]
    expect layout.lines[core].map(knot => knot.0) == Set.of(offsets).keys().sorted()
  }
}

fn micrometres(text: Str) -> Int {
  (F64(text.to_float() else panic("it's a number")) * 1e6).round().to_int() else panic("it's small")
}

// A tie between two different cores, and then perhaps the retraction of a recent one.
data Round { core: Small, offset: Small, other: Small, other_offset: Small, retract_back: Small? }

test "ties are accepted and refused as a model's are, whatever has been retracted" (
  rounds: [Round; 20],
) with scenarios {
  with_store([], () => {
    var model = Model {}
    core_count = each(2, 3, 5)
    for id in 0..core_count { model.take_step(:seal(id % 2 == 0, id, 0)) }
    for Round { core, offset, other, other_offset, retract_back } in rounds {
      other_core = (core + 1 + other % (core_count - 1)) % core_count
      model.take_step(:tie(core, offset, other_core, other_offset))
      if retract_back is some(back) { model.retract(max(model.ties.size - back, 0)) }
    }

    model.expect_ties()
    model.take_step(:publish(0, 0))
    _ = expect_queries(model.layout(), 0, 40)
  })
}

// Goes through every sample of every core, works out its depth from the listed mappings, and keeps
// it if that's in the range, and in one of the model's pieces of that core.
fn expected_samples(
  layout: Layout,
  pieces: [ModelSpan],
  from: Int,
  to: Int,
) -> List<(Int, Text, Int)> {
  var expected = List<(Int, Text, Int)>()
  for core, knots in layout.lines {
    for i in 1..knots.size {
      ((start, top), (end, bottom)) = (knots[i - 1], knots[i])
      for offset in start..end by 500_000 {
        depth = top + (offset - start) * (bottom - top) / (end - start)
        if from <= depth < to
            and pieces.any(piece => piece.core == core and piece.top <= depth < piece.bottom) {
          expected.push((depth, "{core}", offset))
        }
      }
    }
  }

  expected.sorted()
}

// The kind, top, bottom and core of each of the model's pieces and gaps, cut to fit a range.
fn expected_places(spans: [ModelSpan], from: Int, to: Int) -> List<List<Text>> {
  var places = List<List<Text>>()
  for span in spans {
    (top, bottom) = (max(span.top, from), min(span.bottom, to))
    if top >= bottom { continue }
    is_tie = span.starts_at_tie and top == span.top
    gap_kind = if span.is_excluded { "excluded" } else { "gap" }
    kind = if span.core is none { gap_kind } else if is_tie { "tie" } else { "piece" }
    core = span.core.map(id => "{id}") else ""
    places.push([kind, show(Metres.units(top)), show(Metres.units(bottom)), core])
  }

  places
}

// Returns the `read` that it checked, and its answer.
fn expect_queries(
  layout: Layout,
  from: Int,
  to: Int?,
  core: CoreId? = none,
) -> (Text, CommandResult) {
  var options = "--version {rows_of("versions").size} --from {from}"
  var spans = if core is some(id) { layout.alone(id) } else { layout.splice() }
  bottom = spans.last()?.bottom else 0
  var end = bottom
  if to is some(metres) {
    options += " --to {metres}"
    end = metres * 1_000_000
  }

  if core is some(id) {
    options += " --core {id}"
  } else {
    spans.push(ModelSpan { top: bottom, bottom: end, core: none, starts_at_tie: false })
  }

  places = expected_places(spans, from * 1_000_000, end)
  expect rows_of("locate {options}").map(row => copy row[..4]) == places

  query = "s read {options}"
  answer = run_command(query)
  samples = answer.stdout.lines()[1..].map(line => {
    cells = line.split(',').list()
    (micrometres(cells[0]), Text(cells[1]), micrometres(cells[2]))
  })

  gaps = places.filter(place => place[3] == "").map(gap => {
    cause = if gap[0] == "excluded" { "only excluded sediment" } else { "no core" }
    "gap: {cause} covers {gap[1]} to {gap[2]} m\n"
  })

  expect answer.exit_code == 0
  expect samples == expected_samples(layout, spans, from * 1_000_000, end)
  expect answer.stderr == gaps.join("")
  (query, answer)
}

test "queries match a model, and old versions never change" (steps: List<Step>) with scenarios {
  with_store([], () => {
    var model = Model {}, answers = List<(Text, CommandResult)>()
    start: List<Step> = [:seal(true, 0, 1), :seal(false, 1, 2)]
    for step in start + steps.first_items(12) + [:publish(0, 4)] {
      model.take_step(step)
      :publish(from, size) = step else continue
      layout = model.layout()
      answers.push(expect_queries(layout, from, from + 5 * size))
      answers.push(expect_queries(layout, from, none))
    }

    model.expect_ties()
    for (query, answer) in answers { expect run_command(query) == answer }
  })
}

// A mark, whose ends are in half metres so that they fall on samples. Then comes a tie, and perhaps
// the withdrawal of a recent mark.
data Steer { kind: MarkKind, from: Small, size: Small, round: Round }

fn Model.steer(edit self, steer: Steer) {
  Round { core, offset, other, other_offset, retract_back } = steer.round
  (from, to) = (1_000_000 * steer.from, 1_000_000 * steer.from + 500_000 * (steer.size + 1))
  var mark = Mark {
    number: @mark_count + 1,
    kind: steer.kind,
    core: core % @lengths.size,
    from: Metres.units(from),
    to: Metres.units(to),
    reason: "",
  }

  if @marks.first_where(active => active == Mark { ..mark, number: active.number }) is some(same) {
    mark = same
  } else {
    @mark_count += 1
    @marks.push(mark)
  }

  (what, first, last) = ("{mark.kind.name} {mark.core}", show(mark.from), show(mark.to))
  expect output("{what} --from {first} --to {last}")
    == "mark {mark.number}: {what} from {first} to {last}\n"

  @take_step(:tie(core, offset, other, other_offset))
  if retract_back is some(back) and back < min(@mark_count, 3) {
    _ = output("unmark {@mark_count - back}")
    @marks.retain(active => active.number != @mark_count - back)
  }
}

test "steered queries match a model, and no mark changes a mapping or an old version" (
  rounds: [[Steer; 3]; 3],
) with scenarios {
  with_store([], () => {
    var model = Model {}, answers = List<(Text, CommandResult)>()
    for id in 0..3 { model.take_step(:seal(id % 2 == 0, id, 3)) }
    for steers in rounds {
      for steer in steers { model.steer(steer) }
      model.take_step(:publish(0, 0))
      answers.push(expect_queries(model.layout(), 0, none))
      answers.push(expect_queries(model.layout(), steers[0].from, 12))
      listing = "marks --version {rows_of("versions").size}"
      expect rows_of(listing).map(row => row[0]) == model.marks.map(mark => "{mark.number}")
      answers.push(("s {listing}", run_command("s {listing}")))
    }

    mappings = output("mappings")
    for mark in model.marks { _ = output("unmark {mark.number}") }
    _ = output("publish")
    expect output("mappings") == mappings
    for (query, answer) in answers { expect run_command(query) == answer }
  })
}

test "each core matches a model and the splice, and keeps its answers in old versions" (
  rounds: [[Steer; 4]; 2],
) with scenarios {
  with_store([], () => {
    var model = Model {}, answers = List<(Text, CommandResult)>()
    for id in 0..3 { model.take_step(:seal(id % 2 == 0, id, 3)) }
    for steers in rounds {
      for steer in steers { model.steer(steer) }
      _ = output("publish")
      (layout, in_splice) =
        (model.layout(), run_command("s read").stdout.lines().map(line => Text(line)))
      for core in 0..3 {
        (query, whole) = expect_queries(layout, 0, none, core)
        from = 2 * steers[core].from
        answers.push(expect_queries(layout, from, from + steers[core].size, core))
        answers.push((query, whole))

        alone = whole.stdout.lines()
        for line in in_splice {
          if line.contains(",{core},") { expect alone.has(line) }
        }

        // The bytes that `locate` points to are those same samples.
        offsets = alone[1..].map(line => "{line.cut_last(',').1 else panic("it has cells")}\n")
        expect samples_given("locate", output("locate --core {core}")) == offsets.join("").bytes
      }
    }

    for (query, answer) in answers { expect run_command(query) == answer }
  })
}
