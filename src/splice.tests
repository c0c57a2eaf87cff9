import ./alignment { align }
import ./catalog { Core }
import ./gaps { divide_gap }
import ./metres { show }
import ./models { Layout, ModelSpan }
import ./sites { Drilled, Pick, PickedMark, Site, core, mark, tie }

// Shows each span's top and core, with = in front if a tie joins it on.
fn spliced(cores: [Core], ties: [Tie], marks: [Mark] = []) -> Text {
  spans = Splice.derive(align(cores, ties), ties, marks).spans
  spans
    .map(span => {
      source = if span.core is some(id) { "{id}" } else { "gap" }
      "{if span.starts_at_tie { "=" } else { "" }}{show(span.top)}:{source}"
    })
    .join(" ")
}

test "a store with no cores is one gap" { expect spliced([], []) == "0:gap" }

test "one hole covers another's gap, even with no ties" {
  hole_a = [core("A", 1, 8), core("A", 10, 9)]
  expect spliced(hole_a, []) == "0:gap 1:0 9:gap 10:1 19:gap"
  expect spliced(hole_a + [core("B", 4, 9)], []) == "0:gap 1:0 9:2 13:1 19:gap"
}

test "the splice crosses at the last tie that leads on" {
  cores = [core("A", 0, 9), core("B", 4, 9), core("A", 10, 9)]
  expect spliced(cores, [tie(0, 5, 1, 1), tie(0, 7, 1, 3), tie(1, 8, 2, 1)])
    == "0:0 =7:1 =12:2 20:gap"
}

test "a core's bottom can be tied to another's top" {
  expect spliced([core("A", 0, 9), core("A", 10, 9)], [tie(0, 9, 1, 0)]) == "0:0 =9:1 18:gap"
}

test "a short core whose ties lead on beats a long dead end" {
  cores = [core("A", 0, 9), core("B", 4, 9), core("C", 5, 6), core("A", 10, 9)]
  expect spliced(cores, [tie(0, 8, 1, 2), tie(0, 7, 2, 2), tie(2, 5, 3, 1)])
    == "0:0 =7:2 =10:3 18:gap"
}

test "a tied core beats a longer one that isn't" {
  cores = [core("C", 0, 20), core("A", 0, 9), core("B", 4, 9)]
  expect spliced(cores, [tie(1, 7, 2, 3)]) == "0:1 =7:2 13:0 20:gap"
}

test "an untied core gives way where tied sediment begins, with marks or without" {
  (untied, ties) = (core("X", 0, 14), [tie(0, 7, 1, 2)])
  expect spliced([core("A", 0, 9), core("B", 4, 9), untied], ties, [mark(:exclude, 0, 1, 1.01)])
    == "0:0 1:2 1.01:0 =7:1 14:gap"
  expect spliced([core("A", 1, 9), core("B", 4, 9), untied], ties) == "0:2 1:0 =8:1 15:gap"
}

test "an untied core doesn't give way to another, or to tied sediment that's excluded" {
  cores = [core("X", 0, 6), core("Y", 1, 9), core("A", 2, 9), core("B", 8, 9)]
  expect spliced(cores, [tie(2, 7, 3, 1)], [mark(:exclude, 2, 0, 5)]) == "0:0 6:1 7:2 =9:3 17:gap"
}

test "the splice crosses at a tie above a void, if that leads deeper than staying" {
  cores = [core("A", 0, 9), core("B", 2, 5)]
  expect spliced(cores, [tie(0, 3, 1, 1)]) == "0:0 9:gap"
  expect spliced(cores, [tie(0, 3, 1, 1)], [mark(:exclude, 0, 5, 6)]) == "0:0 =3:1 7:0 9:gap"
  expect spliced(cores, [tie(0, 3, 1, 1)], [mark(:exclude, 0, 7, 8)]) == "0:0 7:gap 8:0 9:gap"
}

test "a part can use the ties at both its ends" {
  (cores, ties) = ([core("A", 0, 9), core("B", 2, 5)], [tie(0, 5, 1, 3), tie(0, 6, 1, 4)])
  expect spliced(cores, ties, [mark(:exclude, 0, 5, 6)]) == "0:0 =5:1 =6:0 9:gap"
}

test "a part with no ties of its own still beats an untied core" {
  cores = [core("C", 0, 20), core("A", 0, 9), core("B", 4, 9)]
  expect spliced(cores, [tie(1, 7, 2, 3)], [mark(:exclude, 1, 5, 9)]) == "0:1 5:2 13:0 20:gap"
}

test "an excluded point joins the points that are tied to it, but leads nowhere" {
  cores = [core("A", 0, 9), core("B", 4, 20), core("C", 4, 9)]
  ties = [tie(0, 7, 1, 3), tie(1, 3, 2, 3)]
  expect spliced(cores, ties, [mark(:exclude, 1, 2, 4)]) == "0:0 =7:2 13:1 24:gap"
}

test "exclusions that meet or overlap leave nothing between them" {
  marks = [mark(:exclude, 0, 4, 6), mark(:exclude, 0, 0, 2), mark(:exclude, 0, 2, 5)]
  expect spliced([core("A", 0, 9)], [], marks) == "0:gap 6:0 9:gap"
}

test "a preference takes just its own depths, and is tied on only where a tie says so" {
  (cores, ties) = ([core("A", 0, 9), core("B", 2, 5)], [tie(0, 3, 1, 1)])
  expect spliced(cores, ties, [mark(:prefer, 1, 1, 2)]) == "0:0 =3:1 4:0 9:gap"
  expect spliced(cores, ties, [mark(:prefer, 1, 0, 1)]) == "0:0 2:1 =3:0 9:gap"
  expect spliced(cores, ties, [mark(:prefer, 0, 1, 2)]) == "0:0 9:gap"
}

test "a preference that covers a crossing takes its tie away" {
  (cores, ties) = ([core("A", 0, 9), core("B", 4, 9), core("C", 5, 2)], [tie(0, 7, 1, 3)])
  expect spliced(cores, ties, [mark(:prefer, 2, 0, 2)]) == "0:0 5:2 7:1 13:gap"
  expect spliced(cores, ties, [mark(:prefer, 0, 0, 9)]) == "0:0 9:1 13:gap"
}

test "the latest preference wins, except where it's excluded" {
  cores = [core("A", 0, 9), core("B", 0, 9), core("C", 0, 9)]
  marks = [mark(:exclude, 2, 4, 5), mark(:prefer, 1, 1, 8), mark(:prefer, 2, 3, 6)]
  expect spliced(cores, [], marks) == "0:0 1:1 3:2 4:1 5:2 6:1 8:0 9:gap"
}

test "the splice leaves a core only at its bottom, at a tie or, if it's untied, for a tied one" (
  site: Site,
) {
  ties = site.ties()
  mappings = align(site.cores(), ties)
  tied = ties.flat_map(tie => [tie.a.core, tie.b.core])
  spans = Splice.derive(mappings, ties, []).spans
  for i in 1..spans.size {
    (above, below) = (spans[i - 1], spans[i])
    expect above.core != below.core
    if above.core is some(id) {
      gives_way = not tied.has(id)
        and tied.any(other => below.core == other and below.top == mappings[other].top())
      expect below.starts_at_tie or above.bottom == mappings[id].bottom() or gives_way
    }
  }
}

// Returns a site's layout, and its splice down to the deepest core's bottom.
fn laid_out(site: Site, marks: [Mark] = []) -> (Layout, List<ModelSpan>) {
  ties = site.ties()
  mappings = align(site.cores(), ties)
  deepest = mappings.map(mapping => mapping.bottom()).max() else panic("a site has cores")
  lines = mappings.map(mapping => mapping.knots.map(knot => (knot.offset.units, knot.depth.units)))
  var spans = List<ModelSpan>()
  for Span { top, bottom, core, starts_at_tie } in Splice.derive(mappings, ties, marks)
      .within(0, deepest) {
    if core is not none {
      spans.push(ModelSpan { top: top.units, bottom: bottom.units, core, starts_at_tie })
      continue
    }

    spans.extend(divide_gap(mappings, top, bottom).map(gap => ModelSpan {
      top: gap.top.units,
      bottom: gap.bottom.units,
      core,
      starts_at_tie,
      is_excluded: gap.kind == :excluded,
    }))
  }

  (Layout { lines, ties, marks }, spans)
}

test "the splice picks the cores that a slow model does" (
  drilled: [Drilled; 8],
  picks: [(Pick, Pick); 16],
) {
  site = Site { drilled: drilled[..each(3, 8)], picks: picks[..each(0, 2, 5, 16)] }
  (layout, spans) = laid_out(site)
  expect spans == layout.unmarked_splice()
}

test "marks steer the splice as they do a slow model's" (
  drilled: [Drilled; 8],
  picks: [(Pick, Pick); 16],
  picked_marks: [PickedMark; 16],
) {
  site = Site { drilled: drilled[..each(3, 8)], picks: picks[..each(2, 16)] }
  (layout, spans) = laid_out(site, site.marks(picked_marks[..each(3, 16)]))
  expect spans == layout.splice()
}

// A jump that no tie vouches for may skip sediment, or read it twice.
test "the splice never jumps between cores where ties could have led it deeper" (
  drilled: [Drilled; 8],
  picks: [(Pick, Pick); 16],
) {
  (layout, spans) = laid_out(Site { drilled: drilled[..], picks: picks[..each(5, 16)] })
  for at, span in spans {
    core = span.core else continue
    joined = spans[at + 1..].find_where(below => not below.starts_at_tie) else spans.size - at - 1
    var end = layout.reach(core, span.top)
    if not layout.is_tied(core) {
      for other in 0..layout.lines.size {
        if layout.is_tied(other) and layout.top(other) > span.top {
          end = min(end, layout.top(other))
        }
      }
    }

    expect spans[at + joined].bottom == end
  }
}
