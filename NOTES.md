# Notes

## Open questions
None.

## Rules that must always hold
1. What I measured is never changed or lost once its core is sealed.
2. The layers of a core stay in their order, and two points that I tied get the same depth.
3. My tie is refused if it reverses a core's layers or contradicts earlier ties, and only then.
4. Each spliced depth comes from exactly one core or is a declared gap, and it's a gap only if no
   usable sediment reaches it. Sediment is usable unless the version excludes it.
5. A query gives me every spliced sample in its range, once, and no others. With `--core`, it gives
   every usable sample of that core in its range instead.
6. A published version always returns the same samples. If its files are damaged, I'm told so.
7. A command that fails, crashes or runs beside another makes all of its change or none.
8. In each hole, a group begins below the nearest core already placed above it, by at least the
   drilled distance between them. README.md's "Where groups lie" has the terms.
9. In a new version, no interval's factor could be made smaller without raising one that's at least
   as great, apart from rounding. README.md's "How cores stretch" has the terms.
10. No core is squeezed, and ties that agree can always be published.
11. A version never gives or points to a sample that it excludes, even with `--core`.
12. Preferred sediment is in the splice, unless it's excluded or a later preference takes its depth.
13. No mark changes my measurements, a mapping or a version that's already published, or affects
    which ties are accepted.
14. A sample has the same depth and values with `--core` as it has in the splice.
15. In a new version, an untied core never takes a depth from usable tied sediment, unless I
    preferred it there. A core is tied if it has a tie in force.
16. A command never silently drops or alters a value that I gave it.
17. A published version answers the same however I write the store's path, and on a read-only disk.

## Other rules
- A group starts with its highest point where its shallowest-drilled core would begin. That's the
  drilled depth for a hole's first core. For a later one, it's the bottom of the core above it in
  its hole, plus any gap that the drilling left. From there it only moves down, to meet rule 8.
- So no depth is negative, and an untied core that overlaps the one above it in its hole moves down.
- A tie that itself overlaps or swaps two cores of one hole is accepted.
- A retracted tie stays on record. A sealed core stays sealed, even with the wrong file, top or
  length.
- Of two cores of one hole with the same drilled top, the one sealed first is above.
- A group's shape doesn't depend on the order in which its cores were sealed or its ties were made.
- A tie that joins two groups changes no distance within either, apart from rounding.
- Depths round down to a micrometre, measured from their group's highest point. Rounding may leave
  an interval up to 0.1 mm from its exact length. It never squeezes one, and doesn't stretch one
  that's in no loop, or a group in which shifts are enough.
- The splice stays in a core until a tie offers a way deeper than staying does, or the core ends.
  Where no tie leads on, it prefers a core that has ties, then the one that leads deepest, then the
  one sealed first. It uses an untied core rather than declare a gap, but chooses again as soon as
  usable tied sediment begins.
- Exclusions cut a core into usable parts, and that rule treats each part as a core. A part can use
  the ties within it and at both its ends, and has ties if its core has any. An excluded point still
  joins the other points that are tied to it.
- Preferences are laid over the result, and every other depth keeps its core. Where a preference is
  excluded, an earlier one may supply the depth.
- A gap is where there's no core, or only excluded sediment. A piece of a core that has no samples
  isn't one.
- Repeating the same `init`, `seal`, `tie`, `retract` or `unmark` changes nothing and succeeds. So
  does `publish` if the cores, ties, active marks, depths and splice are the latest version's.
  Sealing again mends a core's files.
- Repeating an active mark, with the same kind, core, range and reason, changes nothing. So it
  doesn't lift a preference above a later one. An empty reason is the same as none.
- A mark that's withdrawn and made again gets a new number, and counts as a different mark.
- A tie may be at a core's very bottom, but a sample may not. A point can't be tied to itself.
- Samples may share an offset, and then keep their order.
- A name of a core or a hole is ASCII letters, digits, `-`, `_` and `.`, and begins with a letter or
  a digit. Case matters. Tops, lengths and offsets are at most 100 km.
- `publish` refuses a record that would be deeper than a billion kilometres.
- A core's file can't have two columns of one name, or one named `splice_depth` or `splice_core`.
- `read` prints every column of the version's cores, with empty cells where a core lacks one.
- With `--core`, only that core counts. So what the version excludes of it is an `excluded` gap,
  even where the splice has another core. Preferences make no difference, and nor does a mark that
  was made or withdrawn after the version.
- A query checks the samples that it prints or points to, and not the rest of their files, such as
  the header. If it meets damage it stops there, and the rows that it has printed are right.
- `init` refuses a folder that has other files, such as a store that has lost its catalog. To the
  other commands, a folder with indexes/ or manifests/ but no catalog is a damaged store.
- On a disk that's read-only or can't sync, `init` and a repeated change exit with 3 too. A disk
  that syncs files, and only calls a folder's sync invalid, takes changes as usual.
