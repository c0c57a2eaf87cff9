# Notes

README.md explains the words that these rules use.

## Rules that must always hold
1. What I measured is never changed or lost once its core is sealed.
2. The layers of a core stay in their order, no core is squeezed, and two points that I tied get the
   same depth. No mark changes a mapping.
3. My tie is refused if it reverses a core's layers or contradicts earlier ties, and only then,
   whatever is marked. Ties that agree can always be published.
4. Each spliced depth comes from exactly one core or is a declared gap, and it's a gap only if no
   usable sediment reaches it.
5. A query gives me every spliced sample in its range, once, and no others. With `--core`, it gives
   every usable sample of that core in its range instead. A sample has the same depth and values
   either way, and no query gives or points to one that the version excludes.
6. A published version always gives the same answers: whatever I seal, tie or mark later, however I
   write the store's path, and on a read-only disk. If its files are damaged, I'm told so.
7. A command that fails, crashes or runs beside another makes all of its change or none.
8. In each hole, a group begins below the nearest core already placed above it, by at least the
   drilled distance between them.
9. In a new version, no interval's factor could be made smaller without raising one that's at least
   as great, apart from rounding.
10. Preferred sediment is in the splice, unless it's excluded or a later preference takes its depth.
11. In a new version, an untied core never takes a depth from usable tied sediment, unless I
    preferred it there. So it fills a gap that the tied cores leave, and the splice chooses again as
    soon as usable tied sediment begins.
12. A command never silently drops or alters a value that I gave it.

## Other rules

### Cores and ties
- A name of a core or a hole is ASCII letters, digits, `-`, `_` and `.`, and begins with a letter or
  a digit. Case matters. Tops, lengths and offsets are at most 100 km.
- A core's file can't have two columns of one name, or one named `splice_depth` or `splice_core`.
- Samples may share an offset, and then keep their order.
- A tie may be at a core's very bottom, and may overlap or swap two cores of one hole.

### Depths
- A group starts with its highest point where its shallowest-drilled core would begin. That's the
  drilled depth for a hole's first core. For a later one, it's the bottom of the core above it in
  its hole, plus any gap that the drilling left. From there it only moves down, to meet rule 8, so
  no depth is negative.
- Of two cores of one hole with the same drilled top, the one sealed first is above.
- Depths round down to a micrometre, measured from their group's highest point. Rounding may leave
  an interval up to 0.1 mm from its exact length. It doesn't stretch one that's in no loop, or a
  group in which shifts are enough.
- `publish` refuses a record that would be deeper than a billion kilometres.

### The splice
- The splice stays in a core until a tie offers a way deeper than staying does, or the core ends.
  Where no tie leads on, it takes the core that leads deepest, of those that rule 11 allows, and
  then the one sealed first.
- A usable part of a core can use the ties within it and at both its ends, and is tied if its core
  is. An excluded point still joins the other points that are tied to it.

### Queries
- A piece of a core that has no samples isn't a gap.
- `read` prints every column of the version's cores, with empty cells where a core lacks one.
- With `--core`, what the version excludes of that core is an `excluded` gap even where the splice
  has another core, and preferences make no difference.

### Repeating a command
- Repeating the same `init`, `seal`, `tie`, `retract` or `unmark` changes nothing and succeeds. So
  does `publish` if the cores, ties, active marks, depths and splice are the latest version's.
  Sealing again mends a core's files.
- Repeating an active mark, with the same kind, core, range and reason, changes nothing. So it
  doesn't lift a preference above a later one. An empty reason is the same as none.
- A mark that's withdrawn and made again gets a new number, and counts as a different mark.

### Damage and disks
- A query checks the samples that it prints or points to, and not the rest of their files, such as
  the header. If it meets damage it stops there, and the rows that it has printed are right.
- `init` refuses a folder that has other files, such as a store that has lost its catalog. To the
  other commands, a folder with indexes/ or manifests/ but no catalog is a damaged store.
- On a disk that's read-only or can't sync, `init` and a repeated change exit with 3 too. A disk
  that syncs files, and only calls a folder's sync invalid, takes changes as usual.
