# splice

`splice` is a command-line program that joins the measurements from a drill site into one record by
depth. It keeps the measurements exactly as you gave them, and publishes numbered versions of the
record, so that an answer that you cite today is the same later.

A drilling expedition brings up sediment in cylinders a few metres long, which are called **cores**.
Some sediment is lost between one core and the next, so several holes are drilled side by side, and
each covers the others' gaps. A core's measurements are a CSV file with a row for each **sample**. A
sample's **offset** is its distance from the top of its core.

The driller's depths are only rough, so you line the cores up with **ties**. A tie says that a point
in one core and a point in another are the same layer of sediment. From the ties, the program shifts
and stretches each core onto one scale of depths. A core's **mapping** gives the depth of each of
its offsets on that scale.

The **splice** is the sequence of pieces of core to read from top to bottom. It takes each depth
from just one core, or else declares a **gap** there. A **version** is one set of mappings and its
splice, and a **store** is the folder that holds a site's cores, ties and versions.

## Building it

You need the Stet toolchain. Run these commands in this project's folder:

    stet release -o out/splice
    export PATH="$PWD/out:$PATH"

## Splicing two cores

Run the examples in order, in an empty folder, since each goes on from the one before it. This one
makes a store named `site`, and adds a core from each of two holes. Adding a core is called
**sealing** it, because it can never be changed or removed, even if its file, top or length was
wrong. The example then ties the point 7 m down A1 to the point 2 m down B1, and publishes
version 1.

    printf 'offset,density\n0,1.1\n4,1.3\n8,1.5\n' > a1.csv
    printf 'offset,density\n1,1.4\n3,1.5\n7,1.7\n' > b1.csv
    splice site init
    splice site seal A1 a1.csv --hole A --top 0 --length 9
    splice site seal B1 b1.csv --hole B --top 4 --length 9
    splice site tie A1@7 B1@2
    splice site publish

The tie moves B1 down a metre, and the splice crosses to it at 7 m. Now read a range of depths:

    splice site read --version 1 --from 3 --to 20

That prints the samples, and reports the gap below B1 on standard error:

    splice_depth,splice_core,offset,density
    4,A1,4,1.3
    8,B1,3,1.5
    12,B1,7,1.7
    gap: no core covers 14 to 20 m

## Reading one core

The splice passes over the top of B1. To see that too, or to plot two cores side by side and check a
tie, read a core by itself:

    splice site read --core B1

That prints all of B1's samples at their spliced depths:

    splice_depth,splice_core,offset,density
    6,B1,1,1.4
    8,B1,3,1.5
    12,B1,7,1.7

## Steering around a void

A **mark** steers the splice. An exclusion is a mark that keeps some of a core out of it, and a
preference is one that puts some in. Sediment is **usable** unless a mark excludes it.

Say that A1 has a void from 5.5 to 6.5 m, but is the better core below 7 m. Exclude the void, give
the splice a tie to cross at above it, and prefer the good sediment:

    splice site exclude A1 --from 5.5 --to 6.5 --reason void
    splice site tie A1@5.2 B1@0.2
    splice site prefer A1 --from 7
    splice site publish

`locate` lists the pieces of the new splice. Its last three columns, which this example cuts off,
say which bytes of which file hold each piece's samples.

    splice site locate | cut -d , -f 1-6

That prints:

    kind,top,bottom,core,from_offset,to_offset
    piece,0,5.2,A1,0,5.2
    tie,5.2,7,B1,0.2,2
    tie,7,9,A1,7,9
    piece,9,14,B1,4,9

Without the new tie, the splice would stay in A1 down to the void, and jump to B1 there.

Marks take effect at the next `publish`. They may overlap, and they keep their offsets when a core
moves. They change no mapping, and don't affect which ties are accepted. The splice is chosen in
three steps:

1. Exclusions cut a core into usable parts, and the splice chooses among those as if each were a
   core. So it crosses at a tie above a void, if that leads deeper than staying. With marks or
   without, an **untied** core is chosen only where no tied core has usable sediment. That's a core
   that has no ties, or only ones that you've retracted.
2. Preferred sediment that isn't excluded then supplies its depths, and every other depth keeps its
   core. Where several preferences could supply a depth, the highest-numbered wins.
3. A depth that only excluded sediment reaches is a gap. `read` reports it on standard error, as in
   `gap: only excluded sediment covers 26.6 to 28.1 m`, and still succeeds.

## Commands

Each is run as `splice STORE COMMAND`, where STORE is a folder. Numbers are metres, exact to six
decimal places, and tables are printed as CSV. An option that's given twice is a bad command line.

| Command | What it does |
|-|-|
| `init` | Makes an empty store. |
| `seal CORE FILE --hole H --top M --length M` | Adds a core, given its drilled depth and recovered length. A FILE of `-` is standard input. |
| `tie CORE@M CORE@M` | Adds a tie, or refuses it and names the ties that it contradicts. |
| `retract N` | Leaves tie N out of later versions. It stays on record. |
| `exclude CORE`, `prefer CORE` | Add a mark that keeps sediment out of the splice, or puts it in. |
| `unmark N` | Leaves mark N out of later versions. It stays on record. |
| `publish` | Derives the mappings and the splice from the cores, ties and marks, as a new version. |
| `read` | Prints the samples in order of depth, and reports gaps on standard error. |
| `locate` | Prints the splice: each piece with its file and bytes, and each gap. |
| `mappings` | Prints the depth of each core's top, tied points and bottom. Depths between are linear. |
| `cores`, `ties`, `versions` | List what the store holds. |
| `marks` | Lists every mark, or with `--version N` just those that were active in that version. |
| `verify` | Checks every file against its checksum. |

`read`, `locate` and `mappings` use the latest version, or `--version N`. The first two cover
`--from M --to M`, by default down to the bottom of the deepest core, even if that's excluded. Every
range, of depths, offsets or bytes, includes its start and not its end.

In `locate`, a row's kind is `gap` where there's no core, and `excluded` where there's only excluded
sediment. It's `tie` for a piece that begins where ties join it to the piece above it in the splice,
and `piece` for any other. Neighboring pieces of one core are one row, and so are neighboring gaps
of one kind.

With `--core CORE`, `read` and `locate` answer from that core in place of the splice. `locate` gives
its offsets and bytes as a `piece`, which tied points don't divide. `--from` and `--to` are still
spliced depths, and by default cover the whole core. Nothing is reported for depths above or below
it, so a range that misses it gives just the header. Sediment that the version excludes is left out
here too, and reported as an `excluded` gap. To see it, read a version from before the mark. A core
that's unknown, or was sealed after the version was published, is refused.

A mark covers its whole core, or the offsets `--from M --to M`, and may have a `--reason TEXT`,
which has to be UTF-8. A range that's empty, backward or past the core's bottom is refused.

A core's file is UTF-8 CSV with a header. Its `offset` column is the distance from the core's top,
which never decreases and is less than the core's length. The other columns can be anything, and may
differ between cores.

The exit code is 1 if a request is refused, 2 for a bad command line, and 3 if a file is damaged or
can't be read or written. That includes the output and the report of gaps. A change is saved before
it's announced, so repeat the command if you're unsure. NOTES.md has the finer rules, such as how
the splice picks a core.

## How cores stretch

An interval is the sediment between two neighboring points of a core's mapping. Its factor is its
spliced length divided by its own length, and is never below 1. Ties and intervals form a loop where
there are two ways from one layer to another, as when two cores are tied twice. If the two ways
differ in length, some intervals have to stretch. Of all the mappings that meet the ties and squeeze
nothing, a new version takes the one whose greatest factor is least. Among those, it takes the one
whose second greatest factor is least, and so on.

- In a single loop, every interval on the shorter side gets the same factor, even across several
  cores. The longer side isn't stretched, and nor is an interval that's in no loop.
- Where loops share intervals, the loop that needs the greatest factor is settled first, and the
  others share out what's left.

An even stretch is only an estimate, since ties don't say where between them the cores differ. And
two ties picked very close together can still force a large factor: if they're 1 mm apart in one
core and 2 cm apart in another, that millimetre gets a factor of 20.

## Where groups lie

A group is the cores that ties connect, and an untied core is a group of one. Groups are placed in
order of their shallowest-drilled cores, with level ones in the order sealed. Each starts where that
core would, and moves down, whole, just far enough to meet this in every hole:

- Take the group's shallowest-drilled core in that hole, and the nearest core drilled above it there
  whose group is already placed. If there's none, that hole asks nothing.
- The lower core begins no higher than the upper one's spliced bottom, plus the drilled distance
  between them. That's the lower's top, less the upper's top and length, and never below 0.

The distance between groups is only an estimate, and groups that interleave may still overlap. A tie
between two groups makes them one, and replaces the estimate.

## The files

A store's folder holds these files:

| File | What it holds |
|-|-|
| `catalog` | It lists the cores, ties, marks and versions. Replacing it is what commits a change. |
| `cores/HASH.csv` | This is a core's file, byte for byte, named by its SHA-256. |
| `indexes/HASH` | An index has the first offset and a checksum for each 16 KB of a core's file. |
| `manifests/HASH` | A manifest has one version's mappings and splice. |

Writers take turns by a lock, and readers never wait. A query reads only the blocks that it needs.
`seal` and `verify` hold one core's file in memory.

On a site of 1,500 cores and 6,000 ties, a tie or a one-metre query took under 10 ms, and reading
all five million spliced samples took 2 s. With three holes whose loops don't add up, `publish` took
0.1 s. The slowest sites of that size that were tried, with every core overlapping or one loop
through them all, took about 2 s. Adding 5,000 marks cost `publish` under 0.2 s on each site tried,
and a one-metre query stayed under 10 ms. Reading one of the 1,500 cores with `--core` took about
10 ms, with the marks or without.

## Limits

- `publish` doesn't warn of a great stretch, or of one hole's cores overlapping. To find either,
  look through what `mappings` prints.
- Putting back an old copy of the catalog lets version numbers be used again. The store forgets the
  later versions, and `publish` gives their numbers to new ones.
- If the disk answers that it's read-only or doesn't support syncing, the commands that only read
  work as usual, and the others exit with 3. On such a disk, a reader can't make sure that the
  latest change would survive a power cut.
- A disk that answers a sync with "not implemented" counts as failing, so readers exit with 3 there.
- A store from a release that had no marks works as it is. But once this release has written its
  catalog, that one reports the catalog as damaged.

## What's proved and what's only tested

What's **proved** holds for every input, taking the claims of Stet's own libraries as given. What's
**checked** is tested by the program itself on every call. What's **only tested** has held on the
inputs that the tests try.

The proofs cover how ties, marks, depths and the splice are worked out. The commands around that
work are only tested: reading the arguments and CSV files, passing on the right core, version, marks
and range, saving and loading files, finding a piece's bytes, and printing. So it's tested, and not
proved, that a query prints the right samples and reports every gap, and that a published version's
answers never change.

### The store keeps what you give it

Proved:
- The catalog takes every core with a new name, and never a second core with the same name.
- A catalog, a manifest and an index each lose nothing by being turned into bytes and back.

Checked on every call:
- A change keeps every core, tie, retraction, mark, withdrawal and version in the catalog that it
  read. It's proved that a changed catalog is never saved without this check.
- Whatever is read from the store matches its checksum.

Only tested:
- A sealed core's file is kept byte for byte, and so is a reason, from the command line to `marks`.
  No option can be given twice, and `site`, `site/` and `site/.` are one store to every command.
- A kill, a power cut, a failing disk or a second command leaves a change whole or absent. Writers
  take turns, so that one can't undo another's change.
- A query gives or points to the sealed samples, or else reports damage, and `verify` names every
  file that's changed, lost or unreadable. Without a sound catalog, it can name only that.
- On a simulated disk that's read-only or can't sync, readers answer as usual, and nothing changes.

### Your ties agree with each other

Proved:
- A tie is accepted just when it joins two different points of sealed cores, and agrees with the
  ties in force, which are those that aren't retracted. Ties agree if some order of layers meets
  them all without reversing a core.
- The ties in force agree in a new store, and after any command if they did before.

Only tested:
- `tie` always gives an answer, and a refusal names just enough of the ties in force to contradict
  the new one.
- The commands `tie`, `retract` and `publish` give the same answers as a slow, plain model of the
  rules.

### The depths meet your ties

Proved:
- Working out a version never hangs or crashes. With ties that agree, it succeeds on any site of up
  to a million cores and ties in all. That's a limit of the proof, and larger sites are allowed.
- A new version has every core, and just the ties in force. Tied points get the same depth, and each
  mapping covers its whole core.
- Of two offsets in a core, the upper one always gets the smaller depth, and no core is squeezed.
- Each group lies where "Where groups lie" says, and no deeper. src/placement_rules.stet has the
  exact rule.

Only tested:
- Each interval is within a micrometre of the length that a slow model gives it, and no factor could
  be made smaller without raising one that's at least as great, apart from rounding. No core is
  stretched if shifts are enough, and nor is an interval that's in no loop.
- The order of the cores and ties doesn't change a group's shape at all. A tie between two groups
  changes the distance between two mapped points of either by at most a micrometre of rounding.
- On made-up sites whose ties are correct and whose groups don't interleave, no two cores of one
  hole overlap.

### The splice gives each depth one source, and follows your marks

Proved:
- Each depth of a splice is in exactly one piece or one gap. In a new version, a piece is all usable
  sediment of its core, and no usable sediment lies in a gap.
- A mark is accepted just when its range lies within a sealed core and isn't empty or backward. It's
  then active as given. Making or withdrawing one changes no core, tie or version in the catalog.
- Preferred sediment supplies its depths, unless it's excluded or a later preference takes them.
- In a new version, an untied core supplies a depth only if it's preferred there, or no tied core
  has usable sediment there.

Only tested:
- Where those rules leave a choice, the splice picks the core that NOTES.md says. That's tested
  against a slow model, with marks and without. With none, the splice never jumps between cores
  where ties could have led it deeper.
- No mark changes a mapping.

### A query covers just the range that you ask for

Proved, of the pieces and gaps that a query works out:
- Without `--core`, they cover the range with no overlap, and each depth has the core that the
  splice gives it. The bottom of the record is that of the deepest core.
- With `--core`, they cover just as much of that core as is in the range, with no overlap. The
  pieces are just its usable sediment.
- A gap's kind is `excluded` just where a core reaches.
- Turning a piece's depths back into offsets takes in just the samples that lie at those depths, and
  so none that's excluded.

Only tested:
- Queries return the right pieces, gaps and samples, against a model that takes only the mappings
  from the store, and on a whole made-up site. That's with `--core` and without, and includes
  whether a piece's kind is `tie`.
- A sample has the same depth and values with `--core` as in the splice. Tied points don't divide a
  core's row, and reading a core changes no file.

### A published version stays as it was

Proved:
- A version is added just when its manifest or the active marks differ from the latest version's. It
  gets the next number and keeps those marks. Looking up a number finds that version and no other.

Only tested:
- An old version's answers don't change, whatever is sealed, tied or marked later. That includes the
  versions that an earlier release published. Publishing such a store again makes a new version only
  if a depth, the splice or the active marks change.
