# Reviews

## 2027-01-07, at a9c566d

No bug was found.

### What was tried
- The 32 given cases, and both scripts in slow/.
- 3,000 random stores, each published three times, against a separate model of which ties are
  accepted, stretches, where groups lie, the splice's choices, marks, `read`, `locate`, `--core` and
  old versions. Cores were 1 micrometre to 48 km long, and ranges ended on a boundary or a
  micrometre from it. The only difference is item 6 below.
- About 40 odd CSV files: line endings, byte-order marks, blank lines, bad quotes, cells that look
  like rows, a repeated header, other encodings and odd numbers.
- Five million samples in a core, 50,000 columns, a 30 MB cell, and 6,000 ties between two cores.
  Sealing, publishing and each query took under a second.
- 900 changes, eight at a time, with 330 killed before they answered. No announced change was lost.
- A core's file cut short, changed or replaced during a `read`, a lost manifest, closed output, a
  store inside a store or behind a link, and `read` piped into `seal`.

### For the owner to decide
Each of these was seen, and is documented or could be wanted, but could hurt a user. Cores are 9 m
long unless it says otherwise, and a name's letter is its hole.

1. **A mistyped `seal` distorts every later version.** Seal A1 at 0 with `--length 90` for 9, and A2
   at 9.5. Seal A1's file again as A1b at 0, and exclude A1. The record now begins at 90 m. Tying
   A1@0 to A1b@0 brings the depths back, but queries still show an `excluded` gap from 18.5 to 90 m.
   Should there be a way to leave a core out of later versions altogether?
2. **A core with no samples can hide one that has them.** Seal A1 at 0 with only a header, and then
   B1 at 0 with samples. `read` prints no sample and reports no gap. Should it warn?
3. **One hole's cores can overlap with no warning.** With A1 at 0 and A2 at 9, `tie A1@1 A2@1` is
   accepted, and all of A2 drops out of the splice. Groups that interleave do it too. With A3 at 18
   and B1 at 5 as well, tie just A1@8 to B1@1 and B1@8 to A3@1. A2 then lies at 9 to 18 m, and A3 at
   14 to 23 m. Both rules are settled, but should `publish` say when this happens?
4. **A great stretch has no warning.** Tie A1@4 to B1@4, and A1@4.001 to B1@4.02. That millimetre
   gets a factor of 20, which only `mappings` shows.
5. **`locate` points into a file whose header is damaged.** Change a sealed file's header from
   `offset,density` to `density,offset`. `locate` succeeds, and a program that names the columns
   from that file would swap them. `read` isn't affected, and `verify` reports the file.
6. **`locate`'s first row can be a `tie`.** In README.md's first example, `locate --from 7` begins
   with `tie,7,14,B1`. README.md says that a `tie` is joined "to the row above", and here that row
   is in the splice but isn't printed. The tests' model expects `tie`. Should it be `piece`?
7. **A `--from` below the record reports no gap.** In that example, which ends at 14 m,
   `read --from 20` prints just the header and succeeds. It takes a `--to` to get the gap.
8. **With `--core`, a gap's message can be untrue of the site.** In that example, exclude B1 down
   to 2, and publish. `read --core B1` says `only excluded sediment covers 5 to 7 m`, though A1 is
   usable there.
9. **A `publish` that changes nothing locks out the release from before marks.** It rewrites the
   catalog, which that release then calls damaged, though the store has no mark and no new version.
10. **Restoring an old `catalog` reuses version numbers.** Copy it at version 1, publish version 2,
    and put the copy back. `verify` passes, and a later `publish` makes a different version 2.
11. **A store's files can't be links that lead out of it.** Move cores/ elsewhere and link to it.
    `read` and `seal` exit with 3, and advise changing package.stet, which a user can't do. A link
    to the whole store works.

## 2027-01-07, at 3a15017

This review looked where the one above didn't. It found one small bug, which loses no data and gives
no wrong sample. That bug, and items 12, 13 and 18, have since been fixed.

### The bug
**A store whose path ends in `/.` can be read, but not made or changed.**
- Input: after README.md's first example, `splice site/. tie A1@8 B1@3`. It's the same with `init`,
  `seal`, `retract`, `exclude`, `unmark` and `publish`, and with `"$PWD/."` from inside the store,
  which is what a script's `"$PWD/$store"` gives when the store is `.`.
- The right answer: `tie 2: A1@8 = B1@3`. README.md asks only that STORE is a folder, and keeps exit
  code 3 for a file that's damaged or can't be read or written. `splice site/. read` works, and so
  do changes through `.`, `site/` and `site/./`.
- What it did: it added no tie, exited with 3, and printed `splice: "(an invalid path, such as one
  with a name that's empty, . or .., or contains a slash)": the path or the operation is invalid`.

### What was tried
- About 45 paths for a store, and `seal` from links, named pipes and a part-read standard input.
  Options that were repeated, empty or misplaced, and odd numbers and reasons.
- 1,500 random stores whose files span many blocks, with cells of several lines, mixed line endings,
  equal offsets and differing columns, under stretches and marks. `read` and `locate`'s bytes agreed
  with another CSV reader and the mappings, with `--core` and without.
- 400 random stores passed through four earlier releases in turn, and then this one. No version's
  answers changed, and `--core` agreed with the splice in each.
- 2,960 runs of nine commands, each with one of its file system calls failed, interrupted or killed.
  Every change was whole or absent and could be repeated, and no failure passed for a success.
- Signals, non-blocking pipes, both outputs in one file, a limit on file size, a store without write
  permission, and two minutes' wait for input, for a reader and for the lock.
- A core's file of 4.5 GB, which sealed in 20 s and read back the same, and an unclosed quote above
  three million rows.
- 26 shapes of site, such as every core tied to one long log, nested loops and 100 holes side by
  side. A throwaway loader wrote their catalogs. With up to 6,000 ties, `publish` took under a
  second, and each of the 1,500 stretches that were checked on each site was forced. Four times the
  ties took up to about 20 times as long, and 16 s at worst.

A real power cut, and a real read-only or network disk, still haven't been tried.

### For the owner to decide
These go on from the list above, and start from README.md's first example.

12. **A small exclusion can hand the rest of the splice to an untied core.** Seal X1 in hole X at 0,
    14 m long. The splice ignores it. Exclude A1 from 1 to 1.01, and X1 supplies all of 1 to 14 m,
    in place of the tied A1 and B1, with no warning. Should the splice go back to tied sediment once
    the void ends?
13. **A repeated option silently drops the earlier value.** `exclude A1 --from 1 --to 2 --from 5
    --to 6` excludes only 5 to 6, so the first void stays in. `read --core A1 --core B1` prints only
    B1, though the ticket's aim is two cores side by side. Should these exit with 2?
14. **Preferring a core again doesn't bring it back.** Prefer A1, then B1, then A1, and publish.
    Each command succeeds, but B1 still supplies 5 to 9 m. NOTES.md says so, but the only sign is
    that the third command prints `mark 1`.
15. **A file that's cut short in a row's last cell is sealed for good.** Pipe in a file that stops
    at `4,1.3` of `4,1.375`, as when the program before it dies. `read` gives 1.3, and the whole
    file is then refused. Should `seal` warn of a last row with no line ending?
16. **Losing one core can stop all publishing.** Delete a core's file and its index. `publish` exits
    with 3, even once that core is excluded, and only a copy of the file mends it. But if just the
    file is lost, `publish` succeeds without a word, and makes a version that needs it.
17. **Write-protecting the sealed files makes harmless commands fail.** After
    `chmod a-w site/*/*`, a repeated `seal` or `publish` exits with 3. So does sealing a second core
    with the same bytes, or publishing a mark that leaves the splice as it was.
18. **A query needs a disk that can sync the store's folder.** With that call made to answer
    "read-only disk" or "not supported", `read` exits with 3 and prints no sample, though every file
    is readable. That could keep someone from rescuing data off a disk that has turned read-only.
19. **Spaces in a header make another column.** A core with `offset, density` gets its own
    ` density` column in `read`, and empty cells under `density`, with no warning.
