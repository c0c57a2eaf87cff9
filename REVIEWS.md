# Reviews

## 2027-01-07, at a9c566d

No bug was found.

### What was tried
- The 32 given cases, and both scripts in slow/.
- 3,000 random stores, each published three times, against a separate model of which ties are
  accepted, stretches, where groups lie, the splice's choices, marks, `read`, `locate`, `--core` and
  old versions. Cores were 1 micrometre to 48 km long, and ranges ended on a boundary or a
  micrometre from it. The only difference is item 6 below.
- About 40 odd CSV files: line endings, byte-order marks, blank lines, bad quotes, cells that look
  like rows, a repeated header, other encodings and odd numbers.
- Five million samples in a core, 50,000 columns, a 30 MB cell, and 6,000 ties between two cores.
  Sealing, publishing and each query took under a second.
- 900 changes, eight at a time, with 330 killed before they answered. No announced change was lost.
- A core's file cut short, changed or replaced during a `read`, a lost manifest, closed output, a
  store inside a store or behind a link, and `read` piped into `seal`.

### For the owner to decide
Each of these was seen, and is documented or could be wanted, but could hurt a user. Cores are 9 m
long unless it says otherwise, and a name's letter is its hole.

1. **A mistyped `seal` distorts every later version.** Seal A1 at 0 with `--length 90` for 9, and A2
   at 9.5. Seal A1's file again as A1b at 0, and exclude A1. The record now begins at 90 m. Tying
   A1@0 to A1b@0 brings the depths back, but queries still show an `excluded` gap from 18.5 to 90 m.
   Should there be a way to leave a core out of later versions altogether?
2. **A core with no samples can hide one that has them.** Seal A1 at 0 with only a header, and then
   B1 at 0 with samples. `read` prints no sample and reports no gap. Should it warn?
3. **One hole's cores can overlap with no warning.** With A1 at 0 and A2 at 9, `tie A1@1 A2@1` is
   accepted, and all of A2 drops out of the splice. Groups that interleave do it too. With A3 at 18
   and B1 at 5 as well, tie just A1@8 to B1@1 and B1@8 to A3@1. A2 then lies at 9 to 18 m, and A3 at
   14 to 23 m. Both rules are settled, but should `publish` say when this happens?
4. **A great stretch has no warning.** Tie A1@4 to B1@4, and A1@4.001 to B1@4.02. That millimetre
   gets a factor of 20, which only `mappings` shows.
5. **`locate` points into a file whose header is damaged.** Change a sealed file's header from
   `offset,density` to `density,offset`. `locate` succeeds, and a program that names the columns
   from that file would swap them. `read` isn't affected, and `verify` reports the file.
6. **`locate`'s first row can be a `tie`.** In README.md's first example, `locate --from 7` begins
   with `tie,7,14,B1`. README.md says that a `tie` is joined "to the row above", and here that row
   is in the splice but isn't printed. The tests' model expects `tie`. Should it be `piece`?
7. **A `--from` below the record reports no gap.** In that example, which ends at 14 m,
   `read --from 20` prints just the header and succeeds. It takes a `--to` to get the gap.
8. **With `--core`, a gap's message can be untrue of the site.** In that example, exclude B1 down
   to 2, and publish. `read --core B1` says `only excluded sediment covers 5 to 7 m`, though A1 is
   usable there. This goes with the open question in NOTES.md.
9. **A `publish` that changes nothing locks out the release from before marks.** It rewrites the
   catalog, which that release then calls damaged, though the store has no mark and no new version.
10. **Restoring an old `catalog` reuses version numbers.** Copy it at version 1, publish version 2,
    and put the copy back. `verify` passes, and a later `publish` makes a different version 2.
11. **A store's files can't be links that lead out of it.** Move cores/ elsewhere and link to it.
    `read` and `seal` exit with 3, and advise changing package.stet, which a user can't do. A link
    to the whole store works.
