# Notes

## Open questions
- **May a tie put a later core of one hole above an earlier core of that hole?** The spec refuses
  only ties that reverse a core's layers or contradict earlier ties, so this one is accepted.
- **Can a mistake be taken back?** The spec only appends ties, but then one mistyped tie would block
  the right one for good. So a tie can be retracted: it stays on record, and later versions ignore
  it. There's no such way out for a core that was sealed with the wrong file, top or length.
- **May a core be squeezed?** The spec says "shift, stretch and splice", so it never is. Where two
  cores disagree on the distance between two layers, the shorter stretch of sediment is lengthened.

## Rules that must always hold
1. What I measured is never changed or lost once its core is sealed.
2. The layers of a core stay in their order, and two points that I tied get the same depth.
3. My tie is refused if it reverses a core's layers or contradicts earlier ties, and only then.
4. Each spliced depth comes from exactly one core or is a declared gap, and it's a gap only if no
   core reaches it.
5. A query gives me every spliced sample in its range, once, and no others.
6. A published version always returns the same samples. If its files are damaged, I'm told so.
7. A command that fails, crashes or runs beside another makes all of its change or none.
