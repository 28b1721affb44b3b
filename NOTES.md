# Notes
A *comp* is the producer's word for the path: one take for each phrase.

## Open questions
- **What scale are ratings and costs on?** SPEC.md gives none. Ratings are 1 to 9, so that each is
  one key, and costs are whole points on that same scale.
- **Where do source times come from?** SPEC.md doesn't say. They're worked out from each phrase's
  beats and each take's tempo, and the producer can type the real time of any phrase in any take.
- **Which phrases are worth singing again?** Here, those that no take can supply, and those whose
  chosen take is rated below a bar that the producer sets.

## Rules that must always hold
1. Every phrase comes from exactly one take, and that take contains it.
2. No other comp that I'd allow has a better total under my ratings and splice costs.
3. A phrase that I pinned comes from the take that I pinned.
4. No splice falls on a boundary that I marked as a held note.
5. I'm told that there's no comp only when there really is none.
6. The edit list is the highlighted comp: every phrase once, in order, at its take's own times.
7. My ratings aren't lost: not by a crash, a slip of a key, or a second copy of the program.
