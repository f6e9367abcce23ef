# Notes

## Open questions about the spec
- **Are the menu's prices before tax?** They are taken to be. Tax is added once, to the whole bill,
  and a fraction of a yen is dropped. A salon whose prices already include tax sets its rate to 0.
- **What makes a set eligible?** The spec doesn't say, so each set states its own conditions: first
  visits only, a limit on colors, and decorations that it can't be combined with.
- **Does a set count layers or nails?** Layers. "Two paintings" covers two layers, even on one nail.
- **Are "extensions" longer nails or a longer visit?** Both are offered: an extension for each nail,
  and extra time for the visit.
- **Is the artist's surcharge a percentage?** It's taken to be a flat fee for naming an artist.

## Rules that must always hold
1. Every layer on every nail is either covered by the set or charged once, at its menu price.
2. A set covers no more than it includes, and is only given to a customer who is eligible for it.
3. The customer gets the cheapest eligible set, with its included decorations used where they save
   most, or individual prices if those are lower.
4. Swapping the left and right hands never changes the price by a yen.
5. The total is the design, removal, repairs, extensions, extra time and surcharge, each counted
   once, plus tax.
6. The appointment is long enough for all the work, however it's billed.
7. Nothing that's missing from the menu is priced by a guess or left out: the order is refused.
