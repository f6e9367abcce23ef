# Notes

## Open questions about the spec
- **Are the menu's prices before tax?** They are taken to be. Tax is added once, to the whole bill,
  and a fraction of a yen is dropped. A salon whose prices already include tax sets its rate to 0.
  Its total is then right, but its receipt says "Tax ¥0" and "before tax". The alternative is a menu
  setting for prices that include tax, with the tax shown as a part of the total.
- **What makes a set eligible?** The spec doesn't say, so each set states its own conditions: first
  visits only, a limit on colors, and decorations that it can't be combined with.
- **Does a set count layers or nails?** Layers. "Two paintings" covers two layers, even on one nail.
  So an artist who enters two coats of one color on each nail uses up "ten colors" on one hand, and
  the other hand is charged. The alternative is an allowance that counts nails.
- **Are "extensions" longer nails or a longer visit?** Both are offered: an extension for each nail,
  and extra time for the visit.
- **Is the artist's surcharge a percentage?** It's taken to be a flat fee for naming an artist.
- **Are two names that look alike the same name?** Not unless they're encoded alike. ゴ can be one
  character, or コ and a mark. A menu can list both spellings at different prices, and an order in the
  other spelling is refused. The alternative is to normalize names before comparing them.
- **Which languages call the library?** Only Stet. Others can run the command, which prints text.

## Rules that must always hold
1. Every layer on every nail is either covered by the set or charged once, at its menu price.
2. A set covers no more than it includes, and is only given to a customer who is eligible for it.
3. The customer gets the cheapest eligible set, with its included decorations used where they save
   most, or individual prices if those are lower.
4. Swapping the left and right hands never changes the price by a yen.
5. The total is the design, removal, repairs, extensions, extra time and surcharge, each counted
   once, plus tax.
6. The appointment is long enough for all the work, however it's billed.
7. Nothing that's missing from the menu is priced by a guess or left out: the order is refused.
   Any other order gets a price.
8. The receipt shows every charge once, on its own finger, in lines that add up to the subtotal.
9. The comparison shows each set at its own lowest price, or with a true reason against it.

## Other rules
- `receipt` prints a quote as it's given. If a caller changes its amounts, they aren't added up again.
- A set wins a tie with individual prices, and the earlier set on the menu wins a tie with a later one.
- An order gets at most one set, for both hands. What it doesn't use of an allowance is lost.
- Of equally priced layers, the earlier is covered first, from the left thumb to the right little finger.
- A set never covers removal, repairs or extensions.
- `max_colors` counts the different decorations of kind `color` on both hands, covered or not.
- Extra time is charged by the started block, and the whole block is added to the appointment.
- Layers may be stacked in any order, and repeated.
- Names have to match exactly, in case and in character width.
- An unknown or repeated field in the JSON is refused, and so is an allowance that lists no kinds or
  decorations.
- If several things rule a set out, the reason shown is the first visit, or else the limit on colors,
  or else the design's first excluded layer.
