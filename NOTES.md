# Notes

## Open questions about the spec
None.

## Rules that must always hold
1. Every layer on every nail is either covered by the set or charged once, at its menu price.
2. A set covers no more than it includes, and is only given to a customer who is eligible for it.
   It never covers more on a nail than it includes there, and its art is never spread over more nails
   than it sells.
3. The customer gets the cheapest eligible set, with its included decorations used where they save
   most, or individual prices if those are lower. No other choice of art nails would cost less. That's
   so whether or not prices include tax. The cheapest is the one that leaves the least to pay on the
   whole bill, so the removals that a set makes free count in its favor, even for an order with no layers.
4. Swapping the left and right hands never changes the total or the tax by a yen.
5. The subtotal is the design, removal, repairs, extensions, extra time and surcharge, each counted
   once. Tax is worked out once, on the whole bill, and a fraction of a yen is dropped.
   - If the menu's prices include tax, the customer pays exactly the sum of the posted prices on the
     receipt, and the tax shown is the part of that sum that is tax: total × rate ÷ (100 + rate).
   - If they don't, the tax is subtotal × rate ÷ 100, and the customer pays it on top.
6. The appointment is long enough for all the work, however it's billed.
7. Nothing that's missing from the menu is priced by a guess or left out: the order is refused.
   Any other order gets a price.
8. The receipt shows every charge once, on its own finger, in lines that add up to the subtotal.
9. The comparison shows each set at its own lowest price, or with a true reason against it.
10. Every removal that's ordered is on the receipt once. It's free just when the set on the bill names
    it, and is otherwise charged at its menu price.
11. A free removal takes as long as one that's paid for.
12. No order is priced from a menu in which an allowance names a decoration that its own kinds already
    cover.

## Other rules
- A menu's prices are before tax, unless its `prices_include_tax` is true. Then all of them include
  tax, and the receipt says "Tax included", even of ¥0, and compares the sets "with tax".
- `prices_include_tax` has no bearing on which set is chosen, which layers it covers, or how long the
  appointment is.
- Each set states its own conditions: first visits only, a limit on colors, and decorations that it
  can't be combined with.
- An allowance's `count` counts layers, even on one nail. A layer is one thing that the salon sells,
  so a second coat that it doesn't charge for isn't entered.
- A menu is refused if a set has an `art_nail` allowance and no art nails, or art nails and no such
  allowance, even if the customer isn't eligible for that set.
- A refusal under rule 12 names the set, the decoration and its kind, for the first such decoration in
  the order written. Any other mistake in the menu is reported ahead of it, even one in a later set.
- Both an extension for a nail and extra time for the visit are offered.
- The artist's surcharge is a flat fee.
- Only Stet calls the library. Other languages use the command.
- `receipt` prints a quote as it's given. If a caller changes its amounts, they aren't added up again.
- A set wins a tie with individual prices, and the earlier set on the menu wins a tie with a later one.
- An order gets at most one set, for both hands. What it doesn't use of an allowance is lost, and what
  one nail doesn't use never moves to another.
- Of equally cheap choices of art nails, the one with the fewest nails is taken, which may be none. Then
  it's the one whose first nail is earliest, then whose second is, and so on, from the left thumb to the
  right little finger.
- With the art nails settled, the earlier of equally priced layers is covered first, in that same order.
- The receipt has a row for each art nail, straight after the set's and in that order. It charges nothing.
- A set never covers repairs or extensions, even one that has a free removal's name.
- A free removal is free on any number of nails, with or without layers. It uses no allowance, and
  doesn't make its nail an art nail.
- A set's price in the comparison is the design's alone, so the lowest one may not be the set on the
  bill. Anything that a set would save on removals is beside that price, as "saves ¥1,500 on removal".
- A menu is refused if a set's `free_removals` has a name that isn't among its removals, even if the
  customer isn't eligible for that set. A name that's listed twice counts once.
- `max_colors` counts the different decorations of kind `color` on both hands, covered or not.
- Extra time is charged by the started block, and the whole block is added to the appointment.
- Layers may be stacked in any order, and repeated.
- Names have to match exactly, in case, in character width and in encoding. Two that look alike but
  are encoded differently are different names.
- The command refuses an unknown or repeated field in the JSON. A caller that reads JSON itself chooses
  how strictly.
- An allowance that lists no kinds or decorations is refused.
- If several things rule a set out, the reason shown is the first visit, or else the limit on colors,
  or else the design's first excluded layer.
