# Notes

## Open questions about the spec
None.

## Rules that must always hold
1. Every layer and every removal that's ordered is on the receipt once, on its own finger, and so is
   every other charge. A layer is either covered by the set or charged at its menu price. A removal is
   free just when the set on the bill names it, and is otherwise charged at its menu price. The lines
   add up to the subtotal.
2. A set covers no more than it includes, and is only given to a customer who is eligible for it.
   It never covers more on a nail than it includes there, and its art is never spread over more nails
   than it sells.
3. The customer gets the cheapest eligible set, with its included decorations used where they save
   most, or individual prices if those are lower. No other choice of art nails would cost less. That's
   so whether or not prices include tax. The cheapest is the one that leaves the least to pay on the
   whole bill, so the removals that a set makes free count in its favor, even for an order with no layers.
4. Swapping the left and right hands never changes the total or the tax by a yen.
5. The subtotal is the design, removal, repairs, extensions, extra time and surcharge, each counted
   once. Tax is worked out once, on the whole bill, and a fraction of a yen is dropped.
   - If the menu's prices include tax, the customer pays exactly the sum of the posted prices on the
     receipt, and the tax shown is the part of that sum that is tax: total × rate ÷ (100 + rate).
   - If they don't, the tax is subtotal × rate ÷ 100, and the customer pays it on top.
6. The appointment is long enough for all the work, however it's billed. A covered layer or a free
   removal takes as long as one that's paid for.
7. Nothing is priced by a guess or left out. An order is refused if it asks for something that's missing
   from the menu, or if the menu has one of the mistakes that README.md lists, such as an allowance that
   names a decoration that its own kinds already cover. Any other order gets a price.
8. The comparison shows each set at its own lowest price, or with a true reason against it.

## Other rules
Refusals:
- A mistake in a set refuses the menu even if the customer isn't eligible for that set.
- A refusal names one thing, and a mistake in the menu comes ahead of any in the order.
- A menu's mistakes are reported in this order, whichever sets they're in: a name that's listed twice, a
  set's unknown decoration, art nails that don't match the allowances, a set's unknown removal, and a
  decoration that's named beside its own kind. Of the last sort, the first that's written is reported,
  with its set and its kind. Repeated names are looked for among the decorations, and then the sets,
  removals, repairs, extensions and artists.
- What's missing from the menu is reported in this order: a layer, a removal, a repair, an extension,
  the artist, and extra time.
- An allowance that lists no kinds or decorations is refused.
- The command refuses JSON that has the same field twice.

Sets:
- `max_colors` counts the different decorations of kind `color` on both hands.
- A set may name a decoration in both an allowance and `not_with`. That decoration still rules it out.
- If several things rule a set out, the reason shown is the first visit, or else the limit on colors,
  or else the design's first excluded layer.
- What an order doesn't use of an allowance is lost.
- A set with art nails may be billed with none. Of two equally cheap choices with as many nails, the
  earlier is the one whose first nail is earlier, or else whose second is, and so on.
- Layers may be stacked in any order, and repeated. The earlier of two is the one on the earlier nail,
  or else the lower one.
- A free removal is free on a nail that gets no layers too. It uses no allowance, and doesn't make its
  nail an art nail. A name that's in `free_removals` twice counts once.

The bill and the receipt:
- Extra time is charged by the started block, and the whole block is added to the appointment.
- The artist's surcharge is a flat fee.
- The rows for the art nails come straight after the set's.
- If prices include tax, the receipt says "Tax included" even of ¥0, and compares the sets "with tax".
