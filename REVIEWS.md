# Reviews

## 2027-01-07, after sets got free removal (206e89b)

No bug was found.

### What was tried
- 3,000 random menus and orders, each with the hands both ways round, against a model written for this
  review. They had up to 40 layers, overlapping allowances, art nails, free removals, many ties, both
  kinds of tax, and prices of 0 and 2^63 - 1. Every row of every receipt matched. So did the ticket's
  seven cases.
- About 70 odd or broken inputs: null, wrong types, repeated and misspelled fields, numbers at their
  limits, Shift JIS, UTF-16, a byte-order mark, and a file cut short. Each was priced or refused with a
  reason. Names with line breaks, emoji or the receipt's own words add no row.
- A link, a folder, a pipe, closed input, a full disk, and the receipt piped back in as the order.
- The library from another project, with a menu and an order sent through JSON and back.
- Speed, against 20 sets. With ten art nails each, 60 layers take 0.2 s and 300 take 0.9 s. With none,
  200,000 layers take 0.5 s. With five, 20,000 layers take 16 s, but no real order is near that size.

### For the owner to decide
These are as README.md or NOTES.md describes them, but could hurt a user.

1. **A visit for removal alone can be billed as a set.** Trial is ¥3,500, for first visits only, and makes
   acrylic removal (¥400) free. A new customer has ten acrylics taken off and gets no layers. The bill is
   "Set Trial ¥3,500", and not ¥4,000 of removal. That's the lowest price, but the salon may mean the
   removal to be free only with new nails. It's part of the first open question in NOTES.md.
2. **Names that look alike can lose a customer a set.** A menu that lists ゴールド (¥550) twice, with ゴ as
   one character and as コ with a mark, is accepted. Nine nails of one and a nail of the other count as
   two colors, so a ¥4,500 one-color set is ruled out, and the total is ¥6,050 in place of ¥4,950. If the
   menu has just one spelling, an order with the other gets `the menu has no decoration "ゴールド"`,
   with no hint of what differs.
3. **A second coat that's entered is charged.** Two layers of nude (¥550) on each nail, under a ¥4,500 set
   with one color per nail, total ¥11,000 in place of ¥4,950. Only README.md warns the artist.
4. **A quote that a caller has changed prints a receipt that doesn't add up.** After `is_free` is set on
   a ¥400 removal, its row says "in set", the rows add up to ¥6,100, and the subtotal is still ¥6,500.
5. **Only the command is sure to refuse a misspelled field.** A caller that reads a `Menu` with
   `json.decode`, and not `json.decode_strict`, has `free_removal` (with no s) skipped, and the removals
   are charged: ¥7,975 in place of ¥7,150. NOTES.md says that an unknown field is refused. README.md
   now tells a caller which function to use, but the library doesn't enforce it.
