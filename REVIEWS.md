# Reviews

## 2027-01-07, after sets got free removal (206e89b)

No bug was found.

### What was tried
- 3,000 random menus and orders, each with the hands both ways round, against a model written for this
  review. They had up to 40 layers, overlapping allowances, art nails, free removals, many ties, both
  kinds of tax, and prices of 0 and 2^63 - 1. Every row of every receipt matched. So did the ticket's
  seven cases.
- About 70 odd or broken inputs: null, wrong types, repeated and misspelled fields, numbers at their
  limits, Shift JIS, UTF-16, a byte-order mark, and a file cut short. Each was priced or refused with a
  reason. Names with line breaks, emoji or the receipt's own words add no row.
- A link, a folder, a pipe, closed input, a full disk, and the receipt piped back in as the order.
- The library from another project, with a menu and an order sent through JSON and back.
- Speed, against 20 sets. With ten art nails each, 60 layers take 0.2 s and 300 take 0.9 s. With none,
  200,000 layers take 0.5 s. With five, 20,000 layers take 16 s, but no real order is near that size.

### For the owner to decide
These are as README.md or NOTES.md describes them, but could hurt a user.

1. **A visit for removal alone can be billed as a set.** Trial is ¥3,500, for first visits only, and makes
   acrylic removal (¥400) free. A new customer has ten acrylics taken off and gets no layers. The bill is
   "Set Trial ¥3,500", and not ¥4,000 of removal. That's the lowest price, but the salon may mean the
   removal to be free only with new nails. It's part of the first open question in NOTES.md.
2. **Names that look alike can lose a customer a set.** A menu that lists ゴールド (¥550) twice, with ゴ as
   one character and as コ with a mark, is accepted. Nine nails of one and a nail of the other count as
   two colors, so a ¥4,500 one-color set is ruled out, and the total is ¥6,050 in place of ¥4,950. If the
   menu has just one spelling, an order with the other gets `the menu has no decoration "ゴールド"`,
   with no hint of what differs.
3. **A second coat that's entered is charged.** Two layers of nude (¥550) on each nail, under a ¥4,500 set
   with one color per nail, total ¥11,000 in place of ¥4,950. Only README.md warns the artist.
4. **A quote that a caller has changed prints a receipt that doesn't add up.** After `is_free` is set on
   a ¥400 removal, its row says "in set", the rows add up to ¥6,100, and the subtotal is still ¥6,500.
5. **Only the command is sure to refuse a misspelled field.** A caller that reads a `Menu` with
   `json.decode`, and not `json.decode_strict`, has `free_removal` (with no s) skipped, and the removals
   are charged: ¥7,975 in place of ¥7,150. NOTES.md says that an unknown field is refused. README.md
   now tells a caller which function to use, but the library doesn't enforce it.

## 2027-01-08, a second look at the same code (2247227)

No bug was found. This review went where the one above didn't.

### What was tried
- 1,000 random menus and orders of up to 123 layers, changing one thing at a time. Shuffling the nails,
  layers, sets or allowances, or splitting an allowance in two, never changed the price. A bigger
  allowance or a first visit never cost more, and another layer never cost less. The price was always the
  lowest that the sets gave one by one. Orders built to fill a set exactly cost just the set's price.
- The builds from before free removals, art nails and included tax, on 500 menus each that don't use the
  later fields. Every receipt was the same to the byte, and took as long.
- About 50 more odd inputs: the files swapped, two orders in one file, a field repeated in an escaped
  spelling, `550.0` and `"550"`, counts past 2^32, and names that are empty or hold terminal codes. Each
  was priced or refused with a reason. An order that arrives in two pieces gets the same receipt.
- From another project, 100,000 quotes in one process gave the same receipt, in under 1 MB. Editing the
  menu afterwards leaves an earlier quote alone, and `stet prove deps` passes there.
- Speed on large menus. With 60 layers, 100 sets with ten art nails take 1.6 s, and 2,000 sets with two
  take 1.2 s. With 20 sets, 2,000 decorations take 0.3 s. At 20,000, with 6,000 named in each allowance,
  it's 16 s, but no real menu is near that size. Nails paved with 100 stones each take 0.2 s against 20
  sets with two art nails, and up to 4.6 s if they have ten.

### For the owner to decide
The five above still stand. These too are as README.md or NOTES.md describes them, but could hurt a user.
They use the decorations and removals of sample/menu.json, and the totals have 10% tax.

6. **An allowance with both `kinds` and `decorations` covers either, not just what's in both.** A salon
   that means "two paintings, French only" may write `{"count": 2, "kinds": ["painting"], "decorations":
   ["french"]}`. That gives away any painting. In a ¥4,500 set that also has ten colors, ten nude nails
   and two ¥900 flowers total ¥4,950 in place of ¥6,930. Nothing warns that `decorations` has no effect.
7. **Leaving out `per` can lose a customer a set.** "A color on every nail" written as `{"count": 1,
   "kinds": ["color"]}` covers one layer on both hands together. Ten nude nails then total ¥6,050 at
   individual prices, in place of ¥4,950 in the ¥4,500 set. The only hint is its ¥9,450 in the comparison.
8. **A color that's paid for still counts toward `max_colors`.** Ten nude nails in a ¥4,500 one-color set
   total ¥4,950. A ¥600 layer of 桜 over one of them rules the set out, and the total is ¥6,710. A salon
   that would charge for the accent on top of the set expects ¥5,610.
9. **A removal package that's entered as a set can't be had with another set.** Off is ¥1,000, includes
   nothing, and makes other salon's gel (¥300) free. Plain is ¥4,500 for ten colors. Ten nude nails with
   that gel on each are billed as Off and ten colors, for ¥7,150. Both together would be ¥6,050, but an
   order gets one set at most, and the menu has no other way to give one price for all ten removals.

## What the owner has decided since
The menu in 6 is now refused. 1 and 5 stay as they are, and are rules in NOTES.md. 7, 8 and 9 stay too,
and README.md gives them as limits.
