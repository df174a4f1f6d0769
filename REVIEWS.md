# Reviews

## 2027-01-09, at e3b8338

**No bug was found in the program.** README.md was wrong in one place, and is corrected. It implied
that the river's room never reads as nothing while there is some, but with a supply of 2,000 l/s and
a demand of 1,996, the page gives 0.00 m³/s unused. A test shows that this is meant.

### What was tried

All of it was on the released page, in Chromium.

- 617 random small networks, with minimums, trickles and losses of up to 99%, in both units, against
  a separate model that pours one liter at a time. The supply's line, the cards, a shortage's parts,
  the map, "Who would gain", the least supply and the table of users all agreed with it, and so did
  both exports, which were read for a third of them.
- 120 networks of 60 channels and 100 users in m³/s, where the line and the cards always added up.
- Typed decimals, marks for thousands and numbers out of range, in English and in Dutch.
- Files that were cut short, doubled, deeply nested or of a later version, and names with quotes,
  line breaks and formulas.
- Double clicks in forms, Undo with a form open or a card held, and another tab's change during a
  drag or a question. Full storage, an unreadable exercise, a killed browser, and widths from 320 px.
- A tab that still ran the release before minimums. It showed the water without them, and said that
  it couldn't save, so they weren't lost.

The exports weren't tried in a spreadsheet, and no other browser was tried.

### For the owner to decide

None of these breaks a rule, but each could hurt a user. The worst is first.

1. **In m³/s, a card can change though its water doesn't.** In the example at 9,500 l/s, move Raised
   bog to priority 4. Potato fields has 1,076 l/s before and after, but its card goes from 1.08 to
   1.07, as if another's move down had cost it water. Typed demands move too. If A asks for 1,234 at
   priority 1 and B for 1,000 at priority 4, A reads "1.23 of 1.23" at a supply of 1,500, and
   "1.24 of 1.24" at 1,506. It's the price of figures that add up, and the page doesn't explain it.
   Should it?
2. **In m³/s, a short user can look served in an export.** With a supply of 1,996 and a demand of
   2,000, its row has a demand of 2.00 and a delivery of 2.00. Only its limit and detail say that
   it's short, so a spreadsheet that subtracts finds no shortage. The table has 2.00, 2.00 and 0.01.
3. **In m³/s, a few liters can read as none.** Of five users who each get all of their 4 l/s, three
   read "0.00 of 0.00". A minimum of 4 l/s on a demand of 1,000 reads "Minimum 0.00 m³/s at
   priority 1: met". With a supply of 6, where A asks for 3 at priority 1 and B for 9 at priority 2,
   B says "Higher priority", with "0.00 m³/s to higher priorities, 0.01 m³/s to the river".
4. **A replaced exercise can be lost while the page is still open.** The question says that Undo
   "can only bring it back while this page stays open". Replace your exercise, and change the supply
   in a second tab: neither tab can then bring it back. README.md says that another tab's change
   ends Undo, but the question doesn't.
5. **A deep network is slower than README.md says.** It gives 0.04 to 0.08 seconds for a move of the
   slider at the largest size. Here a random network of that size took about 0.1. A chain of 60 ever
   narrower channels, with 100 users at priority 3, took 1.0, and 1.9 when each had a minimum.
6. **Two users can have names that look alike.** "Peat dike" is accepted again with two spaces, or
   with a no-break space, as pasted text may have.
