# Reviews

## 2027-01-09, at e3b8338

**No bug was found in the program.** README.md was wrong in one place, and is corrected. It implied
that the river's room never reads as nothing while there is some, but with a supply of 2,000 l/s and
a demand of 1,996, the page gives 0.00 m³/s unused. A test shows that this is meant.

### What was tried

All of it was on the released page, in Chromium.

- 617 random small networks, with minimums, trickles and losses of up to 99%, in both units, against
  a separate model that pours one liter at a time. The supply's line, the cards, a shortage's parts,
  the map, "Who would gain", the least supply and the table of users all agreed with it, and so did
  both exports, which were read for a third of them.
- 120 networks of 60 channels and 100 users in m³/s, where the line and the cards always added up.
- Typed decimals, marks for thousands and numbers out of range, in English and in Dutch.
- Files that were cut short, doubled, deeply nested or of a later version, and names with quotes,
  line breaks and formulas.
- Double clicks in forms, Undo with a form open or a card held, and another tab's change during a
  drag or a question. Full storage, an unreadable exercise, a killed browser, and widths from 320 px.
- A tab that still ran the release before minimums. It showed the water without them, and said that
  it couldn't save, so they weren't lost.

The exports weren't tried in a spreadsheet, and no other browser was tried.

### For the owner to decide

None of these breaks a rule, but each could hurt a user. The worst is first.

1. **In m³/s, a card can change though its water doesn't.** In the example at 9,500 l/s, move Raised
   bog to priority 4. Potato fields has 1,076 l/s before and after, but its card goes from 1.08 to
   1.07, as if another's move down had cost it water. Typed demands move too. If A asks for 1,234 at
   priority 1 and B for 1,000 at priority 4, A reads "1.23 of 1.23" at a supply of 1,500, and
   "1.24 of 1.24" at 1,506. It's the price of figures that add up, and the page doesn't explain it.
   Should it?
2. **In m³/s, a short user can look served in an export.** With a supply of 1,996 and a demand of
   2,000, its row has a demand of 2.00 and a delivery of 2.00. Only its limit and detail say that
   it's short, so a spreadsheet that subtracts finds no shortage. The table has 2.00, 2.00 and 0.01.
3. **In m³/s, a few liters can read as none.** Of five users who each get all of their 4 l/s, three
   read "0.00 of 0.00". A minimum of 4 l/s on a demand of 1,000 reads "Minimum 0.00 m³/s at
   priority 1: met". With a supply of 6, where A asks for 3 at priority 1 and B for 9 at priority 2,
   B says "Higher priority", with "0.00 m³/s to higher priorities, 0.01 m³/s to the river".
4. **A replaced exercise can be lost while the page is still open.** The question says that Undo
   "can only bring it back while this page stays open". Replace your exercise, and change the supply
   in a second tab: neither tab can then bring it back. README.md says that another tab's change
   ends Undo, but the question doesn't.
5. **A deep network is slower than README.md says.** It gives 0.04 to 0.08 seconds for a move of the
   slider at the largest size. Here a random network of that size took about 0.1. A chain of 60 ever
   narrower channels, with 100 users at priority 3, took 1.0, and 1.9 when each had a minimum.
6. **Two users can have names that look alike.** "Peat dike" is accepted again with two spaces, or
   with a no-break space, as pasted text may have.

## 2027-01-09, again, at 4ceb925

**One small bug was found,** in a heading of As the river falls. No delivery was wrong.

### The bug

**A column whose cards are all served in full can be said to need more water, or to be short.** It
was seen where a column's only card has its whole demand as a minimum at a higher priority.

- **Input.** There are no channels. A asks for 1,000 l/s at priority 2. B asks for 100 at priority
  4, with a minimum of 100 at priority 1. Open As the river falls. Then make A's demand and the
  supply 1,000,000.
- **The right answer.** B is the only user under "4 Other use", and has all its water from a supply
  of 100. README.md calls the heading's figure the least supply that gives a column all that it can
  get, so it should give 100, or no figure. It should never call the column short.
- **What the page did.** The heading said "gets all that the canals can bring at 1,100 l/s". With
  the larger demand it said "is still short at the largest supply, 1,000,000 l/s", right above B's
  100%, while the board gave that column "0 of 0 l/s".

### What was tried

All of it was on the released page, in Chromium, and mostly where the first review didn't look.

- 255 random networks with minimums, in both units, against a separate model. Every user's panel
  agreed with it, and so did all 3,045 moves up and down: their figures, who crosses a minimum, and
  who gains nothing. Each of 668 headings gave a supply that's enough, though not always the least.
- About 1,300 random steps against a model of the edits: adding, changing and removing users and
  channels, giving a channel another source, Undo, Redo and reloads. What was saved always agreed.
- A tab that was frozen, or left and reached again by Back, while another tab made changes. Storage
  that the browser blocks. Exporting and changing views while a card is lifted.
- Emulated touch, double clicks on cards, the slider's keys and changing scale, printing, dark mode
  and forced colors. Both tables at the largest size and five widths, and in four other languages.
- Files with a byte-order mark, another encoding, huge ids or repeated keys, and odd titles.

Not tried: a spreadsheet, a real phone, a screen reader or another browser.

### For the owner to decide

The first review's six points are still open. These are new, and the worst is first.

1. **A channel can be blamed for far more than widening it would bring.** The supply is 1,000, and A
   asks for 5,000 through a canal of 990. Its panel says "Narrow channel: 4,010 l/s short", but a
   canal of 5,000 brings it just 10 more. With A at priority 2, and B asking the river for 100 at
   priority 1, it reads "90 l/s to higher priorities, 4,010 l/s to Canal 1". That's README.md's
   rule, but staff could read it as a case for dredging. Should the panel name the next limit?
2. **On a phone, scrolling can change the supply.** At 390 px, a swipe upward that began on the left
   of the slider scrolled the page, and also took the example from 10,000 to 1,300 l/s, which was
   saved with no notice. Undo brings it back until a reload. A plain slider in Chromium moves too.
3. **In l/s, the Dutch export's details have a comma for thousands.** In the example at 5,000 l/s,
   Dairy pastures has "1,757 l/s to higher priorities, 43 l/s to the river". A Dutch reader could
   take that for 1.757, and the same export in m³/s does use the comma for decimals. The ticket
   keeps the l/s exports as they were.
4. **Undo doesn't always bring back what a notice promises.** Change the example's supply to 9,000
   and then 8,000, save it as a file, and open that. The page says "Undo brings back what was here",
   but Undo gives 9,000. And each arrow key on the slider is one of the 200 changes, so after 200
   presses a replaced exercise is gone for good, though the page stayed open.
5. **The chart's straight lines can be far from the truth.** The supply is 10,100. A asks the river
   for 10,000 at priority 1. At priority 2, B asks it for 50, and C asks for 5,000 through a canal
   of 100. B gets 2%, as its label says, but its strip is 67% high at the supply's line. In the
   example as it opens, the chart was never more than about 1 point out.
6. **Rounding down makes small flows lose more than their percentage.** Through ten channels in a
   row that each carry 50 l/s and lose 1%, 40 l/s arrive, and not 45. Of 10 l/s, nothing arrives. So
   a ditch that's entered in sections loses at least 1 l/s in each.
7. **A misspelled field in a file is dropped without a word.** With "minimun" for "minimum", the
   file opens as usual, and that user has no minimum.
