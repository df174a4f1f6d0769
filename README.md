# Drought Water Priority Board

In a dry summer, a Dutch water authority has to share its intake among dikes, nature reserves,
farms, industry and towns. This page ranks those users in four priority columns, and follows the
canals to show who would really gain when one of them is moved down. It runs in the browser, with no
server. It's written in Stet, whose pages are experimental, and has only been tried in Chromium.

## Run it

You need Stet, and Node 22.15 or later.

    stet run --watch    # serves the page at http://127.0.0.1:8080
    stet prove          # proves the rules
    stet test           # runs the tests, some of them in Chromium
    stet release        # writes the site to site/dist

## Find who would gain

The page opens on an invented authority, which Load the example in the Exercise menu brings back.
Suppose that the river falls. What does the power station's priority cost the others?

1. Type 7000 in **River supply**, and press Enter. The line under the bar reads "6,463 delivered +
   537 lost on the way + 0 unused = 7,000 l/s".
2. Click the **Power station** card. The panel under the board tries it at priority 4, and shows
   where its water would go, in l/s:

       Power station    −1,305
       Greenhouses        +560
       Paper mill         +360
       Potato fields      +163
       Dairy pastures     +123
       Pear orchards       +27
       Lost on the way     +72

3. Look under **Short, but gains nothing**. Reed marsh is there, because it's held at Fen culvert,
   which is full.
4. Nothing has moved yet. Click **Move to priority 4** to make the move, and Undo to take it back.

## What else you can do

- **Drag a card to another column.** While you hold it, the page shows who would gain, and why the
  others wouldn't. With the keys, press Space on a card's handle, then the arrows, then Space.
- **Compare all the moves.** While no card is chosen, the panel tries each user at priority 4. Those
  who would give up nothing, so that nobody gains, are named together in its last row.
- **Click a card** to see why it's short, and whose move would help it.
- **Open As the river falls** for a chart of each user's share at every supply, and for the least
  supply that serves each column or meets every minimum.
- **Enter your own network** of up to 60 channels and 100 users, with flows of up to 1,000,000 l/s.
  Use Add channel and Add user. To edit one, click a channel on the map, or any name under Channels
  and users. A user's form can also give it a vital minimum, to be served at a higher priority.
- **Show the water in l/s or m³/s,** with the switch beside the supply.
- **Save the exercise as a file, export the deliveries or start afresh,** from the Exercise menu.

## How the water is shared

The network is a tree that begins at the river. A channel's capacity limits what enters it, and it
loses a fixed percentage of that. Users draw at a channel's end, and a user's *way* is the walk from
the river to there. Water is counted in whole liters a second. It doesn't return to the network or
take time to flow.

The four columns are served in turn. Within one, every user's share of its demand rises together,
and each stops when a *place* on its way is full, which is a channel or the river. Shares are
measured where the water arrives, so a far user gets the same share as a near one, though it costs
the river more. In a tie, an odd liter goes to the user who was entered first. A higher priority is
sent water even if all of it is lost on the way.

**A vital minimum** is from 0 up to the user's demand, and has a priority of its own. At 0, or left
blank, there's none. If the card is in a lower column than its minimum, the user has two *portions*:
the minimum, in its own column, and the remainder, in the card's. Each shares there like a user with
that demand, and the first liters count toward the minimum. Otherwise the whole demand is one
portion in the card's column, and the minimum is remembered. Either way, a user is below its minimum
if its whole delivery is less. A move takes the card, and leaves the minimum's priority alone.

**A card explains its user's first short portion,** and the shortage has two parts. What the portion
would gain if its whole column went first is owed to higher priorities. Only the user's own minimum
then stays ahead, so no user is its own higher priority. The rest is owed to the nearest place on
its way that would then be full, which needn't be full now.

The card says **Higher priority** if at least half of the shortage is owed to higher priorities. It
also does if any is, and either the portion gets nothing now or the nearest full place on its way
would no longer hold it back. Otherwise it says **River** or **Narrow channel**, whichever that
place is.

## What's proved

These hold for every network that the page accepts. They're about what the code in site/src/rules
works out. That the page asks it the right question, and shows its answer, is only tested. Apart
from those on the figures, they speak of the true water, in whole l/s.

**The sharing** ([promises](site/src/rules/promises.stet),
[allocation](site/src/rules/allocation.stet), [turns](site/src/rules/turns.stet),
[portions](site/src/rules/portions.stet))

- **No channel carries more than its capacity,** and nobody gets more than they asked for.
- **Deliveries, losses and unused water add up to the supply,** exactly. The water also adds up at
  the end of each channel, and each column's total is the sum of what its portions receive.
- **A lower priority never receives water that could have reduced a higher priority's shortage.**
  Whenever a portion is short, a place on its way is completely full, and no portion in a lower
  column receives anything through it.
- **Shortages are shared as evenly as the canals allow.** Take a user's first short portion, and any
  other in its column that draws through that full place. If the other handed it just 1 l/s, the
  other would have the smaller share.
- Liters are given out column by column, and within one as the shares rise. A user gets its next
  liter just if there's then room all along its way, and draws through no other channel.

**Moves and other changes** ([comparisons](site/src/rules/comparisons.stet),
[what_if](site/src/rules/what_if.stet))

- **A move down never costs another user water,** and never brings the mover more. A move up never
  helps another user. A card's place in its column changes nobody's water.
- **Trying priority 4 is enough.** If any move down would bring somebody more, that user's move to
  priority 4 is among those that are tried, and brings them at least as much.
- Each "who would gain" figure is the difference in a whole delivery that moving one user makes.
  What the mover gives up turns up with other users or in the losses, and the river gives as much as
  before.
- A move's outcome lists each loser and each gainer once, with the largest loss or gain first. It
  also lists just those who fall below a minimum, and just those who reach one.
- "Short, but gains nothing" has just those who stay as short as before though water is freed. A
  channel that's given as the reason is the nearest full one on their way, and isn't on the mover's.
  Others are said to take the water only if somebody gains, and it's said to be lost only if nobody
  does.
- Giving a user a minimum, or raising it or its priority, never brings that user less or another
  more.
- What a lower column asks for changes nothing for a higher one. More supply never leaves anybody
  with less, and doesn't help a user who's held by a channel.

**The cards** ([limits](site/src/rules/limits.stet))

- **A shortage's two parts are never negative, and add up to it.** They and the card's limit are
  just as "How the water is shared" says.
- **A card's limit is something that's in the portion's way.** That's the nearest place that's full
  now, or another user who has a portion in a higher column and that place on its way too.
- A card never says "Higher priority" if going first would bring the portion nothing. It never says
  "River" or "Narrow channel" if going first would make up half or more of the shortage, or bring
  some water where there's none. If it says one of those and has both parts, the rest is owed to
  that same place.

**The supplies that are needed** ([minimums](site/src/rules/minimums.stet),
[needs](site/src/rules/needs.stet))

- The users who are counted as below their minimum are just those whose delivery is less than it.
- **The least supply for the minimums is exact.** Every minimum is met at that supply and at each
  larger one, and at no smaller one. There's said to be none just if no supply up to 1,000,000 l/s
  meets them all.
- A column's heading in As the river falls speaks of the whole deliveries of the users whose cards
  are in it. It says "still short" just if the river holds one of them back at 1,000,000 l/s.
  Otherwise it says "stays dry" just if they all get nothing then, and so at every supply.
- **Any other heading's supply is exact.** At it and at each larger one, each of those users has all
  that any supply up to 1,000,000 l/s would bring it. At each smaller one, one of them has less.

**The figures** ([figures](site/src/rules/figures.stet), [units](site/src/rules/units.stet))

- **Each figure of a plan or a move is exact in l/s, and less than 0.01 from the true amount in
  m³/s.** So is the sum of the figures for a shortage's two parts.
- A demand, a minimum or a capacity is never shown as less than the water that fills it, and is
  shown as the same if it's met exactly. For the river, that's only tested.
- A user's shortage, a minimum's lack or a channel's room reads 0.00 only if there's none, even
  where the figures beside it are alike. A few liters of the river's unused water, or of one part of
  a shortage, can read 0.00.

**Edits and files** ([edits](site/src/rules/edits.stet), [names](site/src/rules/names.stet),
[flaws](site/src/rules/flaws.stet))

- **A move changes that user's column and the order of the cards there, and nothing else.**
- Setting the supply, or adding, changing or removing a user or a channel, changes just that. Cards
  may get other places and channels other numbers, and a removed channel's users and branches are
  joined to its source.
- The check on a file's names finds a repeat just if there is one.
- If a file's channels and users are each valid, and not too many, the search for a fault among them
  finds one just if they don't make a network. That it blames the right entry is only tested.

Sharing the water, finding the limits and trying a move always end without a panic. No edit panics
if it's given channels that exist, no loop, and room for what it adds. The proofs leave out running
out of stack, and the recursion is at most 61 calls deep.

## What's checked as it runs

- On every call, the rounded deliveries, losses and unused water have to add up to the supply's
  figure, the columns' and the users' to the same total, and a move's to nothing.
- A network is checked whenever one is read. It has to be a tree from the river, within the limits
  on its size and numbers, with a different id for each user and no minimum above its demand.
- An edit checks what it's given, and forms and files are checked as "Refusals" says.

## What's only tested

Generated networks go up to the page's limits.

- **All that the page draws, saves, opens, undoes and exports** is only tested, as is that the forms
  offer only edits that are accepted. Tests read the cards, the map, the chart and the tables back
  from small networks that were worked out by hand, and the cards from two of the largest size.
- **The sharing matches two slow models,** which treat each portion as a user of its own. One pours
  a liter at a time, for flows of up to 300 l/s, and the other searches for each delivery.
- Taking the lower columns off the board changes nothing for the higher ones. A card has the same
  limit, and names the same place, whether the higher columns are moved down or taken off the board.
- A rounding that adds up is always found. It also adds up within each column and at the end of each
  channel, and no other that does has less error, as tried against every choice on small networks.
- A figure is written with two decimals, and a shortage's parts add up to its figure in the table of
  users. The switch of unit changes nothing but the figures, and is kept by the browser alone.
- Tests cover where a moved or new card lands, that the others keep their order, the order of the
  map's rows and the chart's readings. They also cover which minimums a column lists, who is named
  under each cause in "Short, but gains nothing", and who is in the last row of "Who would gain".
- The card, the panel and the exports agree in their wording of a shortage. The exports are read
  back and compared, but weren't tried in a spreadsheet.
- A refusal's wording is tried with each field of the example damaged in 17 ways.
- Touches are tried on Chromium's emulated screen, and no real phone was used.
- The offer of an unreadable exercise is tried with two tabs open and with full storage. Finding the
  latest relies on how Stet's storage numbers its copies, which its guide doesn't promise.
- The exercise is kept in the storage that outlasts a crash. Killing the browser was only tried by
  hand.

## Limits

- **A deep network is slow.** A move of the slider takes about 0.01 seconds to draw in the example,
  and 0.04 to 0.08 in a random network of the largest size, or up to twice that with minimums. A
  slower machine has needed 1 second there. But with 100 users on a chain of 60 ever narrower
  channels, which fill one after another, a move takes 1 to 2 seconds, and now and then nearly 3.
- **What arrives is rounded down,** so a channel that has any loss and carries water loses at least
  1 l/s. To bring 10 l/s through three channels in a row that each lose 1% takes 13.
- **What's owed to a channel isn't what widening it would bring,** since another place may then
  fill. Say that a ditch of 200 l/s branches from a canal of 220, and a higher priority takes 150 at
  its end. A user there who asks for 400 gets 50, and 200 is owed to the ditch. Widening the ditch
  to 1,000 brings that user only 20 more.
- **In m³/s, a user who's a few liters short can have the same demand and delivery,** in an export
  or on a card. With 1,238 of 1,240 l/s, both are 1.24. In an export, only its limit and detail show
  that it's short.
- **In m³/s, a card can change by 0.01 though its water doesn't,** and two equal amounts can differ
  by that much. That's the price of figures that add up.

## The fine points

### What's shown

When both parts of a shortage are above 0, the card, its panel and the exports give both, as in "27
l/s to higher priorities, 360 l/s to Orchard ditch". Otherwise they speak only of the nearest place
that's full now. If the user has a minimum, they say whether they mean the minimum, the remainder or
the whole demand. The table of users and the exports have the card's limit. They end with the
minimum, its priority and what it lacks, which are blank where there's no minimum.

The supply's bar shows what's delivered to each column, lost and unused. It and the columns' totals
count water where it's served, and a column lists the minimums that it serves for other columns'
cards. Users below their minimum are marked on the board and the map, and counted beside the supply.

The chart in As the river falls joins about 50 exact readings with straight lines, and marks each
minimum. If no supply meets them all, the page names who stays below at 1,000,000 l/s, and the
nearest full place on each one's way. The map squeezes a deep network sideways, so that its names,
shares and flags stay in view.

### Units and numbers

The page shows l/s until m³/s is chosen. The choice belongs to the browser, so every tab follows it,
and it outlasts a reload and the opening of another exercise. It isn't saved in a file, and Undo
doesn't touch it. Percentages, limits and marks such as "full" always go by the true amounts.

What's typed is always in whole l/s, and the slider keeps its stops. The page is in English and
writes 2,000. It refuses a typed number that could be read in two ways, so a browser that's set to
Dutch asks for 2000.

In m³/s, every amount has two decimals, and the figures still add up. That goes for the supply's
line, the exports, the deliveries in a column, the water at the end of each channel, a shortage's
two parts and the changes in a move. So a figure is the nearest hundredth unless a sum needs the one
on its other side. Of a supply of 2.00, a delivery of 1,235 l/s and the 765 that's unused can't both
be rounded up.

- A demand, a minimum or a capacity is rounded along with the water that it gets. So is a column's
  demand, which isn't the sum of its cards' rounded demands.
- A supply or a mover's change that's above 0 is shown as at least 0.01. So is a user's delivery or
  gain, unless the sums leave no choice. A change of 0.00 has no sign.
- A move's figures are its true changes, rounded, and not the differences between rounded cards.
- The least supply for the minimums, or for a column, is rounded up, so that the figure is enough.

### Exports

There are two CSV exports, which are named after the exercise and follow the switch of unit. One has
commas between its cells. The one for Dutch spreadsheets has the same cells with semicolons, and a
decimal comma. No amount has a mark for thousands, except in l/s in the details of the first.

### Undo, and replacing an exercise

The last 200 changes can be undone, until the page is closed or reloaded, or another tab makes a
change. Another tab's change also closes an open form, with a notice. A new change leaves nothing to
redo. A touch that scrolls the page or is canceled changes nothing, even on the slider.

The browser keeps one exercise, and the page asks before it replaces yours with another. A file
that's the same as the exercise replaces nothing, and the page says that it's already open.

### Refusals

No two users can have the same name, and no two channels, even in different case. Names that differ
in the spaces between their words don't count as the same. A form refuses a repeated name, or a
minimum above the demand, and says why. An exercise that repeats a name isn't saved as a file.

A file is refused, with the reason, if it has over 1,000,000 bytes, a field that the page doesn't
know, or a name, a number or a link that the forms wouldn't allow. The reason names the user or the
channel at fault. If that name is faulty, or wouldn't show which entry is meant, it gives the
entry's place in its list, counted from 1, where the river is channel 1.

### What the browser holds

An unknown field in the browser's own exercise is ignored. If that exercise can't be read, the page
shows the example and a warning, which offers it as a download, exactly as the browser holds it. The
Exercise menu still offers it after later changes and reloads. If this has happened more than once,
the latest is offered, and if it never has, nothing is.

### Earlier releases

Exercises and files from before there were minimums open with none. If the first release gave the
river a source, that's reset. An exercise that the browser already holds keeps any repeated names.

Reload any tab that still runs an earlier release. One from before minimums ignores them, and drops
them if it saves the exercise. The earliest don't see the changes that this one makes at all.

## The code

All of it is in site/src, and tests are in the .tests files beside what they try.

| Where | What it has |
|-|-|
| rules/ | The rules, with no page in them. Their lemmas are in rules/proofs. |
| rules/models.tests, rules/samples.tests | The tests' slow models, and their networks. |
| exercise.stet | The open exercise, its changes and Undo. |
| browser_storage.stet | Where the browser keeps the exercise. |
| screen.stet, slider.stet, cards.stet | What's open, and the slider or the card that's held. |
| water.stet, display.stet, words.stet | The water that follows, its figures and their wording. |
| files.stet, replacing.stet | Saving and opening files, and the question before replacing. |
| exercise_file.stet | The fields that a file may have, and the wording of a refusal. |
| exports.stet | The two CSV exports. |
| app.stet, views/ | The page and its views, each beside its styles. |
| page.tests | The helpers that the page's tests share. |

The page uses Stet's look, sortable, data_table, undo, uploads, icons, dialog, toasts, tabs, menus,
tooltips and shortcuts. These parts might have fitted, and were left:

- tree_view, since the map's rows have to line up with the water that's drawn behind them.
- zoomable and panes, since the map is a column of labeled rows that only needs to scroll.
- data_table for the findings, which are short ranked lists. It draws the two real tables.
- combobox, since a plain select is enough for 60 channels.
