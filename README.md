# Drought Water Priority Board

In a dry summer, a Dutch water authority has to share its intake among dikes, nature reserves,
farms, industry and towns. This page ranks them, and follows the canals to show who would really
gain when one of them is moved down. It opens on an invented authority, and runs in the browser
with no server. It's written in Stet, whose pages are experimental, and has only been tried in
Chromium.

    stet run --watch    # serves it at http://127.0.0.1:8080, with Node 22.15 or later
    stet prove          # proves the rules
    stet test           # runs the tests
    stet release        # writes the site to site/dist

## How to use it

- **Set the river's supply.** The bar shows what's delivered to each column, lost and unused. A
  touch on the slider that scrolls the page, or is canceled, leaves the supply as it was.
- **Drag a card to another column.** While you hold it, the page shows who would gain, and why the
  others wouldn't. With the keys, press Space on a card's handle, then the arrows, then Space.
- **Who would gain** tries each user's move to priority 4. Those who would give up nothing, so that
  nobody gains, are named together in its last row.
- **Click a card** to see why it's short, whose move would help it, and what its own move would do.
- **Give a user a vital minimum** in its form, to have that much served at a higher priority.
- **As the river falls** charts each user's share at every supply. A column's heading speaks of the
  whole deliveries of just the users under it. It says "still short" if the river holds one of them
  back at 1,000,000 l/s, or else that no supply brings it water if they all get nothing then.
  Otherwise it gives the least supply at which each has as much as at 1,000,000.
- **Show the water in l/s or m³/s,** with the switch beside the supply.
- **Enter your own network** with Add channel and Add user. Click a channel on the map to edit it,
  or any name under Channels and users.

The browser keeps one exercise, and the page asks before it replaces yours with another. A file
that's the same as the exercise replaces nothing, and the page says that it's already open. The last
200 changes can be undone, until the page is closed or reloaded, or another tab makes one. Another
tab's change also closes an open form, with a notice. An earlier release of the page ignores
minimums, and drops them if it saves the exercise, so reload any tab that still runs one. The
earliest releases don't see the changes that this one makes at all.

The Exercise menu saves the exercise as a file, exports the deliveries as CSV, and starts afresh.
One export has commas between its cells, and the one for Dutch spreadsheets has the same cells with
semicolons, and no mark for thousands in any amount, even in a detail. The page is in English and
writes 2,000. It refuses a typed number that could be read in two ways, so a browser that's set to
Dutch asks for 2000.

If the saved exercise can't be read, the page shows the example and a warning, which offers it as a
download, exactly as the browser holds it. The Exercise menu still offers it after later changes and
reloads. If that has happened more than once, the latest is offered, and if it never has, nothing
is.

No two users can have the same name, and no two channels, even in different case. A file is refused,
with the reason, if it repeats a name, has a field that the page doesn't know, or has a number or a
link that the forms wouldn't allow. The reason names the user or the channel at fault. If that name
is faulty, or wouldn't show which entry is meant, it gives the entry's place in its list, counted
from 1, where the river is channel 1. An unknown field in what the browser itself holds is ignored.

What the first release saved is treated more gently: a source that its river was given is reset, and
an exercise that the browser already holds keeps its repeated names, though it can't be saved as a
file until they're changed.

## How the water is shared

The network is a tree that begins at the river. A channel's capacity limits what enters it, and it
loses a fixed percentage of that. Users draw at a channel's end. Water is counted in whole liters a
second, and what arrives is rounded down. Water doesn't return to the network or take time to flow.

The four columns are served in turn. Within one, every user's share of its demand rises together,
and each stops when a channel on its way is full or the river is used up. Shares are measured where
the water arrives, so a far user gets the same share as a near one, though it costs the river more.
In a tie, an odd liter goes to the user who was entered first. A card's place within its column
makes no difference. A higher priority is sent water even if all of it is lost on the way, and isn't
passed over.

A shortage has two parts. What the user would gain if its whole column went first is owed to higher
priorities. The rest is owed to the nearest full place on its way when its column goes first, which
is the river or a channel, and needn't be full now.

A card says **Higher priority** if at least half of the shortage is owed to higher priorities. It
also does if any is, and either the user gets nothing now or the nearest full place on its way would
no longer hold it back. Otherwise it says **River** or **Narrow channel**, whichever that place is.
The table of users and the exports show the same limit.

When both parts are above 0, the card, its panel and the exports give both, as in "27 l/s to higher
priorities, 360 l/s to Orchard ditch". Otherwise they speak only of the nearest place that's full
now.

An exercise can have 60 channels and 100 users, with flows of up to 1,000,000 l/s. At that size, a
move of the slider took from 0.04 to 0.08 seconds to draw, and about twice that when every user had
a minimum. In the example it takes about 0.01. A slower machine has taken up to 1 second.

The map squeezes a deep network sideways, so that its names, shares and flags stay in view.

## Vital minimums

A user's form takes a vital minimum, from 0 up to its demand, and that minimum's priority. At 0, or
left blank, there's none. A form or a file whose minimum exceeds the demand is refused, with the
reason. Older exercises and files open with no minimums.

If the card is in a lower column than its minimum, the user has two portions. The minimum is served
in its own column, and the remainder in the card's. Each shares there like a user with that demand.
Otherwise the whole demand is one portion in the card's column, and the minimum is remembered.
Either way, a user is below its minimum if its whole delivery is less. Column totals and the supply
bar count water where it's served, and a column lists the minimums that it serves for other
columns' cards.

A card's limit, its shortage's two parts and its panel explain the first portion that's short, as if
that were a user. If the user has a minimum, they say which: the minimum, the remainder or the whole
demand. When a remainder's column goes first, that user's own minimum stays ahead of it, so no user
is its own higher priority. Other users' minimums in higher columns don't.

A move takes the card and leaves the minimum's priority alone. Its figures are changes in whole
deliveries, and its outcome names everyone who falls below a minimum or reaches one. Giving a user a
minimum, or raising it or its priority, never brings that user less or another more.

Users below their minimum are marked on the board and the map, and counted beside the supply. As the
river falls marks each minimum, and gives the least supply that meets them all. If none does, it
names who stays below at 1,000,000 l/s, and the nearest full place on each one's way. The table of
users and the exports end with the minimum, its priority and what it lacks, which are blank where
there's no minimum.

## Liters and cubic meters

The page shows l/s until m³/s is chosen. The choice belongs to the browser, so every tab follows it,
and it outlasts a reload and the opening of another exercise. It isn't saved in a file, and Undo
doesn't touch it. Switching changes nobody's water, no card's limit and nothing in the exercise.
What's typed is always in whole l/s, and the slider keeps its stops.

In m³/s, every amount has two decimals, and is less than 0.01 from the true one. Both exports follow
the switch, with no mark for thousands, and the Dutch one has a decimal comma. Percentages, limits
and marks such as "full" always go by the true amounts.

**The rounded figures still add up.** Deliveries, losses and unused water make the supply, in its
line and in the exports. The same goes for the deliveries in a column, the water at the end of each
channel, a shortage's two parts and the changes in a move. So a figure is the nearest hundredth
unless a sum needs the one on its other side: of a supply of 2.00, a delivery of 1,235 l/s and the
765 that's unused can't both be rounded up. Two equal amounts can therefore differ by 0.01.

- A demand, a minimum or a capacity is rounded along with the water that it gets. It's never shown
  as less, and it's shown as the same if it's met exactly. A column's demand is rounded in that way
  too, and isn't the sum of its cards' rounded demands.
- A supply, a shortage, a lack, a channel's room or a mover's change that's above 0 is shown as at
  least 0.01, even where the figures beside it are alike. So is a user's delivery or gain, unless
  the sums leave no choice. A change of 0.00 has no sign.
- A move's figures are its true changes, rounded, and not the differences between rounded cards.
- The least supply that meets every minimum, or gives a column all that it can get, is rounded up,
  so that the figure is enough.

## What's proved

These hold for every network that the page accepts. They're about what the rules in site/src/rules
work out. That the page asks them the right question, and shows their answer, is only tested.

Apart from those under "The figures", they speak of the true water, in whole l/s. Rounded figures
can seem to break them: in m³/s, a card can drop by 0.01 though its water hasn't changed.

A portion is a user's minimum, its remainder or its whole demand. A user's first liters count toward
its minimum.

**The sharing** ([promises.stet](site/src/rules/promises.stet),
[allocation.stet](site/src/rules/allocation.stet), [turns.stet](site/src/rules/turns.stet),
[portions.stet](site/src/rules/portions.stet))

- **No channel carries more than its capacity,** and nobody gets more than they asked for.
- **Deliveries, losses and unused water add up to the supply,** exactly. The water also adds up at
  the end of each channel, and each column's total is the sum of what its portions receive.
- **A lower priority never receives water that could have reduced a higher priority's shortage.**
  Whenever a minimum, a remainder or a whole demand is short, the river or a channel on its way is
  completely full, and no portion in a lower column receives anything through it.
- **Shortages are shared as evenly as the canals allow.** Take a user's first short portion, and any
  other in its column that draws through that full place. If the other handed it just 1 l/s, the
  other would have the smaller share.
- A user's way is the walk from the river to its channel, and its water is drawn through those
  channels and no others.

**Comparing two plans** ([comparisons.stet](site/src/rules/comparisons.stet),
[what_if.stet](site/src/rules/what_if.stet))

- Liters are given out in a fixed order: column by column, and within one as the shares rise. A user
  gets its next liter if there's then room all along its way, and otherwise doesn't.
- **A move down never costs another user water,** and never brings the mover more. A move up never
  helps another user. A card's place in its column changes nobody's water.
- **Giving a user a minimum, or raising it or its priority, never brings that user less or another
  more.**
- **Trying priority 4 is enough.** If any move down would bring somebody more, that user's move to
  priority 4 is among those that are tried, and brings them at least as much.
- Each "who would gain" figure is the difference that moving that one user makes. What it gives up
  turns up with other users or in the losses, and the river gives as much as before.
- A move's outcome lists each loser and each gainer once, with the largest loss or gain first. It
  also lists just those who fall below a minimum, and just those who reach one.
- "Short, but gains nothing" has just those who stay as short as before though water is freed. A
  channel that's given as the reason is the nearest full one on their way, and isn't on the mover's.
  Others are said to take the water only if somebody gains, and it's said to be lost only if nobody
  does. Grouping the names by reason is only tested.
- What a lower column asks for changes nothing for a higher one. More supply never leaves anybody
  with less, and doesn't help a user who's held by a channel.

**Minimums** ([minimums.stet](site/src/rules/minimums.stet))

- The users who are counted as below their minimum are just those whose delivery is less than it.
- **The least supply is exact.** Every minimum is met at that supply and at each larger one, and at
  no smaller one. There's said to be none just if no supply up to 1,000,000 l/s meets them all.

**The headings in As the river falls** ([needs.stet](site/src/rules/needs.stet))

- A column is called still short just if the river holds back a user whose card is in it, at
  1,000,000 l/s. Otherwise it's said to stay dry just if they all get nothing then, and no smaller
  supply brings them anything either.
- **Any other heading's supply is exact, in l/s.** At it and at each larger one, each of those users
  has all that any supply up to 1,000,000 l/s would bring it. At each smaller one, one has less.

**The cards** ([limits.stet](site/src/rules/limits.stet))

A card explains its user's first short portion, and here "the user" means that portion. When its
column goes first, only that user's own minimum stays ahead.

- **A shortage's two parts are never negative, and add up to it.** The first is exactly what the
  user would gain if its column went first. The rest is owed to the nearest full place on its way in
  a plan where its column does.
- **A card's limit is something that's in the user's way:** the nearest place that's full now, or
  another user who has a portion in a higher column and that place on its way too.
- **It says "Higher priority" just when the rule under "How the water is shared" does.**
- So it never says that if going first would bring the user nothing. And it never says "River" or
  "Narrow channel" if going first would make up half or more of the shortage, or bring the user some
  water where it has none.
- If it says "River" or "Narrow channel" and has both parts, the rest is owed to that same place.

**The figures** ([figures.stet](site/src/rules/figures.stet),
[units.stet](site/src/rules/units.stet))

- **Each figure of a plan or a move is exact in l/s, and less than 0.01 from the true amount in
  m³/s.** Writing it out with two decimals is only tested.
- No delivery is shown as more than its demand, and no channel's flow as more than its capacity. For
  the river, that's only tested.
- A user who's served in full, or a channel that's full, shows the same figure twice, as in "1.24 of
  1.24". But so may one that's a few liters short of that.
- A user's shortage, a minimum's lack or a channel's room reads 0.00 only if there's none. That
  doesn't hold for the river's unused water, or for one part of a shortage, where a few liters can
  read 0.00.
- The figures for a shortage's two parts add up to less than 0.01 from the true shortage. That their
  sum matches the table of users is only tested.

It isn't proved that the rounded figures add up to the supply, or that such a rounding is always
found. The first is checked on every call, and the second is tested.

**Edits** ([edits.stet](site/src/rules/edits.stet), [names.stet](site/src/rules/names.stet))

- **A move changes that user's column and the order of the cards there, and nothing else.**
- Setting the supply, or adding, changing or removing a user or a channel, changes just that. Cards
  may get other places and channels other numbers, and a removed channel's users and branches are
  joined to its source.
- The check on a file's names finds a repeat just if there is one. Names that differ in the spaces
  between their words don't count as a repeat.

Sharing the water, finding the limits and trying a move always end without a panic, and no edit
panics if it's given channels that exist, no loop, and room for what it adds. The proofs leave out
running out of stack, and the recursion is at most 61 calls deep.

## What's checked as it runs

- A network is checked whenever one is read: it's a tree from the river, within the limits on its
  size and numbers, its users have different ids, and no minimum exceeds its demand.
- Names are checked for repeats when a form is saved, and when a file is saved or opened.
- A file is checked for unknown fields when it's opened.
- The rounded deliveries, losses and unused water add up to the supply's figure, the columns' and
  the users' to the same total, and a move's to nothing. That such a rounding is always found is
  tested.
- An edit checks what it's given. That the forms only offer what it accepts is tested.

## What's only tested

Generated networks go up to the page's limits of 60 channels, 100 users and 1,000,000 l/s.

- The sharing gives the same answer as a slow model that pours one liter at a time, for flows of up
  to 300 l/s. Larger flows are compared with a model that searches for each delivery. Both
  models treat each portion as a user of its own.
- Taking the lower columns off the board changes nothing for the higher ones. And a card has the
  same limit, and names the same place, whether the higher columns are moved down or taken off the
  board.
- Where a moved or new card lands in its column, and that the others keep their order.
- The order of the map's rows, and the chart's readings.
- Which minimums a column lists, who is named under each cause in "Short, but gains nothing", and
  who is in the last row of "Who would gain".
- That the page gives the rules the right user and values, and all that it draws, saves, opens,
  undoes and exports. Page tests read the cards, the map, the chart and the tables back from small
  networks that were worked out by hand, and the cards from two of the largest size. The chart
  joins about 50 exact readings with straight lines.
- That the rounded water adds up within each column and at the end of each channel, and that no
  rounding which adds up has less error. The latter is compared with every choice on small networks.
- That the switch changes nothing but the figures, and is kept by the browser alone.
- The wording of a shortage's parts and portion, and that the card, the panel and the export agree
  on them. The two exports are read back and compared, but weren't tried in a spreadsheet.
- The wording of a file's refusal, with each field of the example damaged in 17 ways.
- That a touch which scrolls or is canceled changes nothing. The touch screen was Chromium's
  emulated one, and no real phone was tried.
- That the latest unreadable exercise is the one offered, with two tabs open and with full storage.
  Finding it relies on how Stet's storage numbers its copies, which its guide doesn't promise.
- That the exercise is kept in the storage that outlasts a crash. Killing the browser was only tried
  by hand.

## The code

site/src/rules has the rules, with no page in them, and the lemmas are in its proofs folder. The
tests' slow models are in models.tests, and their networks in samples.tests.
site/src/exercise.stet has the state, site/src/display.stet has the chosen unit and its figures, and
site/src/views has the views, each beside its styles and its tests. site/src/exercise_file.stet
reads a file, and lists the fields that one may have.

The page uses Stet's look, sortable, data_table, undo, uploads, icons, dialog, toasts, tabs, menus,
tooltips and shortcuts. These parts might have fitted, and were left:

- tree_view, since the map's rows have to line up with the water that's drawn behind them.
- zoomable and panes, since the map is a column of labeled rows that only needs to scroll.
- data_table for the findings, which are short ranked lists. It draws the two real tables.
- combobox, since a plain select is enough for 60 channels.
