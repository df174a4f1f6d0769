# Drought Water Priority Board

In a dry summer, a Dutch water authority has to share its intake among dikes, nature reserves,
farms, industry and towns. This page ranks them, and follows the canals to show who would really
gain when one of them is moved down. It opens on an invented authority, and runs in the browser
with no server. It's written in Stet, whose pages are experimental, and has only been tried in
Chromium.

    stet run --watch    # serves it at http://127.0.0.1:8080, with Node 22.15 or later
    stet prove          # proves the rules
    stet test           # runs the tests
    stet release        # writes the site to site/dist

## How to use it

- **Set the river's supply.** The bar shows what's delivered to each column, lost and unused.
- **Drag a card to another column.** While you hold it, the page shows who would gain, and why the
  others wouldn't. With the keys, press Space on a card's handle, then the arrows, then Space.
- **Click a card** to see why it's short, whose move would help it, and what its own move would do.
- **As the river falls** charts each user's share at every supply.
- **Enter your own network** with Add channel and Add user. Click a channel on the map to edit it,
  or any name under Channels and users.

Every change can be undone, and the exercise is kept in the browser. The Exercise menu saves it as
a file, exports the deliveries as CSV, and starts afresh.

## How the water is shared

The network is a tree that begins at the river. A channel's capacity limits what enters it, and it
loses a fixed percentage of that. Users draw at a channel's end. Water is counted in whole liters a
second, and what arrives is rounded down. Water doesn't return to the network or take time to flow.

The four columns are served in turn. Within one, every user's share of its demand rises together,
and each stops when a channel on its way is full or the river is used up. Shares are measured where
the water arrives, so a far user gets the same share as a near one, though it costs the river more.
A card's place within its column makes no difference.

A short user's card names the nearest full place on its way. The limit is **Higher priority** if
higher columns receive water through that place, and either the user gets nothing or that place
wouldn't hold it back without them. Otherwise it's the **River** or a **Narrow channel**.

An exercise can have 60 channels and 100 users, with flows of up to 1,000,000 l/s. At that size, a
move of the slider took from 0.2 to 0.7 seconds to draw. In the example it takes about 0.03.

## What's proved

These hold for every network that the page accepts. They're written out in
[promises.stet](site/src/rules/promises.stet) and [allocation.stet](site/src/rules/allocation.stet).

- **No channel carries more than its capacity,** and nobody gets more than they asked for.
- **Deliveries, losses and unused water add up to the supply,** exactly. The water also adds up at
  the end of each channel, and whatever a move takes from one user turns up somewhere else.
- **A lower priority never receives water that could have reduced a higher priority's shortage.**
  Whenever a user is short, the river or a channel on its way is completely full, and no lower
  column receives anything through it.
- **Shortages are shared as evenly as the canals allow.** Nobody in the same column behind that full
  place has a larger share, beyond rounding: if they handed over 1 l/s, theirs would be the smaller.
- **A card only blames something that's in its way.** The place that it names is full and on the
  user's way, and if it blames a higher priority, one does receive water through that place.
- The sharing always ends without a panic. The proof leaves out running out of stack, and the
  recursion is at most 61 calls deep.

That the network is a tree is checked whenever one is read or edited.

## What's only tested

- The sharing gives the same answer as a slow model that pours one liter at a time, and taking the
  lower columns away changes nothing for the higher ones. Both are tried on generated networks.
- A move never changes how much is left in the river, and more supply never leaves anybody with
  less. These are tried on generated networks too.
- Which channels are on a user's way. The proofs take that from `Network.passes`.
- The choice between "Higher priority" and the other two limits, where both play a part.
- That an edit or a move changes the network as asked, which gainers are listed and in what order,
  why the others gain nothing, and how the total is split among the columns.
- All that the page draws, saves and exports. Page tests read the cards, the map, the chart and the
  tables back from small networks that were worked out by hand. The chart joins about 50 exact
  readings with straight lines.

## The code

site/src/rules has the rules, with no page in them, and the lemmas are in its proofs folder.
site/src/exercise.stet has the state, and site/src/views has the views, each beside its styles and
its tests.

The page uses Stet's look, sortable, data_table, undo, uploads, icons, dialog, toasts, tabs, menus,
tooltips and shortcuts. These parts might have fitted, and were left:

- tree_view, since the map's rows have to line up with the water that's drawn behind them.
- zoomable and panes, since the map is a column of labeled rows that only needs to scroll.
- data_table for the findings, which are short ranked lists. It draws the two real tables.
- combobox, since a plain select is enough for 60 channels.
