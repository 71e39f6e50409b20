# First In, Last Out

A miller's grain bin, cut open and drawn by WebGPU. Some twelve thousand kernels lie in colored
deliveries. When the outlet opens, gaps wander up through them, and the sacks on the belt fill with
whatever comes down. In a shallow hopper the newest grain dives through a funnel while the oldest
stays in the corners, and trickles into sack after sack. With steep, smooth walls the layers sink
together.

    stet run     # serves it at http://127.0.0.1:8080, for a browser that has WebGPU
    stet test    # takes some minutes, since the page's tests draw in software
    stet prove

## What you can do
- **Drag a wall** to draw a new bin, or use the sliders for the hopper's slope and the walls'
  roughness. The walls move with the grain still inside. If it would fill no more than 88% of the bin
  that you ask for, cone and all, that bin is built with no grain leaving, whatever stands now. Walls
  move out and the cone shrinks first, if need be. Fuller than that, the walls may wait until some has
  left. A new roughness is always built at once.
- **Put in a cone** with its slider, and drag it about. It shrinks where it would plug the bin,
  whether against the walls beside it or over a ledge or a flat hopper below it. The slider
  reads the width that there's room for in the walls that you asked for. While those wait, the cone
  shrinks, grows and moves within the walls that stand. It waits to grow if that would leave the bin
  over 88% full, and to move only if the grain wouldn't fit at all.
- **Moving the cone's slider up never narrows it,** and sliding back gives the width that it had there.
  A growing cone moves in from the wall and down from the rim, but stays as it is if that would narrow
  it, and grows later if a drag or new walls make room. Dragging it, changing the walls or using an entry
  gives the slider a new place to go by. Below the notch that it had then, the cone shrinks where it
  stands. So one that the walls have squeezed out comes back only at a higher notch, or with wider walls.
- **Hold above the bin** to pour by hand, or click a colored kernel to order a cartload. The hand
  comes first. When it lets go, the cart pours the rest of the load that it had, ahead of any order.
  Six orders can wait besides. The panel says how many do, and disables its buttons while six wait.
  Ten colors go round, so a delivery's label is its number. A cart that finds no room goes on to and
  fro until it has poured the rest. Trying a bin or starting again, empty, ends a pour by hand, and
  nothing more is poured by hand until you let go and press again.
- **Point at grain or a sack** to magnify it and read its label, or put a finger on it.
- **Click a delivery in the ledger** to pick it out, in the bin and in every sack. One that has all
  left keeps its row until the last sack with any of it has been hoisted through the ceiling. Such
  rows are extra, and never push out a delivery that has grain in the bin.
- **Open and shut the outlet,** change the speed, or start again with a new bin, full or empty.
- **Tie off the sack** that's being filled, and start a clean one.

A press catches a wall from the grain beside it too, so it draws nothing until it has moved 10 pixels
on the screen from where it went down. Until then, the lens reads any grain under it. After that it
draws from where it went down, even if it comes back. That goes for a finger and a mouse alike.

The picture follows one finger at a time, and ignores any others until that one is lifted.

A button that's disabled looks it, is announced so and does nothing, but keeps the keyboard's focus.

The miller is pleased when no more than 2% of the bin is stagnant, before any rounding. He gives
no figure until 1,200 grains, or three full sacks, have left since the bin was last changed. Grain that
came in during the last 1,200 can't be stagnant yet, so he gives no good news while over half is that
new. Tying off sacks hurries none of this.

The outlet has run dry when the bin has grain, no walls wait, and for the last 180 ticks (two seconds
at Steady) the outlet has been set open and no grain has come in, moved or left. The miller then says
so, in place of any other verdict. That marks no grain as stagnant, since a dry outlet isn't running.
No ticks pass in a pause, so shutting the outlet and opening it within one doesn't restart the count.

## Short sacks
A sack closes by itself at 400 grains. **Tie off the sack** closes it at once with the grains that it
has, even in a pause or with the outlet shut, and is disabled while it's empty. The next sack has the
next number, and starts empty. The outlet, the speed and the carts stay as they were set.
- A short sack is drawn tied at once, with any of its grains that were still falling inside it. Its tag,
  the lens and picking out work as for a full one.
- The belt and the hoist carry it on as they do a full one, and the gate shuts by itself meanwhile. They
  have 110 ticks for each sack, so one that's tied off sooner after the last waits out the rest of those.
- The ledger's bar and its "Oldest in sack" line tell of the latest sack to be closed, full or short.

## Old grain
A delivery turns old once 1,600 grains of higher-numbered deliveries, taken together, have left the
bin. Each grain of it that leaves after that is an old grain. Grain that's already sacked never turns
old. The ledger marks an old delivery "old" while it has grain in the bin, and "Old in sacks" gives the
old grains' share of all that's sacked, to the nearest tenth of a percent, halves up. A sack that holds
any wears a tag with the count, and the lens gives the count for any sack with grain.

## Trials and the book
**Try this bin** starts again full, with the bin that you've asked for, the outlet open, carts coming
and the speed unchanged. At the tick when the 24th sack fills, the trial enters the book, and the mill
runs on. The panel counts the sacks, and stays at 24 until the next trial.

Before then, it's called off if you change the walls, roughness or cone, shut the outlet, stop the
carts, order, pour or start again, even if you undo that within one pause, or if the outlet runs dry.
Tying off a sack calls it off too, since an entry tells of 24 full sacks that nothing disturbed.
The book is then untouched, and the panel says so until the next trial. Speed, pausing, hatching, the
lens and picking out don't disturb it. Trying a bin during a trial begins afresh.

An entry has the bin's outline, slope, roughness and cone, the grains that it started with, its old
grains, and its stagnant share at that last tick. Fewest old grains comes first. Ties go to the bin
that held more, and then to the earlier entry. The entry for the bin that you're asking for is
highlighted.
- **A bin gets one entry,** which keeps its place if the bin is tried again. Two bins are the same if
  they have the same walls, roughness and cone, in the same place. The cone that counts is the one
  there's room for, and where a cone stood before it was taken out makes no difference.
- **Use** asks for an entry's bin again, exactly, and puts the sliders back. The bin changes around the
  grain, and waits if it's too full. During a trial of that same bin, it leaves the bin and its cone's
  slider alone. **Strike out** removes an entry.
- **The book holds eight,** and drops none by itself. When it's full, no other bin can be tried, and
  the panel says so while you ask for one. Tabs share the book, so if another fills it during a trial,
  that trial isn't entered.
- **It outlasts starting again and a reload.** It starts empty if what was kept can't be read, or has a
  bin that the controls couldn't have made.

## Limits
- **A drawn bin is kept only by trying it.** Until it's in the book, moving the hopper's slider or using
  an entry replaces it, with no undo, and a reload loses it along with the grain.
- **The picture needs a pointer.** Without one, nobody can draw a wall, move the cone, pour by hand,
  or read a grain or a sack.
- **Two strips of the bin are also controls.** A press in the spout's last three rows works the gate,
  and one in the top seven rows pours, so either calls a trial off. Only pointing with a mouse reads the
  grain there.
- **Half is the limit for new grain.** That stops a refill from pleasing the miller. But a bin under
  about 30 grains wide holds so little that he's seldom pleased with it while carts come.
- **The miller blames the walls when only the cone waits.** He says "It's too full for those walls."
  even if you asked for none.
- **Moving the cone in a brimful bin stirs up the stagnant grain,** even far from the cone.
- **A load that a long pour by hand interrupts keeps its lower number.** It comes in last, yet all of it
  can count as old.
- **"Strike out" can't be undone.**

## The rules, and what's proved
Each rule in this section is proved. A *tick* is one step of the mill, and Steady runs 90 a second. The
proofs don't cover the controls, the picture or the saving of the book, as the next section says.

**The bin.** Only site/src/bin.stet can place or move a grain, so these hold whatever the flow, the
cart or a moving wall asks it to do:
- Every grain that was poured is in exactly one cell of the bin or one place in one sack, and there
  are no other grains.
- A grain's delivery label never changes, and a grain never comes out of its sack.
- A sack that's closed, whether full or tied off, never takes or loses a grain. None is closed empty, or
  with more than 400. A sack closes by itself at its 400th grain, and can be tied off from its first.
- Each move within the bin is into a gap that the grain touches. A wall is never built over a grain.
- Grain leaves only from the bottom row, and only while the outlet is open.
- A grain is stagnant if it lay in the same cell, without moving, while the outlet let out the last
  1,200 grains, and only then. So waiting behind a shut outlet marks nothing.
- A grain is counted as old if at least 1,600 grains of later deliveries left before it, and only then.
  The count for each sack, and for all of them, is what a plain count in the order of leaving would give.

A rolling grain, or one that a wall lifts, can make several such moves in a tick.

**The mill,** in mill.stet, at every tick:
- It never swaps its bin for a new one, and each delivery keeps its crop.
- Once it's told that the outlet is shut, nothing leaves, even while the gate is still closing.
- New grain comes in only by the top row, apart from the layers that a new bin starts with. The page
  has no other way to add grain or to let it out.
- Each cartload and each pour by hand is a new delivery, even a pour that interrupts a load. A grain
  gets the label of the load that it came from, and deliveries are numbered as they set off.
- Once a cartload has set off, none of it is thrown away: what it has poured and what's still to come
  make 1,600, under one number. After a pour by hand, the cart goes back to it ahead of any order.
- The grain is held by the walls and cone that have been built so far, and the flow goes by those and
  their roughness. A new roughness is built at the next tick, whatever else waits.
- Nothing waits as too full while the grain would fill no more than 88% of the bin that's asked for.
  That each step on the way has room is checked as it's built. That the walls arrive, and how much room
  a design has, are only tested.
- Once a sack is full, no more grain leaves in that tick. So a trial never counts part of a 25th sack.
- Tying off closes the sack with just the grains that it has, and the next starts empty. It leaves the
  grain, the outlet, the cart and the orders alone. Nothing but an order to tie off closes a sack short.

**What it reports,** in survey, inspection, opinion and kernels:
- The ledger's totals, each delivery's three counts and a sack's blend are what a plain count of the
  bin and the sacks would give. The stagnant share is the nearest whole percentage.
- The blend in the ledger is that of the latest sack to be closed, full or short.
- A delivery is marked old just if it's old and has grain in the bin. A share of old grain is worked out
  to the nearest tenth of a percent, halves up.
- The ledger's rows are chosen from just the deliveries with grain in the bin or in a sack in view.
- There's no stagnant share until 1,200 grains have left since the bin was last rebuilt.
- The miller is pleased just when no more than 2% is stagnant and no more than half is new, in a bin
  that has grain, has run for that long, has its outlet open and not dry, and has no walls waiting.
- He says that the outlet has run dry just when it has, and is then puzzled.
- The lens gives a grain's own number, delivery and crop, and calls it stagnant just if it is.
- The list of kernels to draw has each grain in the bin once, with its delivery's crop. While
  hatching is on, just the stagnant ones are marked for it.

**Trials and the book,** in trial and book:
- A trial gives one entry, as soon as it sees 24 sacks full. It gives none if it has been called off, or
  has seen a changed setting, a dry outlet or a short sack. Nothing revives one that's over.
- The entry has the bin that was tried, how many grains it started with, and a plain count of the old
  grains in its sacks.
- The book has at most eight entries, and no two for the same bin. It takes a new bin just if it has
  room. Entering one changes no other, and striking one out removes no other.
- It ranks every entry once: by fewest old grains, then by most held, and then by the earlier entry.

Starting again makes a new bin, and the old one's grain and sacks go with it. So do any orders that
wait, and the rest of the cart's load.

## Where the proofs stop, and what's only tested
- **That anything happens.** A mill in which no grain moved would keep every rule above. Tests cover
  the outlet running, the cart bringing whole loads of the crop that's ordered, past any ledge, and
  walls reaching the design that's asked for, within five seconds if it has room. When walls or a cone
  have to wait, in a bin that's fuller than that, is only tested too.
- **How the grain flows:** funnels, level layers, rough walls, the cone and heaps. It's a toy model
  that was tuned by eye, and is no guide to building a real bin.
- **Shapes.** Tests cover which cells a design makes into wall, which sacks are in view, where the
  lens shows, and which cell or sack is under it. Generated shapes test that no walls or cone seal
  the bin. They also test that each notch of the cone's slider gives one width, under the rim, and that a
  higher notch never gives less. Four examples test that grain runs past a low, wide cone.
- **Tying off, as it's seen.** Tests cover the button, when it's disabled, that it keeps the focus, and
  that it changes no other control. They also cover how a short sack is drawn, tagged and picked out, and
  that no sack jumps or runs into another when each is tied off at its first grains. That the mill runs as
  it did without the button is only tested, by the figures of eight bins.
- **That a trial is fair.** Tests cover the page starting a fresh mill for it, showing it every tick, and
  telling it of every change and order. So too that a bin gets the same figures whatever the speed and
  whatever came before, and an entry's stagnant share. No bin has been found that runs dry while carts
  come, so that's tested on a mill that's kept from having any.
- **Keeping the book.** That a trial's entry is saved, and is still there after a reload, is only tested.
  If one saved entry is damaged, the whole book starts empty. Tests cover which bins count as the same,
  which ones the controls could have made, reading generated bins back exactly, an older book, damaged
  books, a second tab and full storage. They also cover Use, the highlight, the rows as they're shown,
  and the book on a phone.
- **The page.** The proofs begin with the settings that the mill is given, and end with the values
  that it reports. Tests cover the controls and their readings, the count of waiting orders, presses
  that slip on the grain, pours that a button ends, two fingers at once, the page keeping one mill until
  it's started again, the ledger as it's shown and which rows it lists, how a share is written, the
  miller's words and the count in them, and the lens's words for a sack.
- **The picture.** Tests check where each kernel is put, in the bin and in the sacks. Others open the
  page with a GPU, and look for the layers, gaps, dulled stagnant grain, walls, cone, chalk, cart,
  sacks, tags, lens and miller. It has only been seen on Chromium's software GPU.

**Checked at run time:** that moving walls find room for the grain. If they didn't, the mill would
stop with a panic. Tests try it with jagged walls, a moving cone and a brimful bin. Nor is the rest of
the code proved free of panics, since some of its indexes and sums are checked as it runs.

## The code
It's all in site/src.

| Part | Files |
|-|-|
| The rules | lattice, bin, ages |
| The grain's motion | flow moves gaps and loose grains, along the paths that lanes works out from the walls |
| The mill | mill runs it all, with design, fitter, cart, belt and crops |
| The books | survey, inspection, opinion |
| Trials | trial, book |
| The picture | scene draws room, walls, kernels, sacks, sackfuls, machinery, miller and lens, using stage, props and stencil |
| The page | app, controls, pointer, targets, panel, ledger, swatch, trials, outline |

The page uses Stet's look, icons, tooltips and data table. It leaves out extra/zoomable, which would
enlarge the canvas's pixels where the lens draws the kernels afresh, and would take the drags that
draw walls. It leaves out widgets/shortcuts too, since the panel's few controls all take the keyboard.
The book is a data table that folds away, and not in widgets/tabs or a dialog, so that it can be seen
along with the sliders and the ledger.
