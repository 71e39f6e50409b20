# First In, Last Out

This program shows why old grain keeps turning up in new flour, and lets you look for a bin that
cures it. It draws a miller's grain bin, cut open, with some twelve thousand kernels lying in colored
deliveries. When the outlet opens, gaps wander up through the grain, and sacks fill with whatever
comes down.

In a shallow hopper, the newest grain dives through a funnel, while the oldest stays in the corners
and trickles into sack after sack. With steep, smooth walls, the layers sink together. It's a toy
model that was tuned by eye, so it's no guide to building a real bin.

## Run it
You need Stet, and a browser that has WebGPU. Run this in the project's folder, and then open
http://127.0.0.1:8080.

    stet run

## Try two bins, and compare them
A trial starts a bin full, runs it until 24 sacks have filled, and writes the result in a book. These
steps compare the first bin with and without a cone inside it. Begin with the page as it opens.

1. Press **Fast**, and then **Try this bin**.
2. Wait about 25 seconds, until the panel says "Trial: 24 of 24 sacks". Leave the controls alone
   meanwhile, since most of them would call the trial off.
3. Move the **Cone** slider all the way to the right, where it reads "60 grains wide".
4. Press **Try this bin** again, and wait as before.

The book of trials now has these two entries, with the better one first.

| Bin | Held | Old | Stagnant |
|-|-:|-:|-:|
| 35°, roughness 50, cone 60 wide | 9,704 | 643 (6.7%) | 5% |
| 35°, roughness 50, no cone | 11,754 | 1,129 (11.8%) | 50% |

*Held* is how many grains the bin started with. *Old* counts the grains that reached the sacks long
after newer ones had. *Stagnant* is the share of the bin's grain that was lying still at the end. So
the cone costs some room, but it gets the corners moving and sends far less old grain to the sacks.
See if you can do better with the Hopper and Roughness sliders.

## What else you can do
- Drag a wall to draw a bin of your own, or drag the cone to move it.
- Hold above the bin to pour by hand, or click a colored kernel in the panel to order a cartload.
- Point at grain or a sack, or put a finger on it, to magnify it and read its label.
- Click a delivery in the ledger, at the foot of the panel, to pick it out in the bin and the sacks.
- Open and shut the outlet, change the speed, tie off a sack early, or start again, full or empty.

## What is proved, and what is only tested
**It's proved** that every grain keeps its label and is in the bin or in exactly one sack, that grain
moves only into a gap that it touches, and that it's called stagnant only if it lay still while the
outlet ran. So are the counts behind the ledger and the book, and the book's order. The proofs begin
with the settings that the mill is given, and end with the values that it reports.

**It's only tested** that anything happens, since a mill in which no grain moved would keep those
rules too. How the grain flows, the shapes of bins, the controls, the saving of the book and all that
the page shows are only tested as well. The picture has only been seen on Chromium's software GPU.

**It's checked as the program runs** that moving walls find room for the grain. If they didn't, the
mill would stop with a panic. Some indexes and sums are checked in the same way, so the code isn't
proved free of panics.

    stet prove
    stet test    # takes some minutes, since the page's tests draw in software

## The rules
Each part says which of its rules are proved. A *tick* is one step of the mill, and Steady runs 90 of
them a second.

### Grain and the outlet
These are proved.
- Every grain that was poured is in exactly one cell of the bin or one place in one sack, and there
  are no other grains. The mill keeps one bin from tick to tick.
- A grain's delivery label never changes, and each delivery keeps its crop.
- Each move within the bin is into a gap that the grain touches, though a grain that rolls or is lifted
  can make several in a tick. A wall is never built over a grain.
- New grain comes in only by the top row, apart from the layers that a new bin starts with.
- Grain leaves only from the bottom row, and only while the outlet is open. Once the mill is told that
  it's shut, nothing leaves, even while the gate is still closing.
- The page has no other way to add grain or to let it out.

This is only tested.
- Starting again makes a new bin, and the old one's grain and sacks go with it. So do any orders that
  wait, and the rest of the cart's load.

### Deliveries
These are proved.
- Each cartload and each pour by hand is a new delivery, even a pour that interrupts a load. Deliveries
  are numbered as they set off, and a grain gets the label of the load that it came from.
- Once a cartload has set off, none of it is thrown away. What it has poured and what's still to come
  make 1,600 grains, under one number.
- The hand comes first. When it lets go, the cart goes back to its load, ahead of any order.

These are only tested.
- The cart brings the crop that's ordered. Ten colors go round, so a delivery is known by its number.
- A cart that finds no room goes on to and fro until it has poured the rest.
- Six orders can wait besides the cart's load. The panel says how many do, and disables its buttons
  while six wait.
- Trying a bin or starting again, empty, ends a pour by hand. Nothing more is poured by hand until you
  let go and press again.

### Sacks
These are proved.
- A sack closes by itself at its 400th grain, and no more grain leaves in that tick.
- It can be tied off from its first grain, and nothing else closes it short. That closes it with just
  the grains that it has, and leaves the grain, the outlet, the cart and the orders alone. The next sack
  has the next number, and starts empty.
- No sack is closed empty. A grain never comes out of its sack, and a closed one never takes another.

These are only tested.
- **Tie off the sack** works at once, even in a pause or with the outlet shut, and changes no other
  control. It's disabled while the sack is empty.
- A short sack is drawn tied at once, with any of its grains that were still falling inside it. Its tag,
  the lens and picking out work as for a full one.
- The belt and the hoist carry it on as they do a full one, and the gate shuts by itself meanwhile. They
  have 110 ticks for each sack, so one that's tied off sooner after the last waits out the rest of those.

### Stagnant grain and old grain
These are proved.
- A grain is stagnant just if it lay in one cell, without moving, while the outlet let out the last
  1,200 grains. So neither a shut outlet nor a dry one marks anything, and tying off hurries nothing.
- There's no stagnant share until 1,200 grains have left since the bin was last changed.
- A delivery turns old once 1,600 grains of higher-numbered deliveries, taken together, have left the
  bin. Just the grains of it that leave after that are old, so grain that's sacked never turns old.

### The ledger, the lens and the miller
These are proved of the values that the page is given to show.
- The ledger's totals, each delivery's three counts, a sack's blend and the counts of old grain are what
  a plain count of the bin and the sacks would give.
- The stagnant share is the nearest whole percentage. "Old in sacks" is the old grains' share of all
  that's sacked, to the nearest tenth of a percent, halves up.
- The ledger's bar and its "Oldest in sack" line tell of the latest sack to be closed, full or short.
- Its rows are chosen from just the deliveries with grain in the bin or in a sack in view. One is marked
  "old" just if it's old and has grain in the bin.
- The lens gives a grain's own number, delivery and crop, and calls it stagnant just if it is.
- The kernels to draw are each grain in the bin once, with its delivery's crop. While hatching is on,
  just the stagnant ones are marked for it.
- The outlet has run dry when the bin has grain, nothing waits to be built, and for the last 180 ticks
  the outlet has been set open and no grain has come in, moved or left. Just then, the miller is puzzled
  and says so, in place of any other verdict.
- He is pleased just when no more than 2% of the grain is stagnant, before any rounding, and no more
  than half came in while the last 1,200 grains left, which is too new to be stagnant. The bin also has
  to have a stagnant share, an outlet that's open and not dry, and nothing waiting to be built.

These are only tested.
- A delivery that has all left keeps its row until the last sack with any of it has been hoisted through
  the ceiling. Such rows are extra, and never push out a delivery that has grain in the bin.
- A sack that holds old grain wears a tag with the count, and the lens gives the count for any sack
  with grain.
- The miller gives no figure while there's no stagnant share, and no good news while over half of the
  grain is too new.
- No ticks pass in a pause, so shutting and opening the outlet within one doesn't restart the 180.

### Rebuilding
The walls and the cone move with the grain still inside. These are proved.
- The grain is held by the walls and cone that have been built so far, and the flow goes by those and
  their roughness.
- A new roughness is built at the next tick, whatever else waits.
- Nothing waits as too full while the grain would fill no more than 88% of the bin that you ask for,
  cone and all.

These are only tested, as is how much room a design has.
- Such a bin is built within five seconds at Steady, with no grain leaving, whatever stands now. Walls
  move out and the cone shrinks first, if need be.
- If it would be fuller than that, the walls may wait until some grain has left. Meanwhile the cone
  shrinks, grows and moves within the walls that stand. It waits to grow if that would leave the bin over
  88% full, and to move only if the grain wouldn't fit at all.

### The cone and its slider
These are only tested, mostly on generated bins.
- No walls or cone seal the bin. The cone shrinks where it would plug it, whether against the walls
  beside it or over a ledge or a flat hopper below it.
- The slider reads the width that there's room for in the walls that you asked for.
- Moving the slider up never narrows the cone, and sliding back gives the width that it had there.
- A growing cone moves in from the wall and down from the rim, but stays as it is if that would narrow
  it. It grows later if a drag or new walls make room.
- Dragging the cone, changing the walls or using an entry gives the slider a new place to go by. Below
  the notch that it had then, the cone shrinks where it stands. So one that the walls have squeezed out
  comes back only at a higher notch, or with wider walls.

### Trials and the book
These are proved.
- A trial gives one entry, as soon as it sees 24 sacks full, and never counts part of a 25th.
- It gives none if it has been called off, or has seen a changed setting, a dry outlet or a short sack.
  Nothing revives one that's over.
- The entry has the bin that was tried, how many grains it started with, and a plain count of the old
  grains in its sacks.
- The book has at most eight entries, and no two for the same bin, so a bin that's tried again keeps its
  entry. It takes a new bin just if it has room. Entering one changes no other, and striking one out
  removes no other.
- It ranks every entry once: by fewest old grains, then by most held, and then by the earlier entry.

These are only tested.
- **Try this bin** starts again full, with the bin that you've asked for, the outlet open, carts coming
  and the speed unchanged. During a trial, it begins afresh. A bin gets the same figures whatever the
  speed, and whatever came before.
- The panel counts the sacks, and stays at 24 until the next trial, while the mill runs on.
- Before then, you call the trial off if you change the walls, roughness or cone, shut the outlet, stop
  the carts, order, pour, tie off a sack or start again, even if you undo that within one pause. The panel
  says so until the next trial. Speed, pausing, hatching, the lens and picking out don't disturb it.
- An entry shows the bin's outline, slope, roughness and cone, and its stagnant share at the trial's last
  tick. The entry for the bin that you're asking for is highlighted.
- Two bins are the same if they have the same walls, roughness and cone, in the same place. The cone that
  counts is the one there's room for, and where a cone stood before it was taken out makes no difference.
- **Use** asks for an entry's bin again, exactly, and puts the sliders back. If you're asking for that
  bin already, and it's on trial or neither has a cone put in, it leaves the bin and the cone's slider
  alone. **Strike out** removes an entry.
- When the book is full, no other bin can be tried, and the panel says so while you ask for one. Tabs
  share the book, so if another fills it during a trial, that trial isn't entered.
- The book outlasts starting again and a reload. The whole of it starts empty if what was kept can't be
  read, or has a bin that the controls couldn't have made.

### The pointer and the keyboard
These are only tested.
- A press catches a wall from the grain beside it too, so it draws nothing until it has moved 10 pixels
  on the screen from where it went down. Until then, the lens reads any grain under it. After that it
  draws from where it went down, even if it comes back. That goes for a finger and a mouse alike.
- The picture follows one finger at a time, and ignores any others until that one is lifted.
- A button that's disabled looks it, is announced so and does nothing, but keeps the keyboard's focus.

## Limits
- **A drawn bin is kept only by trying it.** Until it's in the book, moving the hopper's slider or using
  an entry replaces it, with no undo, and a reload loses it along with the grain.
- **"Strike out" can't be undone.**
- **The picture needs a pointer.** Without one, nobody can draw a wall, move the cone, pour by hand,
  or read a grain or a sack.
- **Two strips of the bin are also controls.** A press in the spout's last three rows works the gate,
  and one in the top seven rows pours, so either calls a trial off. Only pointing with a mouse reads the
  grain there.
- **The miller is seldom pleased with a narrow bin while carts come.** His limit on new grain stops a
  refill from pleasing him, but a bin under about 30 grains wide holds so little that most of it is new.
- **The miller blames the walls when only the cone waits.** He says "It's too full for those walls."
  even if you asked for none.
- **Moving the cone in a brimful bin stirs up the stagnant grain,** even far from the cone.
- **A load that a long pour by hand interrupts keeps its lower number.** It comes in last, yet all of it
  can count as old.

## The code
It's all in site/src. Only bin.stet can place or move a grain, so its rules hold whatever the flow, the
cart or a moving wall asks it to do.

| Part | Files |
|-|-|
| The rules | lattice, bin, ages |
| The grain's motion | flow moves gaps and loose grains, along the paths that lanes works out from the walls |
| A bin's design | design, and its parts cone, cone_slider and saved_design |
| The mill | mill and its part rebuilding run it all, with fitter, cart, belt, crops and easing |
| The books | survey, inspection, opinion |
| Trials | trial, book |
| The picture | scene draws room, walls, kernels, sacks, sackfuls, machinery, miller and lens, using stage, props and stencil |
| The page | app, controls, orders, pointer, targets, panel, trial_panel, outline, ledger, swatch |

A file's tests are beside it, and those of tying off are in tying.tests and tie_button.tests. They
share the designs and plain models in helpers.tests. The page's tests also share looking.tests for the
picture, reading.tests for the panel and gestures.tests for the pointer. No bin has been found that
runs dry while carts come, so the test of that keeps a trial's mill from having any.

The page uses Stet's look, icons, tooltips and data table. It leaves out extra/zoomable, which would
enlarge the canvas's pixels where the lens draws the kernels afresh, and would take the drags that
draw walls. It leaves out widgets/shortcuts too, since the panel's few controls all take the keyboard.
The book is a data table that folds away, and not in widgets/tabs or a dialog, so that it can be seen
along with the sliders and the ledger.
