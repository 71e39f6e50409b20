# First In, Last Out

A miller's grain bin, cut open and drawn by WebGPU. Some twelve thousand kernels lie in colored
deliveries. When the outlet opens, gaps wander up through them, and the sacks on the belt fill with
whatever comes down. In a shallow hopper the newest grain dives through a funnel while the oldest
stays in the corners, and trickles into sack after sack. With steep, smooth walls the layers sink
together.

    stet run     # serves it at http://127.0.0.1:8080, for a browser that has WebGPU
    stet test    # takes some minutes, since the page's tests draw in software
    stet prove

## What you can do
- **Drag a wall** to draw a new bin, or use the sliders for the hopper's slope and the walls'
  roughness. The walls move with the grain still inside, and wait if it's too full.
- **Put in a cone** with its slider, and drag it about. It shrinks where it would plug the bin.
- **Hold above the bin** to pour by hand, or click a colored kernel to order a cartload. Pouring by
  hand cuts short whatever load the cart had. Ten colors go round, so a delivery's label is its number.
- **Point at grain or a sack** to magnify it and read its label.
- **Click a delivery in the ledger** to pick it out, in the bin and in every sack.
- **Open and shut the outlet,** change the speed, or start again with a new bin, full or empty.

The miller is pleased when no more than 2% of the bin is stagnant. He gives no figure until three
sacks have filled since the bin was last changed.

## The rules, and what's proved
Only site/src/bin.stet can place or move a grain. These are proved of it, so they hold whatever the
flow, the cart or a moving wall asks it to do:
- Every grain that was poured is in exactly one cell of the bin or one place in one sack, and there
  are no other grains.
- A grain's delivery label never changes, and a grain never comes out of its sack.
- Each move within the bin is into a gap that the grain touches. A wall is never built over a grain.
- Grain leaves only from the bottom row, and only while the outlet is open.
- A grain is marked stagnant only if it lay in the same cell, without moving, while the outlet let
  out the last 1,200 grains. So waiting behind a shut outlet marks nothing.

A rolling grain, or one that a wall lifts, can make several such moves in a tick. Starting again makes
a new bin, and the old one's grain and sacks go with it.

## What's only tested
- That a grain which has lain still for that long does get marked.
- How the grain flows: funnels, level layers, rough walls, the cone and heaps. It's a toy model that
  was tuned by eye, and is no guide to building a real bin.
- That moving walls always find room for the grain, and that each load gets a label of its own.
- The ledger's figures and the miller's words.
- The picture. Tests open the page with a GPU, and look for the layers, gaps, dulled stagnant grain,
  walls, cone, chalk, cart, sacks, lens and miller. It has only been seen on Chromium's software GPU.

## The code
It's all in site/src.

| Part | Files |
|-|-|
| The rules | lattice, bin |
| The grain's motion | flow moves gaps and loose grains, along the paths that lanes works out from the walls |
| The mill | mill runs it all, with design, fitter, cart, belt and crops |
| The books | survey, inspection, opinion |
| The picture | scene draws room, walls, kernels, sacks, sackfuls, machinery, miller and lens, using stage, props and stencil |
| The page | app, controls, pointer, targets, panel, ledger, swatch |

The page uses Stet's look, icons, tooltips and data table. It leaves out extra/zoomable, which would
enlarge the canvas's pixels where the lens draws the kernels afresh, and would take the drags that
draw walls. It leaves out widgets/shortcuts too, since the panel's few controls all take the keyboard.
