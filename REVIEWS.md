# Reviews

## 2027-01-09, at 027808f
Two bugs, both in the controls. I found no way to break the spec's three rules, or those for tying off.

### Bugs, worst first
**1. Asking for a wider cone can give a much narrower one.**
- *Input.* Start again, empty, at 35°. Set Cone to 10, and drag the cone to the top of the bin. Draw a
  waist as narrow as it goes, a little above halfway up (y = 60 to 64.5 in the world's units). Then move
  the Cone slider from 22 up to 30.
- *Right answer.* The cone stays at least 44 grains wide, as it is at 22. README.md said that asking for a
  wider cone never gives a narrower one, and commit c54b5d6 mended the same fault for a cone under a waist.
- *What it did.* From 22 to 30 the slider read 44, 38, 31, 24, 18, 11, 4, 2 and 2 grains wide, and the
  cone ended as a speck in the waist. Sliding back to 24 left it 2 wide, where it had been 31.
- It needs no drawing: at 70°, with the cone at the top, 26 reads 52 grains wide and 30 reads 49.

**2. A pour that "Try this bin" has ended starts again, and calls the trial off.**
- *Input.* Hold the mouse down above the bin until it pours. Still holding, press "Try this bin" with
  the Enter key. A second later, move the mouse by one pixel. A finger that rests above the bin while the
  button is clicked does the same.
- *Right answer.* The trial runs on, and nothing is poured until a new press. README.md says "trying one
  while you pour by hand ends the pour".
- *What it did.* The panel went from "Trial: 0 of 24 sacks" to "Trial called off.", and in three seconds
  730 grains were poured as No. 7. If the mouse is kept quite still, the trial runs on.

### For the owner to decide
I saw each of these. They may be meant, but could hurt a user.
- **A drawn bin is lost with no warning or undo,** by one notch of the Hopper slider, by Use, or by a
  reload. Strike out has no undo either, though a double click strikes out only one entry.
- **One bad entry empties the whole book, without a word.** I saved three entries, and changed one's old
  grains to 9,601. After a reload the panel said "0 of 8".
- **A finished trial is dropped if another tab fills the book meanwhile.** The panel says "Trial: 24 of
  24 sacks" and "The book is full. Strike out a trial first.", but striking one out doesn't enter it.
- **Touching the grain beside a wall redraws the wall.** That's where the stale grain lies. A finger that
  was put on a grain two cells in got no label, and moving it one pixel made the bin "drawn by hand" and
  called off the trial. A mouse can read that grain without pressing.
- **The miller blames the walls when only the cone waits.** Shut the outlet, start full, let an order of
  oats in, and set Cone to 30. He says "It's too full for those walls.", though none were asked for.
- **He seldom praises a narrow bin that's perfect.** One 20 grains wide, in steel, was entered with no old
  grain and 0% stagnant, yet he called it "too new to judge" at 40 of 50 looks.

### Also tried, with nothing wrong
- **The proved rules.** In 300,000 ticks of random rebuilding, pouring, shutting and tying off (1,639
  sacks), plain counts agreed on where each grain was, on closed sacks and on old grain. No grain was
  stagnant too soon, and none left a shut outlet. On the page, the ledger added up through 240 random steps.
- **Shapes.** 300 random bins were run out, and 312 more with a low cone over a flat hopper or a ledge, none
  of which it plugged. 126 trials of random and comb-shaped bins all finished. 2,400 random changes of
  walls and cone raised no panic.
- **The page.** Short sacks, tags and the lens, two trials with storage full, losing the GPU, and a phone
  either way up. All of it was on Chromium's software GPU.

## 2027-01-09, again, at 9eebbde
The code is as it was for the review above, so its two bugs are still open. This one looked elsewhere:
at very full bins, a long run, the keyboard and the built site in a real browser. It found one more bug.

### Bug
**Walls wait as "too full" for a bin that has more room than the one that stands.**
- *Input.* At 35°, shut the outlet. Draw a neck as narrow as it goes, from the rim down to y = 25 in the
  world's units (the top fifth of the bin). Start again, full, which gives 11,747 grains. Then ask for 45°
  in one step, by Use on a 45° entry or by a click on the Hopper slider's track.
- *Right answer.* The walls move to 45°. README.md has them wait only "if it's too full". The necked bin
  has room for 12,433 grains and the 45° one for 14,517, so it would go from 94% full to 81%.
- *What it did.* No wall had moved after 20 seconds, and the miller said "It's too full for those walls.
  They'll follow as it drains." With the outlet opened, he said so until some 900 grains had left. Yet
  asking for 35° and then 45° builds those very walls round the same grain, with the outlet still shut.
- 40° and 50° stick too, and so do necks down to y = 15 and y = 35. 36° doesn't.

### For the owner to decide
I saw each of these on the page. They may be meant, but could hurt a user.
- **Nudging the cone in a brimful bin stirs up the stale corners.** Run 35° with Cone at 5 for eight sacks,
  shut the outlet, and order four loads. Dragging the cone two grains to the right took the stagnant grains
  from 5,975 to 3,454. Off the page, the same nudge moved 7,463 grains, and 4,030 of them by over 20 cells.
  With two loads (98% full) it moved 883, none by more than 8 cells, and left every stagnant grain alone.
- **The freshest grain can all count as old.** Start empty at 70° in steel, open the outlet, order oats,
  and at once pour by hand for ten seconds. The oats come in last and leave last, but keep the lower number.
  So all 1,600 were old, and "Old in sacks" read 36.8%. That's the rule as it's written.
- **"Tie off the sack" loses the keyboard whenever a sack fills,** which is every few seconds at Steady.
  Tab to it, and wait until the next sack has some grain. The button is enabled again, but Enter does nothing.
- **Use on the highlighted entry can call off a trial of that same bin.** Enter 70° with Cone at 30. Set
  Cone to 20, which is 18 grains wide too, try the bin, and press Use. The panel says "Trial called off."

### Also tried, with nothing wrong
- **A long run.** The built site filled 7,000 sacks from 1,757 deliveries in Chromium, with no error and no
  slowing, and used 42 MB of heap. The ledger's totals added up at each look. By then a long name clips the
  edge of its "old" badge.
- **Time for a frame.** With no GPU drawing, none took over 22 ms, even at Fast with walls waiting or with
  the cone dragged through a brimful bin.
- **The book.** Two real tabs entering trials, a reload, a browser that denies storage, and a trial of a
  cone that has no room. Figures matched the ticket's. 39 slopes, roughnesses and cones all ran to 24 sacks.
- **The pointer and the picture.** Letting go of a pour over the panel, two mouse buttons at once, ledges
  with a cone off the middle, and a finger on the top shelf of a phone. I had no real GPU.
