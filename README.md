# Train Through a Crack

A wagon carries a strange load past a crack in a tunnel wall, so that you only ever see a thin strip
of it. Your mind joins the strips into one shape, and often squeezes it. You redraw the load in
chalk, and the wall slides away to show how you did.

A **load** is four **parts**, such as a bottle or a boot, in a row on a **plinth** that's 44 cm
high. A **shift** is nine trains: one slow, one fast and one speeding up, through each of three
gaps. The gaps are Wide, Narrow and Hairline, at 44, 20 and 8 cm. A report at the end shows how much
you squeezed the loads, and a **record** of all your shifts shows whether gap or speed mattered.

## Start it and play a train

The game is written in Stet, whose pages are experimental. It has been tried only in Chromium, and
on no real phone. Run this, and open http://127.0.0.1:8080.

    stet run --watch

1. Press **Start the shift**. The first screen's load shows through the wall only to explain the
   game, and isn't scored.
2. Press **Send the train**, and watch the crack. The wheels show the train's direction and speed.
3. Drag the outline's points to make the shape, and pull the ruler's ends to set the length. Press
   the wall to add a point, and double-click a point to remove it. The keyboard works too. On a
   blank outline, press Right, Up, Up and L, and the panel says "Point 2 of 9 is 0.64 m high. The
   outline is 5.70 m long."
4. Press **Slide the wall away** for the verdict. **Stretch mine to fit** takes out the error of
   length, and shades the error of shape that's left.

Your loads are random, so here's an example with a fixed one. It's 6 m long, and has a bottle, a
shark fin, a volcano and a boot. The drawing is four plain peaks of the right heights, 5.40 m long.

    stet eval site/src/rules/marks.stet 'Marks.of(bottle_first, Outline {
      shape: evenly_spaced([44, 169, 44, 259, 44, 214, 44, 124, 44]), length: 540 })'

The answer ends as follows. The load was squeezed to 90%, and all four parts are in their places.

    Marks { percent_of_length: 90, length: 80, shape: 83, order: some([0, 1, 2, 3]) }

## The rules

### Trains

- **Only the crack shows the load** until you slide the wall away, and there's no replay.
- **Every column of the load passes the gap once, and none is skipped between frames.** A column is
  a centimeter wide. The train moves by whole columns, and never further in one frame than the gap
  is wide, so a late frame holds it back.
- **The wheels always show the train's direction and speed,** through a low opening along the foot
  of the wall. Every wagon is the same length and stops in the same place, so they don't give away
  the load's length.
- Each gap and each speed gets one short, one middling and one long load.
- If the browser's graphics restart, everything on the stage waits until it can be painted again,
  and is painted where it stood before it moves on.
- **A train counts as slowed** if more than ten of its frames were late, or if it had to wait for
  the graphics while it passed, as one that's sent meanwhile does. Its verdict says so, and the
  logbook has "(slowed)" after its speed. Each row of its shift's report says how many trains were
  slowed, but still averages them in. The record's averages leave it out, and the findings leave out
  its pairs. A train that an earlier version saved without that fact counts as not slowed.

### Marks

**Errors of length are scored separately from errors of shape.** Each drawing gets three marks.

| Mark | How it's worked out |
|-|-|
| Length | It's 100, less two for each percent too long or too short, rounded down and never negative. |
| Shape | The two skylines are stretched to one length. The area between them is set against the area that would be left if your heights were shuffled, and the mark is 100 × (1 − ratio²). |
| Order | The four parts make six pairs, and each pair counts if you drew it the right way round. |

Heights count as they're drawn, since the crack shows them in full. So the exact shape at half its
height gets little for shape, and the right parts, all drawn equally tall, usually get 0 for order.

To find the order that you drew, the game looks for dips and humps. From left to right, there's a
**dip** each time that the outline falls 20 cm or more and then rises 20 cm or more, over however
many points. A **hump** is an unbroken stretch of outline higher than 74 cm, 30 above the plinth.

1. **Four humps give the order by their heights.** That needs just four humps, at least three dips,
   and no two tops less than 10 cm apart in height. The tallest hump is then the tallest part, the
   next is the next, and so on. Where the humps lie and how wide they are cost only for shape.
2. **Any other drawing is matched to the arrangement of the parts that's most like it.** If it's
   clearly more like just some of the parts, only their pairs count. If it's like no arrangement, it
   gets 0. The verdict says that its "Yours" row is the nearest match, judged mostly by height.
3. **A drawing has at most one more part than it has dips.** So with no dip its parts can't be made
   out and it gets 0, with one it gets at most 1, and with two at most 3. With three or more, every
   arrangement is tried.

### Your record

**Every finished shift is in the record exactly once, with each train's own gap, speed and marks,
until you agree to erase it.** Handing in the ninth train adds it, and an unfinished shift counts
for nothing. Shifts are numbered from 1. **Your record** has two findings, the averages for each gap
at each speed, a chart of your marks, and each shift's report.

- So that practice doesn't favor one gap, each new shift runs the opposite way to the record's
  latest: forward from Wide Slow to Hairline Speeding up, or backward. With an empty record it runs
  forward.
- A recorded shift keeps the marks that it was given, in its report too, even if the rules have
  changed since. Any other shift is marked by today's rules.
- **The findings** compare pairs of trains from one shift: Hairline with Wide at the same speed, and
  Fast with Slow at the same gap. A pair's difference is the Hairline or Fast train's "Drawn at"
  percent, less the other's. From six pairs on, a finding gives the mean difference, rounded with
  halves away from zero, and a margin of two standard errors, rounded up. It says that loads looked
  shorter or longer only if that mean is further from zero than that margin.
- **Erase my record** asks first, and then removes every finished shift, in all tabs. An unfinished
  one stays. A tab that was showing a finished shift goes to the first screen.
- Starting a new shift erases the last one if that isn't in the record, so it asks first if anything
  was drawn.

### Saving and tabs

All tabs share one shift and one record, in the browser's local storage. A drawing that hasn't been
handed in is saved too, but not its undo steps. A train that was still passing when its tab was
closed or reloaded is replaced by one with a new load.

**However many tabs are open, a train is recorded at most once, under the gap and speed that it was
sent with. No saved train is replaced or lost unless you agree, and an erased shift never comes
back.**

- Once another tab has sent a train, handed one in, started a shift or erased this one, a tab is
  left behind, and says that the shift has moved on. But the verdict on a saved train stays until a
  new shift begins or its own is erased.
- Two tabs can draw one train. Each shows its own drawing, and the one that was changed last is
  saved.
- A yes covers only what you were asked about. A new shift erases nothing if another tab sends or
  hands in a train while its question is open, and the page says that the shift has moved on. The
  record isn't erased if another tab finishes a shift while that question is open.
- A tab whose save has failed plays on with a warning, and saves at its next step once there's room.
  What's on the device wins, so that tab can be left behind like any other. If two tabs' saves fail,
  neither knows of the other, and the first to save wins. A shift whose ninth train was never saved
  is unfinished to the other tabs, so their erasing spares it.
- A finished shift can't be added to the record if there's no room, or if the record can't be read,
  since only erasing writes over that. Its report then says so, and it's shown in the record until
  another is started. Adding it is tried again as the page opens and before a new shift starts.
- An earlier version kept a shift in each tab. That one is moved to the device as the page opens, if
  the device has none and has never had a record. Otherwise it's left in its tab, and isn't shown.

### The window and the close-up

In a window of at least 560 by 540, the stage is at least 480 pixels wide, and sending a train
brings all of it into view. Under 900 pixels of width, that puts the panel below the stage. **Slide
the wall away** never covers the drawing's other buttons, even if that takes it out of view. The
page scrolls to show the stage whenever the window changes size while a train passes, and whenever a
close-up begins, ends or changes size.

In an upright window up to 560 pixels wide, a waiting train has a **Close-up** switch. It starts
off, and the device remembers it for all tabs. **The close-up changes only the view,** and not a
train's load, gap, timing or marks.

- It makes the wall, the crack and what shows through it three times as large, until the load has
  gone by. The stage keeps its width and grows taller, with the whole crack in its middle. If it
  would then be taller than the window, the wall is enlarged less.
- The wheels stay at their usual size, since at three times that none would be in view while the
  middle of the load passed. So they show the train's speed at the scale that you draw in.
- Any other window has no switch and no close-up, so turning the phone changes the view while the
  train carries on. A train keeps the setting that it was sent with, even if the phone was on its
  side then.
- While a train waits, its switch and button stay in view, over the panel's words if need be. In a
  low window they push the top of the stage out of view until the train is sent.

## What is proved, and what is only tested

A proof doesn't rule out a crash or a hang. None reaches the screen or the browser's storage, so
each is about one tab's copy of the shift and the record. These things are proved.

- **The crack.** However the frames are timed, every column starts ahead of the gap and ends past
  it, is in it for at least one frame, and never comes back. A load can't be restarted. Drawing
  begins just when the whole load has gone by, and no frame moves the view off the crack before
  then. No frame ends the drawing, or starts to lift the wall before it's handed in.
- **The wheels.** At least four whole wheels are always within the stage's width, and go as far as
  the wagon does. Each is drawn with six even spokes, turned as far as the train has rolled, and no
  frame moves so far that they seem to stop, slow down or turn backward.
- **Graphics restarts.** Having to wait makes a passing train count as slowed for good, and changes
  nothing else about it. It doesn't slow any other train.
- **Length and shape.** A drawing's length has no effect on its other marks, nor its shape on its
  mark for length, which is the one in the table. Shape gets 100 just when the two outlines match to
  the centimeter at 481 places. A flat line gets 0 for a load that isn't flat. Points never cross.
- **The order of any drawing.** Dips and humps are found as described, and the rule for four humps
  holds. The order has only the load's parts, none twice, and at most one more than there are dips.
  The mark counts its pairs rightly, and isn't 6 if it lacks a part.
- **The order of an exact drawing.** For every load that a shift can send, a drawing of its parts in
  any order, with none or all of them turned round, is found to be in that order. So a copy gets 6,
  and the mirror image 0.
- **The record.** Adding a shift puts it last, as it was played, unless it's unfinished or there
  already. No earlier shift is changed or renumbered. A new shift can't be taken for a recorded one,
  runs the right way, and never turns round. Erasing waits for a yes.
- **The findings.** Each shift's pairs are used once, and those with a train that was recorded as
  slowed are left out and counted. The mean, the margin and when a difference is found are exactly
  as described, and rounding never makes one appear.
- **Tabs.** Each tab has a bookmark of how far the shift had got. Sending, saving a drawing and
  handing in work just when that's up to date, and never change or drop a recorded train. Sending or
  handing in puts the old bookmark out of date for good. A train is offered at the gap and speed
  that it would be recorded under. A new shift starts only after a yes, or after a search for
  drawings to lose has found none.
- **Failed saves.** A tab's unsaved copy may replace the shift that it went on from, but none that
  has a train which it lacks, or has been erased or started since.
- **The close-up.** In any window, the wall is three times as high if that fits, and otherwise as
  high as fits, but never lower than usual. The stage fits any window that the usual one does, and
  the wheels' opening keeps its height.

Every other rule is only tested, and that includes these.

- Tests read the canvas to see that each move is painted, that the crack shows just the right
  columns, that the wheels are in place and in view, and that the stage comes back after a graphics
  restart. They check that the browser never shrinks it by more than half, which would drop columns.
  The wall is read on a grid, so a finer hole could be missed.
- The train's speeds, the recording of a slowed train, the marks for shape between 0 and 100, and
  all averages and wording are only tested.
- So is the order of any other drawing, even an exact one of just some of the parts, or a mirror
  image whose points are a centimeter out.
- So is all that the page does with storage: adding each shift, erasing, checking bookmarks and
  unsaved copies, finding the drawings that would be lost, and never passing one load in two tabs.

Nothing checks how the sound comes out, and nobody has listened to it. Speed was timed by hand. With
100 shifts, the first screen took under 0.8 seconds and the record under 0.2, and the close-up
didn't slow a fast train at the hairline gap.

## Known limits

**What you see**

- Only the number of late frames counts, and not how late they were, so a train that nine long
  stalls stretch from 2.8 seconds to 4.8 isn't marked as slowed.
- The browser may take a frame or two to notice that its graphics have crashed, and the page can't
  tell whether those frames reached the screen.
- On a stage of 480 pixels or less, neighboring columns are blended, and at 240 or less so are the
  crack's edges. A close-up that's enlarged less than three times may blend both, by a pixel.
- In close-up, the load crosses the screen up to three times as fast as the wheels, which the page
  doesn't say, and the record doesn't note which trains were seen that way.
- In close-up at 390 by 800, the switch hides the waiting train's gap and speed, and half of its
  heading.
- Enlarging the page shrinks the stage, which in a window of 1360 by 800 is 164 by 103 at 300%, and
  at 400% is 51 by 32 and can't be drawn on.
- At those sizes, and on a phone on its side, the record scrolls sideways by 2 pixels.

**Marks and findings**

- The rule for four humps sees only heights. So the right parts at each other's heights are taken
  for each other, and any four such humps get an order, even if they're a guess.
- Any other drawing's order is a best guess, where uneven widths can still cost you. That includes
  one whose parts are joined above 74 cm.
- A dip within a part counts, such as the one between a cat's ears, so three parts can be taken for
  four. Parts with no dip between them count as one, however well they're placed.
- A drawing that has one part twice and lacks another can still get 6 for order, as 80 of 200 did.
- With three trains in each group, one shift's report is a hint about you and not a measurement.
- A finding can be chance: of 20,000 simulated players whom neither gap nor speed affected, 14% got
  a clear finding after two shifts, and 28% had seen one by their tenth.
- "No clear difference" doesn't show that there is none. A pair's loads differ too, and one of them
  may have been seen in close-up.

**What can be lost**

- Pressing Enter twice after a reload carries on and then hands in the unfinished drawing for good.
- A drawing that hasn't been handed in is dropped with no question if another tab sends that train
  again, or hands in its own outline, even an untouched one.
- Trains that were never saved are lost with no question when their tab is left behind. After a
  failed save, a reload or another tab may also send a load that has already passed.
- If two tabs save within a few milliseconds, one save may be undone.
- A browser that's killed can lose its last minute of saves, even the handing in of a ninth train.
- A damaged record looks like no record, and erasing removes all of it though the question counts
  only the one shift that's shown.
- Chromium has room for about 380 shifts of 40-point drawings, and more of plainer ones.
- A version from before the record would take a backward shift for a forward one.

## The code

    stet prove
    stet test           # takes over ten minutes, and needs Chromium to read the canvas
    stet test --scripts # also restarts Chromium's graphics under the built page, and needs Node

These are in site/src.

| Where | What it has |
|-|-|
| rules/ | The rules and their claims, with no vars or views. The lemmas behind the mark for order are in its proofs/. |
| game.stet, easel.stet, close_up.stet | The screen that's showing, the drawing, and the close-up's switch. |
| questions.stet | Starting a shift and erasing the record, which ask first. |
| progress.stet | The steps that need both the shift and the record. It saves through shared_shift.stet and shift_slot.stet for the shift, and archive.stet for the record. |
| stage.stet | The loop that moves the game. It uses graphics.stet, painter.stet and scroller.stet, and paint/ does the drawing. |
| testing/ | What the page's tests share. Their sample loads and shifts are in rules/helpers.tests. |

The other .stet files are views, and the sound. Each .tests file is named for the module or the rule
that it tests. crack.tests, hiding.tests and rolling.tests read the crack, the wall and the wheels
from the canvas, frame by frame. The random_tabs files have three tabs play at random, and miss half
of each other's news. Keep app.stet first in alphabetical order, or Stet runs each file's tests
apart, and so many at once that they may time out.

The page uses Stet's look, icons, dialog, shortcuts, data_table and undo. The outline's points are
dragged by the page's own code, because they're painted on the canvas. Stet has no part for charts,
so that's plain SVG. The close-up doesn't use extra/zoomable, which lets people pan and zoom a whole
picture by hand, and would take the wheels out of view.
