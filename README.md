# Train Through a Crack

A wagon carries a strange load past a crack in a tunnel wall, so that you only ever see a thin strip
of it. You redraw the load in chalk, and the wall slides away to show how you did.

A shift is nine trains: slow, fast and speeding up, through gaps of 44, 20 and 8 cm. Each drawing
gets separate marks for length, shape and order. A report at the end shows how much you squeezed
the loads at each gap and each speed, and a record of all your shifts shows whether either mattered.

It's written in Stet, whose pages are experimental. It has been tried only in Chromium.

    stet run --watch    # serves it at http://127.0.0.1:8080
    stet test           # takes about ten minutes, and needs Chromium to read the canvas
    stet test --scripts # also restarts Chromium's graphics under the built page
    stet prove

## How to play

1. Press **Send the train**, and watch the crack. The wheels show the train's direction and speed.
2. Drag the outline's points to make the shape, and pull the ruler's ends to set the length. Press
   the wall to add a point, and double-click a point to remove it. The keyboard works too.
3. Press **Slide the wall away**. **Stretch mine to fit** takes out the error of length, and shades
   the error of shape that's left.

| Mark | How it's worked out |
|-|-|
| Length | 100, less two for each percent too long or too short. |
| Shape | The area between the two skylines once they're the same length, against the area that would be left if your heights were shuffled: 100 × (1 − ratio²). |
| Order | A load has four parts, and each of their six pairs counts if you drew it the right way round. |

**Four humps give the order by their heights.** A hump is an unbroken stretch of outline higher than
74 cm, which is 30 above the plinth. If a drawing has just four humps and at least three dips, and
any two humps' tops are at least 10 cm apart in height, the tallest hump is the tallest part, the
next is the next, and so on. Where the humps lie and how wide they are then cost only for shape.

That rule has a limit: it sees only heights. So the right props at each other's heights are taken
for each other, and any four such humps get an order, even if they're a guess. And it doesn't help
a drawing whose parts are joined above 74 cm, or has two tops less than 10 cm apart.

**Any other drawing is matched to the arrangement of the parts that's most like it,** and there
uneven widths can still cost order. If it's clearly more like just some of the parts, only their
pairs count. A drawing that's like no arrangement gets 0.

**A drawing has at most one more part than it has dips.** Reading from left to right, there's a dip
each time that the outline falls 20 cm or more and then rises 20 cm or more, over however many
points. With no dip, its parts can't be made out, and it gets 0 for order. With one or two, it's
matched only against arrangements of at most two or three parts, so it gets at most 1 or 3. With
three or more, every arrangement is tried.

That only caps the number of parts, and the match is still a guess. A dip within a part counts
too, such as the one between a cat's ears, so three parts with three dips can be taken for four. And
parts that are drawn with no dip between them count as one, however well they're placed.

## The close-up

In an upright window up to 560 pixels wide, a waiting train has a **Close-up** switch. It starts
off, and the device remembers it for all tabs. A train keeps the setting that it was sent with.

With it on, the wall, the crack and what shows through it are three times as large while a train
waits or passes. The stage keeps its width and grows taller, with the whole crack in its middle. If
it would then be taller than the window, the wall is enlarged less. Once the load has gone by, the
stage is back to its usual view. Any other window has no switch and no close-up, so turning the
phone changes the view, and the train carries on. Loads, gaps, timing and marks are the same.

**The wheels stay at their usual size,** in their opening under the enlarged wall. At three times
the size, none would be in view while the middle of the load passed. So they show the train's speed
at the scale that you draw in, and the load crosses the screen up to three times as fast as they do.

## Your record

Handing in the ninth train adds the shift to a record on the device, which all tabs share. Shifts
are numbered from 1, and an unfinished one counts for nothing. **Your record** has the two findings,
the averages for each gap at each speed, a chart of your marks, and each shift's report. **Erase my
record** asks first, and then removes every finished shift. An unfinished one stays.

So that practice doesn't favor one gap, each new shift runs the opposite way to the record's latest:
forward from Wide Slow to Hairline Speeding up, or backward. With an empty record it runs forward.

**The findings** compare pairs of trains from one shift: Hairline with Wide at the same speed, and
Fast with Slow at the same gap. A pair with a slowed train is left out. A pair's difference is the
Hairline or Fast train's "Drawn at" percent, less the other's. From six pairs on, a finding gives
the mean difference, rounded with halves away from zero, and a margin of two standard errors,
rounded up. Loads looked shorter or longer only if that mean is further from zero than that margin.

**A finding can still be chance.** That's likeliest when there are few pairs, and each look at a
growing record is one more chance for it. Nor does "no clear difference" show that there is none.
A pair's loads differ too, and one of them may have been seen in close-up.

## The rules, and how they're kept

Three limits apply to all of the rules below.

- The proofs say what happens when the code finishes. They don't rule out a crash or a hang.
- No proof reaches the screen. Tests read the canvas's pixels, and check that the browser never has
  to shrink it by more than half, which would drop columns. On a stage of 480 pixels or less,
  neighboring columns are blended, and at 240 or less so are the crack's edges. A close-up that's
  enlarged less than three times may blend both, by a pixel.
- No proof reaches the browser's storage, so each is about one tab's copy of the shift and the
  record. If two tabs save within a few milliseconds, one save may be undone. A browser that's
  killed can lose its last minute of saves.

**Every column of the load passes the gap once, and none is skipped between frames.** The train
moves by whole columns, and never further in one frame than the gap is wide. A slow screen slows
the train, and the page says so if more than ten frames were late.

- Proved, however the frames are timed: no column is in the gap at the start, and all are past it
  at the end. A column that has gone by was in the gap in some frame, and it never comes back.
  Drawing begins when the whole load has gone by, and no sooner. A load can't be restarted.
- Only tested: that each move is painted, and that the painted crack shows those columns and no
  others. crack.tests reads right across the crack in every frame, and the skyline in three of its
  columns. It does that for all nine trains, and for each gap in both directions, on a plain screen
  and on a dense one. It does the same for each gap in close-up, and as the phone is turned. The
  train's speeds are only tested too.

**If the browser's graphics restart, the stage comes back as it was.** Everything on it stands still
until the browser can paint again, and is then painted where it stood before it moves on. A train
that was passing, or was sent meanwhile, counts as slowed. The browser may take a frame or two to
notice a crash, and the page can't tell whether those frames reached the screen.

- Proved: having to wait makes a passing train count as slowed from then on, and changes nothing
  else about it. It doesn't slow a train that's at its signal or has gone by.
- Only tested: that the train waits, and the painting. test/restarting.mjs crashes Chromium's
  graphics on each screen, and expects the same pixels afterward.

**Every finished shift is in the record exactly once, with each train's own gap, speed and marks,
until the player agrees to erase it.** A shift is added as its ninth train is handed in. If that
fails, it's tried again whenever the page opens and before a new shift starts.

- Proved: a record never holds one shift twice. Adding a finished shift puts it last, with its
  drawings, their marks and each train's gap and speed. Adding an unfinished one does nothing. No
  earlier shift is changed or renumbered. A new shift can't be taken for a recorded one, runs the
  opposite way to the latest, and never changes direction. **Erase my record** waits for a yes.
- Only tested: that the page adds each shift, and that saving it loses no other. That erasing
  reaches every tab, spares an unfinished shift, and is called off if a shift was finished
  meanwhile. sharing.tests has three tabs do these things at random, and miss half of each other's
  news.

**A finding uses only its pairs, never a slowed train, and never claims a difference that's within
its margin.** A train counts as slowed only if more than ten frames were late or it had to wait for
the graphics, so a few long stalls go unnoticed. A slowed train has "(slowed)" after its speed in
the logbook. Each row of a shift's report says how many of its trains were slowed, though they still
count in that report's averages. Trains that an earlier version saved count as not slowed.

- Proved: each shift gives a finding its three pairs, once each. Pairs with a train that was
  recorded as slowed are left out and counted. With six or more left, the mean and the margin are
  exactly as described above, and with fewer there are none. A difference is found just when the
  mean is beyond the margin, and rounding never makes one appear.
- Only tested: that a slowed train is recorded as one, the findings' wording, the averages for each
  gap and speed, the chart and the list.

**Only the crack shows the load, until the player slides the wall away.**

- Proved: time alone never ends the drawing. No frame moves the view off the crack before the load
  has gone by, or starts to lift the wall before the drawing is handed in.
- Only tested: that each train starts with the wall down, and that the wall is solid. hiding.tests
  plays a short load and a long one, and expects the same words and the same grid of pixels while
  they wait, pass, are followed and are drawn, and while they pass in close-up. A hole that's finer
  than the grid could be missed.

**Errors of length are scored separately from errors of shape.** An outline is stored as a shape
with no length, and a length.

- Proved: a drawing's length has no effect on its marks for shape and order, and its shape has none
  on its mark for length. The mark for length is the one in the table, rounded down and never
  negative. The mark for shape is 100 just when the two outlines are as high as each other, to the
  centimeter, at 481 places. A flat line scores nothing for the shape of a load that isn't flat.
- Only tested: the marks for shape in between, the report's averages, and that the page shows all
  of these.

**The mark for order says whether the parts were remembered in order.**

- Proved, for any drawing: the order that's found holds only the load's parts, and none twice. Dips
  are counted by the rule above, and the order has at most one more part than that. So no dip gets
  0, one gets at most 1, and two get at most 3.
- Proved, for any drawing: every hump is found, with its top. If they meet the rule for four humps,
  all four parts are in the order, and a lower hump is never taken for a taller part. Spacing the
  drawing's points differently then gives the same order.
- Proved, for every load that a shift can send: an exact copy gets 6 of 6, and the mirror image gets
  none. An exact drawing of the parts in any other order, with none or all of them turned round, is
  found to be in that order. The mark counts the pairs that are the right way round in the order
  that was found, and isn't 6 if that order lacks a part.
- Only tested: the order that's found in any other drawing, even an exact one of just some of the
  parts, or a mirror image whose points are a centimeter out. It's a best guess. A drawing that has
  one part twice and lacks another can still get 6.

**The wheels always show the train's direction and speed.** The wall ends above them, and their turn
is worked out from the train's position.

- Proved: wherever the train is, at least four whole wheels are within the stage's width. They go as
  many centimeters as the wagon does, though a close-up shows them at a smaller scale. The train
  never moves so far in one frame that the spokes seem to stop, slow down or turn backward. The code
  that paints a train, in close-up or not, draws each of those wheels with six evenly spaced spokes,
  turned as far as the train has rolled.
- Only tested: that the wheels land in the right places, that nothing covers them, and that they're
  in the window. rolling.tests finds every whole wheel in every frame of four journeys, one each way
  with the close-up and without, and counts the spokes of one wheel in each frame.
  close_up.tests resizes the window at random while a train passes, and expects the whole stage.

**The close-up changes only the view, and fits the window.** No rule of a train or of its marks is
given the setting.

- Proved, for any width of stage and height of window: the wall's height is three times the usual if
  that fits, and otherwise as much as fits, but never less than usual. The stage is no taller than a
  window that has room for the usual one, and the wheels' opening keeps its height.
- Only tested: that the page measures those sizes rightly and paints to them, when the switch and
  the close-up show, what's remembered, and the scrolling. That a train's load, gap, timing and
  marks are the same, and that turning the switch off puts the stage back as it was.
- Timed by hand: in Chromium's imitation of four upright windows, a fast train at the hairline gap
  took as long with the close-up as without, and wasn't slowed. No real phone has been tried.

**However many tabs are open, a train is recorded at most once, under the gap and speed that it was
sent with, and no recorded train is lost unless the player agrees.** All tabs share one shift. Each
keeps a bookmark of how far the shift had got. Once another tab has sent a train or handed one in,
that bookmark is out of date, and its tab says that the shift has moved on.

- Proved: sending a train, saving a drawing and handing it in each work just when the bookmark is up
  to date, and otherwise change nothing. Sending or handing in puts the old bookmark out of date for
  the rest of the shift. None of the three changes or drops a recorded train. The train that's
  offered has the gap and speed that it would be recorded under. A new shift starts only after a
  yes, or after the page has looked for drawings that it would erase and found none.
- Only tested: that the page finds those drawings, checks each bookmark against the latest saved
  shift, and never passes one load in two tabs. crowding.tests has three tabs take turns at random,
  and miss half of each other's news.

**Even after a failed save, no saved train is replaced or lost unless the player agrees, and an
erased shift never comes back.** A tab whose save has failed plays on with a warning, and saves at
its next step once there's room. But what's saved on the device wins. Once another tab has sent a
train, handed one in, started a shift or erased this one, the first is left behind like any other.
**Trains that were never saved can be lost that way,** with no question. If both tabs' saves fail,
neither knows of the other, and the first to save wins.

- Proved: a tab's unsaved copy of the device's shift is allowed to replace the shift that it went on
  from, but none that has a train which it lacks, and none that has been erased or started since.
- Only tested: that the page goes by that, and the same for a new shift that has never been saved.
  overflowing.tests has three tabs play at random while storage fills and empties, and miss half of
  each other's news.

It's also proved that an outline's points never cross. Dragging, undo, the keys, saving, what a
reload or a new tab keeps and the layout are only tested. Nothing checks how the sound comes out,
and nobody has listened to it.

## Choices that the brief left open

- The wheels show through a low opening along the foot of the wall, since through the crack they'd
  be hidden most of the time. Every wagon is the same length, and stops in the same place, so the
  wheels don't give away the load's length.
- There's no replay. A shift is kept on the device, and so is a drawing that hasn't been handed in,
  though its undo steps aren't. A train that was still passing when its tab was closed or reloaded
  is replaced by one with a new load.
- An earlier version kept a shift in each tab. That one is moved to the device as the page opens, if
  the device has none and has never had a record. Otherwise it's left in its tab, and isn't shown.
- If a save has failed, a reload or another tab may send a load that has already passed.
- Starting a new shift erases an unfinished one, or one that couldn't be saved in the record, so it
  asks first if anything was drawn. If another tab sends or hands in a train while that question is
  open, nothing is erased, and the page says that the shift has moved on.
- The record is in the browser's local storage, where Chromium has room for about 380 shifts of
  40-point drawings, and more of plainer ones. A shift that doesn't fit is shown in the record until
  another is started, and its report says that it couldn't be saved. The same goes if the saved
  record can't be read, since only erasing writes over that.
- A recorded shift keeps the marks that it was given, in its report too, even if the rules have
  changed since. A shift that isn't in the record yet is marked by today's rules. With 100 shifts,
  the first screen took under 0.8 seconds and the record under 0.2, timed by hand. The tests' clock
  is simulated, so they don't check that.
- Once the record is erased, a tab that was showing a finished shift goes to the first screen. But a
  shift whose ninth train was never saved is unfinished to the other tabs, so their erasing spares
  it.
- A version from before the record would take a backward shift for a forward one.
- Two tabs can draw one train. Each shows its own drawing, and the one that was changed last is
  saved. Sending the train again drops that drawing.
- A verdict stays while another tab plays on, if its train was saved. It's then left behind only
  when a new shift begins, or its shift is erased.
- In a window of at least 560 by 540, the stage is at least 480 pixels wide, and sending a train
  brings all of it into view. Under 900 pixels of width, that puts the panel below the stage.
  **Slide the wall away** never covers the drawing's other buttons, even if that takes it out of
  view.
- When a close-up begins, ends or changes size, the page scrolls to show the stage. So it does at
  any change in the window's size while a train passes, in close-up or not. While a train waits, its
  switch and button stay in view, over the panel's words if need be. In a low window they push the
  top of the stage out of view until the train is sent.
- A train that's sent with the phone on its side keeps the remembered setting too, so it goes into
  close-up if that's on and the phone is turned upright.
- Heights count as they're drawn, since the crack shows them in full. So the exact shape at half its
  height gets little for shape, and the right props, all drawn equally tall, usually get 0 for
  order. The verdict says that its "Yours" row is the nearest match, judged mostly by height.
- The first screen's load shows through the wall, to explain the game. It isn't scored.
- Each gap and each speed gets one short, one middling and one long load. With three trains in each
  group, one shift's report is a hint about you and not a measurement.

## Known limits

- Only the number of late frames counts, and not how late they were, so a train that nine long
  stalls stretch from 2.8 seconds to 4.8 isn't marked as slowed.
- A drawing that hasn't been handed in is dropped with no question if another tab sends that train
  again, or hands in its own outline, even an untouched one.
- A damaged record looks like no record, and erasing removes all of it though the question counts
  only a shift that has been finished since.
- A drawing that has one part twice and lacks another can still get 6 for order, as 80 of 200 did.
- In close-up, the load crosses the screen up to three times as fast as the wheels, which the page
  doesn't say, and the record doesn't note which trains were seen that way.
- In close-up at 390 by 800, the switch hides the waiting train's gap and speed, and half of its
  heading.
- A browser that's killed can lose its last minute of saves, even a ninth train and its shift's place
  in the record.
- A finding can be chance: of 20,000 simulated players whom neither gap nor speed affected, 14% got
  a clear finding after two shifts, and 28% had seen one by their tenth.
- Pressing Enter twice after a reload carries on and then hands in the unfinished drawing for good.
- Enlarging the page shrinks the stage, which in a window of 1360 by 800 is 164 by 103 at 300%, and
  at 400% is 51 by 32 and can't be drawn on.
- In those windows, and on a phone on its side, the record scrolls sideways by 2 pixels.

## The code

- site/src/rules has the rules and their claims, with no vars or views. The lemmas behind the mark
  for order are in its proofs/.
- site/src/paint draws on the canvas.
- test has the one script, which needs Node and Chromium.
- site/src has the state, in game.stet, easel.stet, archive.stet and close_up.stet, and the views.

It uses Stet's look, icons, dialog, shortcuts, data_table and undo. The outline's points are dragged
by the page's own code, because they're painted on the canvas. Stet has no part for charts, so
that's plain SVG. The close-up doesn't use extra/zoomable, which lets people pan and zoom a whole
picture by hand, and would take the wheels out of view.
