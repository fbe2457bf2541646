# Reviews

The five bugs that these two reviews list have since been fixed. README.md says what holds today.

## 2027-01-09, of 7b18739

I read the code and its claims, and played the built page in Chromium with mouse, touch and keys.
No real phone was tried. These all went right:

- A whole shift in close-up, the close-up in eight upright windows, and turning the phone while a
  train passes.
- Double presses, two fingers, drags off the stage, 40 points, Undo after Start over, and reloads.
- Two tabs that hand one train in at the same moment, and a browser that blocks all storage.
- Records of 100 and 360 shifts, whose findings matched a separate calculation.
- The mark for order of 200 loads: as four plain peaks, mirrored, with no plinth, with heights up to
  15 cm out, and with only the first two or three parts.

### Bugs, worst first

The first two need a save to fail, as it can once the record has filled the browser's storage. I
filled it with a spare key. Both start like this: the record has two shifts, eight trains of a third
have been handed in, and storage is full. In tab A, press "Carry on with train 9" and send it.

**1. A tab whose save failed erases another tab's trains without asking.**

- Input: hand train 9 in at A, and go to its report, which says that the shift couldn't be saved.
  Open tab B, and make room with "Erase my record". In B, start a new shift and hand in two trains.
  Back in A, press "Work another shift".
- Right: A asks first, or says that the shift has moved on. README.md says that however many tabs
  are open, no recorded train is lost unless the player agrees.
- Seen: there's no question. The device's shift is replaced by an empty one, and B's two trains are
  gone. B's logbook disappears, and it offers "Carry on with train 1".

**2. Such a tab hands in a train a second time, and brings back a shift that was erased for good.**

- Input: leave A drawing train 9. Open tab B, erase the record to make room, and play train 9 there.
  The shift is now in the record. Erase the record again in B. In A, press "Slide the wall away".
- Right: A says that the shift has moved on, and the record stays empty. README.md says that a train
  is recorded at most once, and that erasing removes every finished shift. The only exception that
  it gives for a failed save is a repeated load.
- Seen: A marks the train, and the erased shift is back in the saved record. Earlier in a shift, A
  also plays on by itself: it handed in its own train 3 and sent train 4 after B had handed in both.
  It said only that the shift couldn't be saved.

**3. Resizing the window during a close-up can put all the wheels out of view.**

- Input: on a phone's screen of 390 by 800, with the page at its top, turn the close-up on and send
  a train. Before the load arrives, make the window 440 by 700.
- Right: the page scrolls to show the stage, which fits. README.md says that it does when a close-up
  changes size, and SPEC.md that the wheels always show.
- Seen: the stage grows from 370 by 600 to 420 by 681, and the page doesn't scroll. The stage runs
  from 68 to 749, so the load goes by with no wheel in the window. The wheels are lost at 390 by 610
  too, where only the window's height changes, as it would for a split screen.

### For the owner to decide

README.md names each of these gaps. I tried them, and they could hurt a player.

- **A train that stalls badly can count as not slowed.** With nine frames of 250 ms, a Wide Fast
  train took 4.8 seconds and not 2.8. It was recorded as plain Fast, so the findings would use it.
  Only the number of late frames counts, and not how late they were.
- **A drawing can be dropped with no question.** Carry on in tab B while a train passes in A, and
  then draw in A. B still offers "Send the train", and pressing it erases A's drawing. And if both
  tabs are drawing, B can hand in its untouched outline over the one that was drawn in A.
- **A damaged record looks like no record, and erasing then understates the loss.** With one bad
  word in a record of 20 shifts, the first screen said nothing and had no "Your record". After one
  more shift, the question said "This removes 1 finished shift", and the other 20 went too.
- **A part that was never drawn can be "in its place".** I drew each load exactly, but with its
  second part again in place of its third. 80 of 200 got 6 of 6 for order.
- **In close-up, the load crosses the screen three times as fast as the wheels,** which are the cue
  to its speed. The page doesn't say so, and the record doesn't note which trains were in close-up.
- **In close-up at 390 by 800, the switch hides the waiting train's gap and speed,** and cuts "Train
  1 of 9" in half.
- **A killed browser loses its last saves.** Killed a second after the ninth train was handed in, it
  came back with that train still to hand in, and the shift not in the record.

## 2027-01-09, of e76d773

A second review of the same code, which looked where the one above didn't. Its three bugs weren't
tried again. I played the built page in Chromium, with no real phone. These all went right:

- A train's speed after eight visits to the record, and sorting the logbook by four of its columns.
- Erasing the record from the third page of its list, while another tab is frozen, and while one
  has left the page and then comes back by the browser's Back button. Coming back to a train that
  was passing, after it had been played elsewhere.
- A tab left open from before the record, beside a backward shift. It offers the wrong gap, but
  says that it couldn't save, and the shift is unharmed.
- A double tap on "Carry on" where "Slide the wall away" takes its place, Caps Lock, and Undo or a
  second mouse button during a drag.
- A train and the record in 18 windows, from 340 by 200 to 2560 by 1300, but for the last gap below.
- The mark for order of 198 loads: exact, without the first, second or third part, with both ends
  on the deck, roughly mirrored, and with two neighbors swapped.

### Bugs, worst first

**1. Parts that are drawn in the right order, at the right heights, are marked as out of order if
their widths are uneven.** That's the very error that a Speeding up train invites.

- Input: the load is a bottle, a shark fin, a volcano and a boot, equally wide and none turned
  round, rising 125, 215, 170 and 80 cm. Drag the nine points to the heights 44, 169, 44, 259, 44,
  214, 44, 124, 44, with each peak midway between its neighbors. Make the four peaks 15, 20, 25 and
  40% of the length. Then try 40, 25, 20 and 15%.
- Right: 6 of 6 both times, with the widths costing only for shape. SPEC.md says that changing
  speeds reveal whether the parts were remembered in order. README.md calls the match a guess, but
  one "judged mostly by height", and these heights are exact.
- Seen: the first gets 4 of 6, and "Yours" is shark fin, volcano, bottle, boot. The second gets 0,
  with "The load's parts can't be made out in your drawing."
- How often: I drew 198 loads with their exact props and heights, but with each stretch as wide as
  the time that it spends in the crack on a Speeding up train. **Only 31 got 6.** With half of that
  distortion 153 did, and with a third 194. So a player who forgets nothing can be shown as losing
  the order at that speed, in the report and the record.
- At worst, four of the 198 were told "You drew it back to front." One was a crown, a ghost turned
  round, a volcano and a staircase, with shares 6, 5, 5 and 4, and the rises above. Its parts were
  drawn to end at steps 207, 326, 418 and 480.
- A bare margin does it too. With an exact copy in the middle three quarters of the outline, and
  plinth on each side, 90 of 198 got 6, and 64 couldn't be made out.

**2. After the browser's graphics restart, the stage is painted at the wrong size, and shows the
load outside the crack.** That can follow a driver's reset or waking from sleep. I caused it with
DevTools' `Browser.crashGpuProcess`. The browser gave the canvas back by itself.

- Input: at 1360 by 800 on a screen of double density, let a leftward train wait. Restart the
  graphics, wait four seconds, and send the train.
- Right: the stage is as before. SPEC.md says that only a thin strip is ever visible and that the
  wheels always show, and README.md that only the crack shows the load.
- Seen: the stage is blank while the train waits. Once it's sent, the scene fills only the top left
  quarter, and the rear of the load is in plain view beside the wall. The points aren't where
  they're painted, so dragging the middle one added a new point, 2.68 m high, near the left end.
- A phone of 390 by 800 at triple density also gets the quarter. On a plain screen of that size the
  scene is doubled, with the crack cut by the stage's edge and no wheels. In both, the drawing was
  recorded and the next train was painted just as wrongly. A reload mends it, but nothing says so.

### For the owner to decide

- **More than one player in four is told of an effect that isn't there.** README.md says that a
  finding can be chance, but not how often. I simulated 20,000 players with 10% scatter, whom
  neither gap nor speed affected. 14% got a clear finding after two shifts, and 28% had seen one by
  their tenth. The page agreed with my calculation on the 20 records that I gave it.
- **Pressing Enter twice hands in an unfinished drawing.** After a reload, the first press is "Carry
  on", and a second one 0.1 seconds later slides the wall away for good. A double tap doesn't.
- **Enlarging the page shrinks the stage.** A window of 1360 by 800 at 400% is 340 by 200, where the
  stage is 51 by 32 and can't be drawn on. At 300% it's 164 by 103. README.md promises a size only
  from 560 by 540. In those windows, and on a phone on its side, the record also scrolls sideways
  by 2 pixels.
