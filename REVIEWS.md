# Reviews

## 2027-01-09, of 7b18739

I read the code and its claims, and played the built page in Chromium with mouse, touch and keys.
No real phone was tried. These all went right:

- A whole shift in close-up, the close-up in eight upright windows, and turning the phone while a
  train passes.
- Double presses, two fingers, drags off the stage, 40 points, Undo after Start over, and reloads.
- Two tabs that hand one train in at the same moment, and a browser that blocks all storage.
- Records of 100 and 360 shifts, whose findings matched a separate calculation.
- The mark for order of 200 loads: as four plain peaks, mirrored, with no plinth, with heights up to
  15 cm out, and with only the first two or three parts.

### Bugs, worst first

The first two need a save to fail, as it can once the record has filled the browser's storage. I
filled it with a spare key. Both start like this: the record has two shifts, eight trains of a third
have been handed in, and storage is full. In tab A, press "Carry on with train 9" and send it.

**1. A tab whose save failed erases another tab's trains without asking.**

- Input: hand train 9 in at A, and go to its report, which says that the shift couldn't be saved.
  Open tab B, and make room with "Erase my record". In B, start a new shift and hand in two trains.
  Back in A, press "Work another shift".
- Right: A asks first, or says that the shift has moved on. README.md says that however many tabs
  are open, no recorded train is lost unless the player agrees.
- Seen: there's no question. The device's shift is replaced by an empty one, and B's two trains are
  gone. B's logbook disappears, and it offers "Carry on with train 1".

**2. Such a tab hands in a train a second time, and brings back a shift that was erased for good.**

- Input: leave A drawing train 9. Open tab B, erase the record to make room, and play train 9 there.
  The shift is now in the record. Erase the record again in B. In A, press "Slide the wall away".
- Right: A says that the shift has moved on, and the record stays empty. README.md says that a train
  is recorded at most once, and that erasing removes every finished shift. The only exception that
  it gives for a failed save is a repeated load.
- Seen: A marks the train, and the erased shift is back in the saved record. Earlier in a shift, A
  also plays on by itself: it handed in its own train 3 and sent train 4 after B had handed in both.
  It said only that the shift couldn't be saved.

**3. Resizing the window during a close-up can put all the wheels out of view.**

- Input: on a phone's screen of 390 by 800, with the page at its top, turn the close-up on and send
  a train. Before the load arrives, make the window 440 by 700.
- Right: the page scrolls to show the stage, which fits. README.md says that it does when a close-up
  changes size, and SPEC.md that the wheels always show.
- Seen: the stage grows from 370 by 600 to 420 by 681, and the page doesn't scroll. The stage runs
  from 68 to 749, so the load goes by with no wheel in the window. The wheels are lost at 390 by 610
  too, where only the window's height changes, as it would for a split screen.

### For the owner to decide

README.md names each of these gaps. I tried them, and they could hurt a player.

- **A train that stalls badly can count as not slowed.** With nine frames of 250 ms, a Wide Fast
  train took 4.8 seconds and not 2.8. It was recorded as plain Fast, so the findings would use it.
  Only the number of late frames counts, and not how late they were.
- **A drawing can be dropped with no question.** Carry on in tab B while a train passes in A, and
  then draw in A. B still offers "Send the train", and pressing it erases A's drawing. And if both
  tabs are drawing, B can hand in its untouched outline over the one that was drawn in A.
- **A damaged record looks like no record, and erasing then understates the loss.** With one bad
  word in a record of 20 shifts, the first screen said nothing and had no "Your record". After one
  more shift, the question said "This removes 1 finished shift", and the other 20 went too.
- **A part that was never drawn can be "in its place".** I drew each load exactly, but with its
  second part again in place of its third. 80 of 200 got 6 of 6 for order.
- **In close-up, the load crosses the screen three times as fast as the wheels,** which are the cue
  to its speed. The page doesn't say so, and the record doesn't note which trains were in close-up.
- **In close-up at 390 by 800, the switch hides the waiting train's gap and speed,** and cuts "Train
  1 of 9" in half.
- **A killed browser loses its last saves.** Killed a second after the ninth train was handed in, it
  came back with that train still to hand in, and the shift not in the record.
