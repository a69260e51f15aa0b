# Reviews

## 2027-01-09, at 5901c3c

One small bug, in the looks. None was found in the tracks, clacks, verdicts, dares, going back or
repacking.

**Tried,** on the built page in Chromium:

- 16,800 random steps of towing, repacking, picking moments, replaying and starting over, checking
  the figures, the bags, Practice and the clacks played. Also 620 verdicts against their tilts.
- Real mouse, touch and key events: each way to lift a bag, taking the handle with one lifted,
  releasing outside the picture, scrubbing a slider and back, and tapping both rows of the chart.
- Dares won in two tabs, and storage that was full, blocked or cut short.
- Both closing cards, in windows from 320 by 454 to 920 by 600 and 768 by 1024.
- Without the page, 1,860 trips that cover every load. All ended, and a bin that was let go stood
  still or fell within 5 s.

No real phone, Safari or Firefox was tried, and nothing was listened to.

### Bug

1. **On a short upright phone, the card with both tries hides the bin.**
   - Input: at 320 by 480, or 320 by 454, tow with the first bags and pull until the bin spills.
     Press Tow again, and let it spill again.
   - Right answer: the fallen bin shows. README.md says "On an upright phone, the picture shrinks to
     stand above that card, so that the bin stays in view", and the page is tested from 320 wide.
   - What it did: the picture kept its size, and the card covered the whole bin, leaving the edge of
     one bag. At 320 by 454 it covers a bin that has arrived too. At 320 by 481 the picture shrinks.

### For the owner to decide

- **You can seldom go back to a stop to pack it differently.** README.md allows it "if the bin was
  parked just then". Do the ticket's case 2, which repacks at 10 m and spills at 32 m, and go back.
  At 8.7 s the bin still rocks, and at 8.8 s it has set off with the new bags. Every step between
  the start and the end says "Park the bin to repack." Should Moment stop where the bin was parked?
- **The card hides the bin in other windows too,** where nothing promises otherwise. With both
  tries, it covers a spilled bin almost wholly on a sideways phone (844 by 390, 667 by 331), and one
  that has arrived at 920 by 600. With one try, it covers the foot of a spilled bin at 390 by 800,
  and all of it at 320 by 454. At 320 wide its figures also run together, as "20.8°Longest".
- **After a click on Moment, the arrow keys stop the tow.** Click Moment, press Space to tow on, and
  press Down to lower the handle. The trip freezes a tenth of a second back, since the slider has
  kept the arrows, as README.md says. Should taking the handle give them back?
- **A bag that's lifted by a click can be moved by the arrows, but not dropped by Space.** Space
  takes the handle, and the move is lost. Both follow from README.md's rules.
- **At 360 wide, Moment jumps up and down by 23 pixels as it's moved,** in a trip whose handle went
  from 105 cm to 60 cm. "Handle height" takes two lines at the first, and one at the second.

## 2027-01-09, at 867256f

A second review of the same code, which looks where the first didn't. Three small bugs, all where
the page meets the browser. None was found in the tracks, clacks, verdicts or dares.

**Tried,** on the built page in Chromium:

- Touch: swipes that scroll the page from a slider, the chart and a bag, a second finger on the
  controls, and turning the phone during a tow.
- Mouse and keys together: the wheel, the right button and the arrows during a press, and Space
  after a bag is dragged by its row. Also a repack at 10 m by the keys alone.
- Changing tabs during a press, leaving the page and coming back, and a crash of the browser's
  graphics process.
- Sixty trips in one sitting, with 1,200 moves of Moment. Memory leveled off at 5.5 MB. A whole trip
  kept real time at 1920 by 1080, and on a phone's screen with the processor slowed four times.
- The first screen on sideways phones, tall windows, a larger default font and forced colors. Also
  the picture at each curb, the drain, the pothole, the finish and five spills.
- Without the page, five loads at 190 pulls each, against the page's advice. Two heavy and two light
  bags spilled 35 times with the heavy ones at the bottom, and 87 times with them on top.

No real phone, Safari or Firefox was tried, and nothing was listened to.

### Bugs

1. **On a phone, scrolling to the bags can rewind the trip, and cost its dares.**
   - Input: at 390 by 800, with touch, park at 10 m. The bags are below the screen, so swipe straight
     up to reach them, starting on the middle of the Moment slider, near the foot of the screen.
   - Right answer: the page scrolls, and the bin stays parked at 8.7 s with its packing open, as it
     does if the swipe starts just above the slider. No moment was picked, and the ticket has a
     player scroll past Moment, and back, for every repack.
   - What it did: the page scrolled, and the trip also froze at 4.4 s, with 5 clacks. The "Frozen"
     mark scrolled out of sight, and the hint said "Park the bin to repack." Towed on at 60 cm, the
     bin arrived as Practice and won nothing, where it otherwise wins "Bins out". The same swipe
     downward, after a repack, showed the old bags, and taking the handle then lost the new ones.
     A swipe that starts on Pace changes the pace, too.
2. **On a sideways phone, "Tap to begin" is off the screen, so the page seems dead.**
   - Input: open the page at 915 by 356, with touch, and press and hold the picture for 3 seconds.
   - Right answer: the player can see why the first press doesn't tow. README.md says that "the
     picture says **Tap to begin**".
   - What it did: nothing moved, and nothing on the screen said how to play. The words were 27 pixels
     below its edge, in a picture that's taller than the screen, and that a swipe doesn't scroll.
     Less than half their height shows at 844 by 340, and at 667 by 331.
3. **The pictures stay blank after the browser resets its graphics.**
   - Input: at the gate, or with the bin parked, send the DevTools command `Browser.crashGpuProcess`.
     It stands in for a graphics driver that resets.
   - Right answer: the lane, the cutaway and the chart come back once the browser restores them.
   - What it did: all three were still empty 8 seconds later. They came back when the pull was next
     changed, and the trip wasn't harmed.

### For the owner to decide

- **On a phone, you can't watch the cutaway as you repack.** At 390 by 800, the whole picture is off
  the screen by the time that all four bags are on it. Should the packing be nearer the picture?
- **Scrolling during a press moves the handle.** At 1366 by 625, hold the picture at 80 cm, turn the
  mouse wheel down by 100 pixels, and move the mouse one pixel sideways. The handle drops to 60 cm.
- **While one finger tows, a second can move a slider, but can't press a button,** such as Slow
  motion or Start over.
- **With forced colors, as in a high-contrast theme, the chart's key loses its colored samples.**
  Nothing then says which track is which wheel, or which bars are growing.
