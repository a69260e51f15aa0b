# Reviews

## 2027-01-09, at 5901c3c

One small bug, in the looks. None was found in the tracks, clacks, verdicts, dares, going back or
repacking.

**Tried,** on the built page in Chromium:

- 16,800 random steps of towing, repacking, picking moments, replaying and starting over, checking
  the figures, the bags, Practice and the clacks played. Also 620 verdicts against their tilts.
- Real mouse, touch and key events: each way to lift a bag, taking the handle with one lifted,
  releasing outside the picture, scrubbing a slider and back, and tapping both rows of the chart.
- Dares won in two tabs, and storage that was full, blocked or cut short.
- Both closing cards, in windows from 320 by 454 to 920 by 600 and 768 by 1024.
- Without the page, 1,860 trips that cover every load. All ended, and a bin that was let go stood
  still or fell within 5 s.

No real phone, Safari or Firefox was tried, and nothing was listened to.

### Bug

1. **On a short upright phone, the card with both tries hides the bin.**
   - Input: at 320 by 480, or 320 by 454, tow with the first bags and pull until the bin spills.
     Press Tow again, and let it spill again.
   - Right answer: the fallen bin shows. README.md says "On an upright phone, the picture shrinks to
     stand above that card, so that the bin stays in view", and the page is tested from 320 wide.
   - What it did: the picture kept its size, and the card covered the whole bin, leaving the edge of
     one bag. At 320 by 454 it covers a bin that has arrived too. At 320 by 481 the picture shrinks.

### For the owner to decide

- **You can seldom go back to a stop to pack it differently.** README.md allows it "if the bin was
  parked just then". Do the ticket's case 2, which repacks at 10 m and spills at 32 m, and go back.
  At 8.7 s the bin still rocks, and at 8.8 s it has set off with the new bags. Every step between
  the start and the end says "Park the bin to repack." Should Moment stop where the bin was parked?
- **The card hides the bin in other windows too,** where nothing promises otherwise. With both
  tries, it covers a spilled bin almost wholly on a sideways phone (844 by 390, 667 by 331), and one
  that has arrived at 920 by 600. With one try, it covers the foot of a spilled bin at 390 by 800,
  and all of it at 320 by 454. At 320 wide its figures also run together, as "20.8°Longest".
- **After a click on Moment, the arrow keys stop the tow.** Click Moment, press Space to tow on, and
  press Down to lower the handle. The trip freezes a tenth of a second back, since the slider has
  kept the arrows, as README.md says. Should taking the handle give them back?
- **A bag that's lifted by a click can be moved by the arrows, but not dropped by Space.** Space
  takes the handle, and the move is lost. Both follow from README.md's rules.
- **At 360 wide, Moment jumps up and down by 23 pixels as it's moved,** in a trip whose handle went
  from 105 cm to 60 cm. "Handle height" takes two lines at the first, and one at the second.
