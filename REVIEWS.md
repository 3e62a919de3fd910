# Reviews

## 2027-01-09, at 4b05503

All of this was done on the built page in headless Chromium, with mouse, touch and key events. No
real phone and no other browser was tried. The barrel is `/?round=5&tower=1`, and its true curve is
two taps: 10 m at 7:00, and 4 m at 8:00.

These turned up nothing more than what's listed below:

- Sixty made towers against a separate model, in both units. Every rate and every amount in Numbers
  was right, and every level was within 0.01 m.
- The true curves of about thirty extreme designs, drawn slowly and quickly. Also strokes that double
  back, a stroke of 20,000 points, a second finger and a canceled touch.
- Some twenty-five odd or broken links, quick Backs, a held key on New tower, and double clicks.
- Two windows racing one tower or changing the draft, Start over during the other's race, Back to a
  frozen page, and storage that's full, blocked or damaged.
- The workshop's limits by mouse, finger and keys, with Undo. The chart's labels in gallons for all 57
  rush hours at ×2 and ×5, on a desktop and a phone. Windows from 320 to 1,920 px wide.

### Bugs, worst first

**1. On a touch screen, Numbers cuts off every amount of six digits.**
- Input: with Chromium emulating a touch screen at 390 × 800, open the barrel, tap 6 m at 8:00, race,
  and open Numbers.
- Right answer: the row for 7:40 has 140,400 drawn and 140,400 left. The table is there to be read, and
  it's where a student checks that drawn plus left is the full tank.
- What it did: that row reads "140,…" and "140,…". Fourteen of the 26 amounts are cut off, at least one
  in every row, so no row's sum can be checked. It's the same at each width tried, from 320 to
  1,280 px, even where half of the table is empty. In gallons, `/?wall=4,4,4,4,4,4,4&rush=9:40-10:00x5`
  shows "159,…" for 159,349, and has eight cut off. With a mouse they're whole, even at 360 px, so
  making the window narrow doesn't show this.

**2. With the storage full, Start over doesn't reach other windows, and the forgotten work comes back.**
- Input: in a fresh browser, open the barrel in windows A and B. Fill the site's storage with other
  keys, as test/saving.py does. In B, tap the true curve and race. In A, choose Start over and confirm.
  Then make room in the storage, tap 2 m at 9:00 in B, and reload A.
- Right answer: B is blank and unraced as soon as A starts over, and neither window has stars
  afterward. README.md says that Start over forgets every sketch, race and star "in every open window
  too", and the unit is the only unsaved thing that it spares.
- What it did: B kept its sketch, its score of 100 and its three stars. After the tap, all of them were
  saved, and A showed them too.
- A second input, which outlasts the full storage: open the same two windows, fill the storage, and
  start over in A. Make room. In A, tap 6 m at 8:00 and race, which saves with no warning. Start over
  in B. A should now be blank, but it still shows the point, the real line and the score of 39. The true
  curve, drawn and raced there, gets only "Practice: 100" and no stars.

### For the owner to decide

README.md names the first four, at least in part. Each was tried, and could hurt a student.

1. **Should the draft that Reshape replaces outlast a reload?** Move the workshop's handle at 6 m to
   1.0. Open `/?wall=4,1,4,1,4,1,4`, tap, race, press Reshape, and reload. Undo is disabled, and the old
   draft is gone for good. Reshape doesn't ask first.
2. **May a made tower's true curve be called impossible?** At 390 × 800, trace the true curve of
   `/?wall=4,1,1,1,1,2,2&rush=7:40-9:40x4` in whole pixels. With a point at every pixel across, it's
   "Impossible from 9:50 to 9:55", and scores 98 with no stars. With a point at every 15, as from a
   quicker hand, it scores 95 with three stars. SPEC.md says that speed doesn't matter. It's rare, the
   mark shows before the race, and one Smooth mends it.
3. **Is two hours too long to count as a detail of a pixel?** On the barrel at 1,280 × 900, draw from
   the brim to 6 m at 7:00, level to 8:00, down one pixel, level to 9:00, and on to the floor. Nothing
   is marked, and it builds a tower "122 m wide". A level line with no such slip is marked.
4. **Should a rise between two readings be marked?** In one stroke on the barrel, go to 6 m at 8:00, up
   to 11 m at 8:02, down to 5.8 m just before 8:05, and on to the floor. The rise is dropped, and the
   coach says "Some tower drains just like that."
5. **Should a round's broken link be refused, as a design's is?** `/?round=3&tower=12.`, with the period
   that ends a sentence, opens a random tower of that round in a fresh browser, and so does
   `tower=1000`. `/?round=9&tower=1` opens round 1. The address changes and nothing is said, so a class
   may think that it shares a tower.
6. **Should the Workshop tab show on an upright tablet?** At 768 × 1024 it's wholly past the end of the
   row of tabs. The row scrolls, but looks complete.
7. **Should a double click on "Forget it all" draw?** Its second click lands on the chart, so the
   next student finds a point there.
