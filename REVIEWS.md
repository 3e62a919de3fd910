# Reviews

All five of the bugs below have been fixed. The owner's answer to the questions is that they change
nothing on the page, and README.md gives the limits.

## 2027-01-09, at 4b05503

All of this was done on the built page in headless Chromium, with mouse, touch and key events. No
real phone and no other browser was tried. The barrel is `/?round=5&tower=1`, and its true curve is
two taps: 10 m at 7:00, and 4 m at 8:00.

These turned up nothing more than what's listed below:

- Sixty made towers against a separate model, in both units. Every rate and every amount in Numbers
  was right, and every level was within 0.01 m.
- The true curves of about thirty extreme designs, drawn slowly and quickly. Also strokes that double
  back, a stroke of 20,000 points, a second finger and a canceled touch.
- Some twenty-five odd or broken links, quick Backs, a held key on New tower, and double clicks.
- Two windows racing one tower or changing the draft, Start over during the other's race, Back to a
  frozen page, and storage that's full, blocked or damaged.
- The workshop's limits by mouse, finger and keys, with Undo. The chart's labels in gallons for all 57
  rush hours at ×2 and ×5, on a desktop and a phone. Windows from 320 to 1,920 px wide.

### Bugs, worst first

**1. On a touch screen, Numbers cuts off every amount of six digits.**
- Input: with Chromium emulating a touch screen at 390 × 800, open the barrel, tap 6 m at 8:00, race,
  and open Numbers.
- Right answer: the row for 7:40 has 140,400 drawn and 140,400 left. The table is there to be read, and
  it's where a student checks that drawn plus left is the full tank.
- What it did: that row reads "140,…" and "140,…". Fourteen of the 26 amounts are cut off, at least one
  in every row, so no row's sum can be checked. It's the same at each width tried, from 320 to
  1,280 px, even where half of the table is empty. In gallons, `/?wall=4,4,4,4,4,4,4&rush=9:40-10:00x5`
  shows "159,…" for 159,349, and has eight cut off. With a mouse they're whole, even at 360 px, so
  making the window narrow doesn't show this.

**2. With the storage full, Start over doesn't reach other windows, and the forgotten work comes back.**
- Input: in a fresh browser, open the barrel in windows A and B. Fill the site's storage with other
  keys, as test/saving.py does. In B, tap the true curve and race. In A, choose Start over and confirm.
  Then make room in the storage, tap 2 m at 9:00 in B, and reload A.
- Right answer: B is blank and unraced as soon as A starts over, and neither window has stars
  afterward. README.md says that Start over forgets every sketch, race and star "in every open window
  too", and the unit is the only unsaved thing that it spares.
- What it did: B kept its sketch, its score of 100 and its three stars. After the tap, all of them were
  saved, and A showed them too.
- A second input, which outlasts the full storage: open the same two windows, fill the storage, and
  start over in A. Make room. In A, tap 6 m at 8:00 and race, which saves with no warning. Start over
  in B. A should now be blank, but it still shows the point, the real line and the score of 39. The true
  curve, drawn and raced there, gets only "Practice: 100" and no stars.

### For the owner to decide

README.md names the first four, at least in part. Each was tried, and could hurt a student.

1. **Should the draft that Reshape replaces outlast a reload?** Move the workshop's handle at 6 m to
   1.0. Open `/?wall=4,1,4,1,4,1,4`, tap, race, press Reshape, and reload. Undo is disabled, and the old
   draft is gone for good. Reshape doesn't ask first.
2. **May a made tower's true curve be called impossible?** At 390 × 800, trace the true curve of
   `/?wall=4,1,1,1,1,2,2&rush=7:40-9:40x4` in whole pixels. With a point at every pixel across, it's
   "Impossible from 9:50 to 9:55", and scores 98 with no stars. With a point at every 15, as from a
   quicker hand, it scores 95 with three stars. SPEC.md says that speed doesn't matter. It's rare, the
   mark shows before the race, and one Smooth mends it.
3. **Is two hours too long to count as a detail of a pixel?** On the barrel at 1,280 × 900, draw from
   the brim to 6 m at 7:00, level to 8:00, down one pixel, level to 9:00, and on to the floor. Nothing
   is marked, and it builds a tower "122 m wide". A level line with no such slip is marked.
4. **Should a rise between two readings be marked?** In one stroke on the barrel, go to 6 m at 8:00, up
   to 11 m at 8:02, down to 5.8 m just before 8:05, and on to the floor. The rise is dropped, and the
   coach says "Some tower drains just like that."
5. **Should a round's broken link be refused, as a design's is?** `/?round=3&tower=12.`, with the period
   that ends a sentence, opens a random tower of that round in a fresh browser, and so does
   `tower=1000`. `/?round=9&tower=1` opens round 1. The address changes and nothing is said, so a class
   may think that it shares a tower.
6. **Should the Workshop tab show on an upright tablet?** At 768 × 1024 it's wholly past the end of the
   row of tabs. The row scrolls, but looks complete.
7. **Should a double click on "Forget it all" draw?** Its second click lands on the chart, so the
   next student finds a point there.

## 2027-01-09, a second look, at c26a957

The code is the same as above, so those findings stand and weren't tried again. This too was in
headless Chromium, with touch, a stylus and high contrast emulated.

These turned up nothing more than what's listed below:

- All 7,992 generated towers, compared with each other. The coach's lesson for 36,000 tapped sketches
  in a separate model, of which two were then played on the page.
- 2,700 random clicks, strokes, keys and Backs, by mouse and by finger. There was no error, and the
  sum under the clock always added up.
- A round by the keyboard alone, a stylus, a resize and an Undo in mid-stroke, Ctrl+Z after the focused
  button has gone and under Help, and 141 Undos back to the draft that Reshape replaced.
- Back to the workshop after another window's Start over, with the page frozen and with it loaded
  afresh. A browser that's closed or killed, plain http under another name, and a processor six times
  slower.
- Dark mode, large text, phones on their side, and README.md's phone fits with touch on. Second clicks
  on Skip, Play it and Reshape, in windows from 360 to 1,920 px wide.

### Bugs, worst first

**1. In high contrast, every score shows three stars.**
- Input: turn on forced colors, as Windows' contrast themes do. In Chromium's DevTools, that's
  Rendering, and then `forced-colors: active`. In a fresh browser, open the barrel, tap 6 m at 8:00,
  and race.
- Right answer: 39 points and no stars, and no stars on any tab. The first star comes at 50.
- What it did: it showed "39 ★★★", with three solid stars under each of the seven other rounds, which
  had never been played. Earned and unearned stars are the same shape and color, in the light theme
  and the dark, so a student can't see what they've won. Only the selected tab tells them apart.

**2. Breakfast rush has one tower under several numbers, and each gets a first race.**
- Input: in a fresh browser, open the barrel, tap 6 m at 8:00, and race for 39. Open
  `/?round=5&tower=59`, tap the true curve that has just been shown, and race.
- Right answer: another tower, or else only practice. README.md says that each round has 999 towers,
  that only the first race on a tower counts, and that New tower picks one that hasn't been raced here.
- What it did: tower 59 is tower 1, with the same tank, 280,800 L, rate and rush, and just the same
  picture. It scored 100 as a first race, and the round got three stars. Towers 136, 413, 609 and 814
  are that tower too. The round has only 290 different towers, and 970 of its numbers have a twin. No
  other round has any.
- It needs no link. Racing and pressing New tower by turns, the fifteenth press dealt tower 498 as
  unraced, after its twin 561 had been raced.

**3. The coach can call the tank wider than the student's tower where it's narrower.**
- Input: open `/?round=1&tower=9`, tap 7 m at 7:00 and 6 m at 8:20, and race.
- Right answer: a reason that agrees with the two towers. From 6:40 to 7:00, the real level goes from
  7.15 to 6.34 m, and the student's from 8.67 to 7.00 m. The real tank is the narrower at every one of
  those heights: 9.3 m² against 13.5 above 7 m, and 32.1 against 91.1 below. Its level fell less because
  it had reached the wide drum sooner.
- What it did: it said of those twenty minutes, "The tank is wider there than you drew it", beside a
  dashed outline that's inside the student's tower there. That's true only of two different heights,
  one in each tower. `/?round=1&tower=7` does the same, with 9 m at 7:20, 8 m at 8:20 and 4 m at 9:20.
  In the model it was about one possible sketch in a hundred in Two drums, and none in other rounds.

### For the owner to decide

1. **Are six answers enough for Breakfast rush?** A barrel's width doesn't change its curve, so the
   round has just six true curves, one for each rush's hours. One New tower in six has the answer that
   was just shown. That would still be so with bug 2 mended.
2. **Should the area be exact at a neck?** On `/?wall=3,3,3,1,3,3,3`, point at 6 m. The gauge says
   "Level 6.00 m, Area 3.5 m²", where a radius of 1.0 m gives 3.1. On
   `/?wall=4,4,4,1,4,4,4&shaft=0.7,0.7` it says 2.1 for 1.6. A student who checks by πr² will disagree.
3. **Should a wide tower's surface look round?** On the barrel, tap 11.7 m at 7:00 and 4 m at 8:00,
   race, and wind back to 6:00. The surface from above of "Your tower" fills its frame, as a square.
4. **Should Replay always take Skip's place, as README.md says?** At 1,024 × 768 and 1,366 × 650, among
   others, the buttons move when the score comes. A late click then lands on text, and does nothing.
5. **Is it all right that a crash gives a second first race?** README.md names this gap. Killed right
   after a race, the browser came back with no sketch and no score. Killed eight seconds later, or
   closed at once in the usual way, it kept both.
