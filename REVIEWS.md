# Reviews

## 2027-01-08, at 5b1b410

Cells are (across, down). Three small bugs were found. No wheel was lost, sold unripe or needlessly buried, and nothing jammed or panicked.

### What was tried

- **The cave, watched at every tick:** 240 runs of 40 days amid random carving, joining, filling in, orders and extra batches, and 240 runs of 80 days in caves of about 100 places, most with doors side by side.
- **The cave, left to run:** 10,000 untouched days, one extra batch at each hour of 30 days, and each opening gallery marked at 100 different times. The slowest was rock in 32 hours.
- **The page, in Chromium:** the mouse, the keys and fingers together, a stroke let go outside the picture, losing the GPU, random steps, and windows from a phone on its side to 1,361 pixels wide. Its counts matched the tested cave's after 20 untouched days, and ten days after an order and an extra batch.

### Bugs, worst first

**1. After the view is moved by keys, the caption tells of one wheel and a click orders another.**

- Input: in a window of 920 by 600, press `p`, and rest the mouse on the wheel at (22, 8). Press `+` and the up arrow, and click without moving the mouse.
- Right answer: the ring and the caption tell of what's now under the pointer, as they do after a scroll. README.md says that pointing at a wheel reads its dates, and an order can't be taken back.
- What it did: the caption stayed "Raclette, ripe in 5 hours, due in 2 days, behind 8 wheels." The click ordered another wheel: "Raclette, ripe in 3 hours, ordered, buried behind 7 wheels." With the left arrow instead, the caption was the same and the click carved the rock, making 212 places.
- Likewise with Fill in on and no zoom: drag from (22, 8) to (5, 10), and let go. The caption still offers the gallery of 9 places, and a click marks the one of 10.

**2. The arrow keys stop panning once a button has been clicked.**

- Input: zoom in, click Pause, and press the left arrow. Fill in, Extra batch and Surprise order do the same.
- Right answer: the view pans. README.md says that the arrow keys pan, and the letter keys go on working then.
- What it did: the view didn't move, and `+` didn't zoom either. The arrows work again after a click in the picture, and they work if the cave was paused with `p`.

**3. The untouched cave does run a day late, after a long time.**

- Input: open the cave and touch nothing until Day 2151. That's nine hours at 8×, or three days of a display at 1×. This was seen by ticking `Cave()` in a test, and not in the browser.
- Right answer: README.md says that in the untouched cave no wheel may be a day late.
- What it did: a Comté that was due on Day 2150 at 07:00 was sold on Day 2151 at 07:22. Nine wheels were a day late in 10,000 days, and the worst by 25 hours and 18 minutes. The test stops at 100 days.

### For the owner to decide

- **An extra batch can wait for days, and nothing on the page says why.** README.md names this wait, which the ticket doesn't have. In the opening cave, mark the gallery at (22, 8) and press B at 07:00: the notice says that the dairy is making four wheels, but the first comes after 11:00. Mark the seven galleries west of the track and those at (14, 4), (14, 6), (14, 8), (14, 10) and (14, 12) instead, and it comes on Day 4 after 14:00, already ripe and overdue. Until the fourth is out, every press says "The dairy is still on the last batch." Should such a press be refused, or the notice give the reason?
- **Extra batches without a break make the cave days late,** as README.md says. Thirty days of them made a cave of 593 places nearly nine days late, and it then caught up. With frequent orders too, a cave of just eight dead ends of 13 places ran 52 hours late. Should the dairy hold back while the shuttles are behind?
- **On a small phone on its side, notices cover the buttons** until they fade or are dismissed. At 568 by 320, two presses of Extra batch cover 1×, 3× and 8×. At 640 by 360, three notices also cover Extra batch and Surprise order. The title, the clock and the counts stay clear, as promised.

## 2027-01-08, at 92786e3

This review looked where the one above didn't, and the code hasn't changed since. Five more bugs were found, of which the first matters most. Again no wheel was lost, sold unripe or needlessly buried in the watched runs, and nothing jammed or panicked.

### What was tried

- **The page, in Chromium:** clicks and taps that slip by a few pixels, held keys, the right button, a notice appearing under the mouse, pointing at a moving wheel, and turning a phone. The longest captions of 30 untouched days showed whole on a touch screen, at 17 widths from 320 to 740 pixels.
- **The page against the tested cave:** three runs of 40 days amid strokes, clicks, marks, orders and extra batches. The counts and sampled captions matched every eight hours, and the page's memory stayed near 9 MB in the run that was measured.
- **Caves of one shape, for 150 to 400 days:** from a hundred galleries of one place to a few joined ones of 32. The cave with doors at the chute, at the hoist and under every bay was watched at every tick, with two galleries that each have both doors on one cell of the track.
- **Strokes:** 22,765 random ones, amid marks and unfinished drilling. Each carved just what its caption offered.

### Bugs, worst first

**1. A click or a tap that slips a few pixels at a gallery's end orders when it should join, and joins when it should read or order.** An order can't be taken back, and a join can only be undone by filling in both galleries.

- Input: in a window of 920 by 600, press `p`. Press the mouse at pixel (480, 266), which is in the rock at (23, 8). Move it 3 pixels left, and let go.
- Right answer: the two ends are joined. README.md says that a click there joins them, and the caption reads "Join these ends, so that wheels can leave by either door." until the button comes up. A slip of 5 pixels from almost the same spot does join them.
- What it did: nothing was joined, and the wheel at (22, 8) became "Raclette, ripe in 5 hours, ordered, buried behind 8 wheels." A finger that slips that way reads the wheel, and joins nothing.
- The other way round: on a touch screen of 390 by 800, pause, and put a finger on the wheel at (22, 8), at pixel (209, 301). Let it slip 5 pixels right, lift it, and run the clock.
- Right answer: the wheel is read. The same slip between two wheels counts as a tap, and README.md says that a first tap on a wheel reads it.
- What it did: nothing was read, and the two galleries were joined, making 212 places. A mouse click on that wheel that slips from (475, 266) to (479, 266) also joins them, and orders nothing.

**2. Extra batch and Surprise order rub out a stroke of the keys, if their notice appears under the resting mouse.**

- Input: in a window of 920 by 600, press `p`, and leave the mouse in the sky at pixel (460, 95). Press `s` four times and then Shift+`s`, so that the caption reads "Carve a gallery for 2 wheels." Press `b`, wait a second, press `c`, and run the clock.
- Right answer: the gallery is carved. TICKET.md and README.md say that Extra batch leaves a stroke as it is.
- What it did: the caption went back to the opening one, and `c` carved nothing, so "places" stayed at 211. `o` rubs it out too. With the mouse at (100, 95), clear of the notice, the stroke stays.

**3. Up to half of a moving wheel can't be pointed at, even in a pause.**

- Input: in a window of 920 by 600, pause at once and press `b`. Run for one second at 1×, and pause again. The first extra wheel is drawn on the chute at about (9.5, -1). Point at its left half, at (9.3, -1).
- Right answer: the caption gives its dates. README.md says that pointing at a wheel reads them.
- What it did: the caption stayed the opening one. Pointing at the bare meadow at (10.3, -1) did read that wheel. How far out it is depends on the moment of the pause.

**4. A right click carves a stroke that the keys began.**

- Input: rest the mouse on (30, 15), press Shift+`d` three times, and click the right button without moving the mouse.
- Right answer: nothing is carved. A right click on the rock or on a wheel does nothing otherwise, and README.md gives `c` as the way to carve such a stroke.
- What it did: it carved the gallery, making 214 places.

**5. In a small cave of long joined galleries, about one moved wheel in twelve goes back where it was.**

- Input: in the opening cave, click (3, 4), (3, 14) and (40, 4). Drag from (2, 7) by (2, 10) to (3, 10), and from (39, 8) by (39, 11) to (36, 11). At 09:00, mark the fourteen dead ends that are left, which leaves 115 places on Day 4. Then leave it alone. This was seen in a test of the cave, counting as the project's own test does, and not in the browser.
- Right answer: README.md says that in a working cave, joined and carved or not, fewer than one in twenty go back.
- What it did: 17 of 243 went back in the next 60 days, and 81 of 965 in 200 days. No wheel did so twice.

### For the owner to decide

- **Holding `o` down orders every ripe wheel in the cave.** Each repeat of the key is another order, and 30 repeats, about a second's worth, left none. Holding `f` switches Fill in on and off at each repeat. Should only `w`, `a`, `s` and `d` repeat?
- **A cave of long dead ends runs later than README.md's figure,** which is about a day and a half at 600 places. With no orders or extra batches, four test caves of 304 to 336 places, all in dead ends of 16, ran 50 to 61 hours late at their worst in 400 days. About 30 wheels were buried on average. Is that acceptable, and should README.md say so?
- **On a small phone on its side, the cave is too small to touch.** At 568 by 320 the caption, the legend and the buttons take nearly two thirds of the height. A cell is about 4 pixels wide until the view is zoomed, and the title and the counts lie over the cave's edges. Should the legend give way there?
