# Reviews

## 2027-01-08, at 5b1b410

Cells are (across, down). Three small bugs were found. No wheel was lost, sold unripe or needlessly buried, and nothing jammed or panicked.

### What was tried

- **The cave, watched at every tick:** 240 runs of 40 days amid random carving, joining, filling in, orders and extra batches, and 240 runs of 80 days in caves of about 100 places, most with doors side by side.
- **The cave, left to run:** 10,000 untouched days, one extra batch at each hour of 30 days, and each opening gallery marked at 100 different times. The slowest was rock in 32 hours.
- **The page, in Chromium:** the mouse, the keys and fingers together, a stroke let go outside the picture, losing the GPU, random steps, and windows from a phone on its side to 1,361 pixels wide. Its counts matched the tested cave's after 20 untouched days, and ten days after an order and an extra batch.

### Bugs, worst first

**1. After the view is moved by keys, the caption tells of one wheel and a click orders another.**

- Input: in a window of 920 by 600, press `p`, and rest the mouse on the wheel at (22, 8). Press `+` and the up arrow, and click without moving the mouse.
- Right answer: the ring and the caption tell of what's now under the pointer, as they do after a scroll. README.md says that pointing at a wheel reads its dates, and an order can't be taken back.
- What it did: the caption stayed "Raclette, ripe in 5 hours, due in 2 days, behind 8 wheels." The click ordered another wheel: "Raclette, ripe in 3 hours, ordered, buried behind 7 wheels." With the left arrow instead, the caption was the same and the click carved the rock, making 212 places.
- Likewise with Fill in on and no zoom: drag from (22, 8) to (5, 10), and let go. The caption still offers the gallery of 9 places, and a click marks the one of 10.

**2. The arrow keys stop panning once a button has been clicked.**

- Input: zoom in, click Pause, and press the left arrow. Fill in, Extra batch and Surprise order do the same.
- Right answer: the view pans. README.md says that the arrow keys pan, and the letter keys go on working then.
- What it did: the view didn't move, and `+` didn't zoom either. The arrows work again after a click in the picture, and they work if the cave was paused with `p`.

**3. The untouched cave does run a day late, after a long time.**

- Input: open the cave and touch nothing until Day 2151. That's nine hours at 8×, or three days of a display at 1×. This was seen by ticking `Cave()` in a test, and not in the browser.
- Right answer: README.md says that in the untouched cave no wheel may be a day late.
- What it did: a Comté that was due on Day 2150 at 07:00 was sold on Day 2151 at 07:22. Nine wheels were a day late in 10,000 days, and the worst by 25 hours and 18 minutes. The test stops at 100 days.

### For the owner to decide

- **An extra batch can wait for days, and nothing on the page says why.** README.md names this wait, which the ticket doesn't have. In the opening cave, mark the gallery at (22, 8) and press B at 07:00: the notice says that the dairy is making four wheels, but the first comes after 11:00. Mark the seven galleries west of the track and those at (14, 4), (14, 6), (14, 8), (14, 10) and (14, 12) instead, and it comes on Day 4 after 14:00, already ripe and overdue. Until the fourth is out, every press says "The dairy is still on the last batch." Should such a press be refused, or the notice give the reason?
- **Extra batches without a break make the cave days late,** as README.md says. Thirty days of them made a cave of 593 places nearly nine days late, and it then caught up. With frequent orders too, a cave of just eight dead ends of 13 places ran 52 hours late. Should the dairy hold back while the shuttles are behind?
- **On a small phone on its side, notices cover the buttons** until they fade or are dismissed. At 568 by 320, two presses of Extra batch cover 1×, 3× and 8×. At 640 by 360, three notices also cover Extra batch and Surprise order. The title, the clock and the counts stay clear, as promised.
