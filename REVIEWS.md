# Reviews

## 2027-01-08, of eb2d543

Rows and columns count from 1. Everything below was seen in the built page, in Chromium.

### Bugs, worst first

**1. On a small phone, the last step of a furniture hint pushes its own rings off the screen.**

- **Input:** a touch screen of 740 by 340. On Sunday, with every habit noted, thump at row 1, column 1, cross off all but Judge Oakum and Bishop Tuck on page A, and press Hint three times. In a page test, call `add_touch_screen()` before the page loads. With a mouse, the same window is fine.
- **Right:** the ceiling and the hint are both in sight. Rule 16 says so, and the tests ask it of this window and of 320 by 568.
- **Seen:** the page scrolls the top 47 px of the ceiling out of sight, which is all of row 1. The hint speaks of "steps A1, A3 and A6", and A1, its ring and its "?" can't be seen. "Pencil it in for me" then draws the sofa on row 1, also out of sight.
- **Other touch screens:** 375 by 553 loses 1 of the 6 rows, 320 by 568 loses 3, and 568 by 320 loses 5. Thursday's hint about the judge, with no thump, loses over half a row at 375 by 553 and 360 by 560. Nothing is lost at 360 by 640, 375 by 667, 390 by 664, 390 by 800 or 844 by 390.

**2. The first Turn does nothing after another tab has turned the piece.** This is minor.

- **Input:** open Thursday in two tabs. In the first, pick up the sofa's pencil, draw it at row 1, column 4, and keep the pencil. In the second, pick up that pencil and press Turn. Both show the sofa upright. Press Turn in the first.
- **Right:** the sofa turns to lie across, since nothing is in its way and tabs share one game (rule 11).
- **Seen:** it stays upright, and nothing is said. A second press turns it.

**3. After the week is started again, another tab still shows Monday's answer.** This is minor.

- **Input:** with the week solved, have one tab at the show, and another on Monday with the first line of the solution chosen. In the first, choose "Start the week again", and Erase.
- **Right:** the second tab shows an untouched Monday, with its advice and no rings. Every solved case has been erased (rule 11).
- **Seen:** the case is open again, but the caption reads "Judge Oakum drags a heel after turning (steps 4, 8 and 13) and veers toward a wall (steps 1, 2 and 3), just as on the stairs.", and those six prints are circled.

### For the owner to decide

- **The penciled furniture often isn't the real furniture.** It differs in 13 of the first 32 encores, such as Encore 1. Rule 18 and "How to play" allow that, but the hint itself doesn't say so, and a player may take it for the answer. Should it?
- **Should the hint's two buttons be allowed to stack?** The ticket puts one beside the other. On a touch screen they're side by side from 390 px wide, and stack at 375 and below, and at 740 by 340.

### Tried, and found right

- **The week and 393 encores,** played to the end by their hints, from random crosses and thumps. A separate solver read just the page's prints, soles and pencils. It agreed with every hint, every penciled room, where the cat ran and who danced. No print got a red cross, and a second press changed nothing.
- **Whether the penciled room can seem to clear somebody who fits,** which isn't proved. In the encores up to night 2,999, it never did.
- **Doing things twice.** Double clicks and taps on Hint, its buttons and Accuse, in eight windows, and Enter held down. None spent the broom, cost a second hint or skipped a solution.
- **Saving.** With storage full, a notice says so, play goes on, and the next save that works has everything. Five saves with odd values, and 1,750 random presses shared between two tabs, raised no error.
- **Speed.** With three browsers running at once, the slowest of those 400 nights opened in 3.6 s, and the slowest hint or drawing took 0.7 s. Alone, the three slowest nights each came up in under a second.

Not tried: a real phone, a screen reader, sound, or another browser.
