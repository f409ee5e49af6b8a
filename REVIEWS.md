# Reviews

## 2027-01-08, a second review, of 71c24c9

The code is the same as in the review below, so that one's three bugs are still open. This one looked elsewhere. Rows and columns count from 1, and everything was seen in the built page, in Chromium. A touch screen here is Chromium's emulation of a phone.

### Bugs, worst first

**1. When an arrow key scrolls the page, a resting mouse takes the broom, and Enter thumps the wrong tile.**

- **Input:** Wednesday, in a window of 900 by 700. Click Broom, press Shift+Tab until the focus is on the ceiling, and scroll to the top of the page. Rest the pointer on the middle of row 1, column 8, and don't touch the mouse again. Press Down five times, and then Enter.
- **Right:** the broom lands on row 6, column 1, and the cat runs to row 4, column 9. The focus moved last, so the broom follows it (rule 4). That's what happens with the pointer off the ceiling.
- **Seen:** the fifth Down scrolls the page by 48 px, and the broom jumps to row 2, column 8, which has slid under the pointer. Enter spends the night's one thump there, and the cat runs to row 2, column 2. The case can still be solved. With the piano's pencil, the same keys draw it at row 2, column 8.
- **Other windows:** it also happens at 960 by 600, 1093 by 500 and 1280 by 480. It doesn't at 960 by 900 or 1280 by 560, where those keys don't scroll.

**2. On a phone that's on its side, "Show me" leaves the footprint out of sight.**

- **Input:** a touch screen of 844 by 390. On Monday, accuse Mr. Sallow, and press "Show me".
- **Right:** step 11 is in sight, with its ring, as it is when the phone is upright. "Show me" and the solution point out the footprints that prove it (SPEC.md, and rule 3).
- **Seen:** the page stops with the top 303 px of the ceiling off the screen, which is three and a half of its six rows. The caption says "At step 11, the pupil didn't.", but neither step 11 nor any ring can be seen until you scroll up. Choosing his line in the solution does the same, and Sunday's line about the judge on page A shows one of its three rings.
- **Other windows:** the same at 740 by 340 and 667 by 375, and with a mouse at 960 by 540. Upright phones down to 320 by 568, tablets and laptops were right.

**3. Closing a case makes the page wider than a phone.** This is minor.

- **Input:** a touch screen of 390 by 664. On Monday, accuse Judge Oakum, wait three seconds, and swipe left.
- **Right:** nothing moves, as before the accusation. README.md says that the page fits a phone.
- **Seen:** the page is 469 px wide. It slides 79 px, which cuts off the left of the solution and shows a white strip on the right. It was still that wide ten seconds after the accusation, and Replay put it right. Loading a solved night does it too, and so does 320 by 568. It doesn't happen with reduced motion, or in a window of that size with a mouse.

**4. A duet's Accuse button runs off a narrow phone.** This is minor.

- **Input:** a touch screen of 320 by 568. On Saturday, point at Miss Crake for A and Judge Oakum for B, which is the right answer.
- **Right:** the button stays within the notebook, and the page fits the phone.
- **Seen:** the button sticks out 39 px past the notebook and 29 px past the screen, so the page scrolls sideways. On Sunday, Judge Oakum and Admiral Buoy overflow the screen by 49 px at that width, and by 8 px at 360. They fit the screen at 375.

### For the owner to decide

- **Should a solved encore be open to a second look?** Go from its solution to the show, or to a weekday, and there's no way back. "Encore! Another case" opens the next one. The week's solutions can always be read again.
- **Should a screen reader be told where the furniture is?** No tile's label says that a piece is penciled on it, or that its print has a tick or a cross. A print has to be chosen to hear that. So "The furniture has been drawn." leaves a blind player to work out where.
- **Should "Now name pupil B" keep the focus in the notebook?** Pressed by key, it sends the focus to the top of the night's screen. On Thursday, the first Point is then 11 presses of Tab away.
- **Should larger text fit a phone?** With the browser's font at 24 px, a touch screen of 390 by 664 overflows by 79 px on Sunday, and "The ceiling" and pupil B's tab run off its edge. Laptops are fine at that size.

### Tried, and found right

- **Every accusation** in the week and the first 33 encores, 1,566 in all. Each was made after a thump, and before it too, unless that would have closed the case. A separate solver, which read just the page's prints, soles and pencils, agreed with every verdict and every apology. Each "Show me" drew a ring.
- **The stairs.** All 19 prints of all eight neighbors show just their habits and the trunk, and choosing them notes all 16 habits.
- **Double clicks and taps** on "Go to bed", "Start the week again", "Encore!", "Show me" and "Very well", in 14 windows, and double clicks on "Sleep until morning" and "Answer the door". None pressed what came up underneath, though Accuse or Hint comes up just where "Go to bed" was.
- **Saving.** With storage blocked, play goes on, and a notice says that it isn't saved. Five unreadable saves each gave the notice, and were kept under "progress.unread". A tab that came back by the Back button had another tab's thump and crosses, and overwrote neither.
- **A long game.** A save with 1,999 solved nights opened in under a second, and its finale added up. Changing night 480 times left no nodes or listeners behind.
- **Dark mode, forced dark and high contrast** leave the prints readable. Tooltips didn't get in the way of crossing off.
- **Sound,** by counting the notes that were started. There are none on loading, while muted, or after leaving the show.

Not tried: a real phone, a real screen reader, listening to the sound, or another browser.

## 2027-01-08, of eb2d543

Rows and columns count from 1. Everything below was seen in the built page, in Chromium.

### Bugs, worst first

**1. On a small phone, the last step of a furniture hint pushes its own rings off the screen.**

- **Input:** a touch screen of 740 by 340. On Sunday, with every habit noted, thump at row 1, column 1, cross off all but Judge Oakum and Bishop Tuck on page A, and press Hint three times. In a page test, call `add_touch_screen()` before the page loads. With a mouse, the same window is fine.
- **Right:** the ceiling and the hint are both in sight. Rule 16 says so, and the tests ask it of this window and of 320 by 568.
- **Seen:** the page scrolls the top 47 px of the ceiling out of sight, which is all of row 1. The hint speaks of "steps A1, A3 and A6", and A1, its ring and its "?" can't be seen. "Pencil it in for me" then draws the sofa on row 1, also out of sight.
- **Other touch screens:** 375 by 553 loses 1 of the 6 rows, 320 by 568 loses 3, and 568 by 320 loses 5. Thursday's hint about the judge, with no thump, loses over half a row at 375 by 553 and 360 by 560. Nothing is lost at 360 by 640, 375 by 667, 390 by 664, 390 by 800 or 844 by 390.

**2. The first Turn does nothing after another tab has turned the piece.** This is minor.

- **Input:** open Thursday in two tabs. In the first, pick up the sofa's pencil, draw it at row 1, column 4, and keep the pencil. In the second, pick up that pencil and press Turn. Both show the sofa upright. Press Turn in the first.
- **Right:** the sofa turns to lie across, since nothing is in its way and tabs share one game (rule 11).
- **Seen:** it stays upright, and nothing is said. A second press turns it.

**3. After the week is started again, another tab still shows Monday's answer.** This is minor.

- **Input:** with the week solved, have one tab at the show, and another on Monday with the first line of the solution chosen. In the first, choose "Start the week again", and Erase.
- **Right:** the second tab shows an untouched Monday, with its advice and no rings. Every solved case has been erased (rule 11).
- **Seen:** the case is open again, but the caption reads "Judge Oakum drags a heel after turning (steps 4, 8 and 13) and veers toward a wall (steps 1, 2 and 3), just as on the stairs.", and those six prints are circled.

### For the owner to decide

- **The penciled furniture often isn't the real furniture.** It differs in 13 of the first 32 encores, such as Encore 1. Rule 18 and "How to play" allow that, but the hint itself doesn't say so, and a player may take it for the answer. Should it?
- **Should the hint's two buttons be allowed to stack?** The ticket puts one beside the other. On a touch screen they're side by side from 390 px wide, and stack at 375 and below, and at 740 by 340.

### Tried, and found right

- **The week and 393 encores,** played to the end by their hints, from random crosses and thumps. A separate solver read just the page's prints, soles and pencils. It agreed with every hint, every penciled room, where the cat ran and who danced. No print got a red cross, and a second press changed nothing.
- **Whether the penciled room can seem to clear somebody who fits,** which isn't proved. In the encores up to night 2,999, it never did.
- **Doing things twice.** Double clicks and taps on Hint, its buttons and Accuse, in eight windows, and Enter held down. None spent the broom, cost a second hint or skipped a solution.
- **Saving.** With storage full, a notice says so, play goes on, and the next save that works has everything. Five saves with odd values, and 1,750 random presses shared between two tabs, raised no error.
- **Speed.** With three browsers running at once, the slowest of those 400 nights opened in 3.6 s, and the slowest hint or drawing took 0.7 s. Alone, the three slowest nights each came up in under a second.

Not tried: a real phone, a screen reader, sound, or another browser.
