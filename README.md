# Who Is Tapping Upstairs

This is a detective game for the browser, in which you work out which of your eight respectable neighbors takes secret tap lessons at midnight. The teacher upstairs dances a phrase that prints on your bedroom ceiling in blue, and her pupil repeats it in pink. Good steps overprint to purple, so every mistake looks like slipped ink. By day you learn the neighbors' habits on the stairs, and by night you match them to the misprints.

Seven nights bring a piano, duets and borrowed shoes, and end with a show on your landing. After that, the page composes as many encores as you like. Your game is saved in the browser.

## Running it

You need Stet and Node 22.15 or later. Stet's pages are experimental, and the game has been tried only in Chromium. Run this at the top of the project:

    stet run --watch

Then open http://127.0.0.1:8080, and close Monday's case:

1. On the ceiling, choose the print that's numbered 4. The caption says "Step 4: a dragged heel, just after a left turn."
2. Press "The stairs", where Judge Oakum is coming down, and choose his step 4. The caption ends "Noted: Judge Oakum always drags a heel after turning."
3. Choose his step 1. The caption ends "Noted: Judge Oakum always veers toward a wall."
4. Press "Go to bed". In the notebook, press Point beside Judge Oakum, and then "Accuse Judge Oakum".
5. The notebook says "Case closed". Six prints are circled, and the caption says "Judge Oakum drags a heel after turning (steps 4, 8 and 13) and veers toward a wall (steps 1, 2 and 3), just as on the stairs."

`stet prove` proves the claims. `stet test --scripts` runs all the tests, which need Chromium. `stet release` writes the site to site/dist.

## What's proved, and what's only tested

The game's reasoning is proved, for every night including the encores. What the page draws, says and saves is only tested, and so is that each button does the right thing. The proofs say that an answer is right, and don't rule out a hang or an error.

Here, somebody *fits* if they could have left the prints so far, with some partner and some arrangement of the furniture. A *part* is one pupil's share of a dance, and has its own *page* in the notebook. A *line* is one entry in a solution, or the answer to a false accusation.

### Checked as each case loads

The proofs hold for any case that passes `Case.check`. That solves the case for each of the cat's haunts, and refuses it unless only the pupils are left. It also refuses one that breaks rule 3, has two of a piece, has steps that can't be danced or has a haunt where the cat begins, and a duet in which two suspects each fit a part but couldn't have danced together. A refused encore is replaced by another.

### Proved

- **Every case is fair.** Wherever the broom lands, only the real pupils fit, and naming them wins. A duet has two different pupils, and shoes are called borrowed just when their tread isn't the wearer's own.
- **The prints are honest.** On the stairs and upstairs alike, a print shows just its maker's habits, and a swerve away from any furniture beside it. A cat or a wall counts just when it's on the next tile to the left or right, a creak just when it's underfoot, and a turn just when the dancer turns. A habit that you note is that neighbor's, and the print shows it.
- **The broom lands once,** and accusing, crossing off and visiting another night don't give it back. The cat runs to a new spot, and none of its haunts is farther from the thump. A thump leaves the first dance as it was, and adds a second with the cat at its new spot. Each dance has one print for each step.
- **Only the real pupils close a case.** An accusation is called false just when no arrangement of the furniture would bear it out. One that fits is "not proved" while somebody else fits too, and then there's always a part in doubt to name. A part is in doubt just when two different neighbors fit it, whoever you accused.
- **A false accusation costs one apology,** to somebody who didn't dance that part, unless they're owed one for that night already. No other accusation costs any.
- **The solution proves its case.** Every other neighbor has a line, and the shoes with the prints and tiles that a line points out are enough to rule its neighbor out. That holds for a false accusation's answer too. No shaded tile really has furniture on it, and every line points out a print in the dance that it opens on.
- **A line points out the right prints.** The pupil's line has just those that show one of their habits, or all of theirs if none does. Any other has only prints that bear on its reason, though maybe more than it needs.
- **A hint is true,** and goes only by the prints, the shoes, which pieces there are and your notebook. It puts back only somebody who fits and is crossed off. It clears, or sends you to study, only somebody who doesn't fit and isn't crossed off. The hint about shoes names only neighbors whom they clear, and what a hint points out is enough to rule out the neighbor whom it says to think about.
- **A hint helps.** Its button for putting back or crossing off mends a mistake, makes none, and changes no other cross. It sends you to the stairs in place of its reason just until you've noted both habits, and to the other page only if that has a hint. You're told to thump or accuse only when no page has a mistake. You're sent for the broom only while a part is in doubt and you haven't thumped, and told to accuse only when you've left just the pupils and naming them wins.
- **Asking changes nothing but that night's count.** That goes up by one just when the case is open, and the hint is the first about that page's shoes or that neighbor on that page. The finale's counts of hints and apologies add up the week's and the encores'.
- **Drawing or rubbing out a piece leaves the others alone,** and a drawing is refused just when it would overlap one.
- **"Pencil it in for me" always has an arrangement to draw,** and doesn't go by where the furniture really stands. It has each of tonight's pieces, in the room and clear of the others, and somebody could have left every print among them. It changes nothing but that night's sketch, and with no thump in between, a second press draws the same.
- **You can go to a night just when those before it are solved,** and writing in one night's notes changes no other night's.
- **"Sleep until morning" and "Answer the door" act only after a check for a double click.** This proof uses Stet's experimental model of a page, and the check itself is only tested.

The claims about a whole case are in rules/fairness.stet, rules/guidance.stet and words/citations.stet. The rest are on the functions that keep them.

### Only tested

Any rule that isn't listed above is only tested. These are the ones that you might take for proved:

- **The cases themselves.** Tests show that the seven nights pass the check, that some need the broom and some don't, and that the composer finds encores. They also cover who has which habit, the pieces' sizes, the three haunts, and that the stairs show every habit with only one cause for each misprint. Deduction is compared with brute force on the week and on twelve composed cases.
- **A night keeps its case.** rules/nights.txt has the whole lesson for the week, the first 33 encores and seven later ones. A change to the habits, to deduction or to the composer can alter an encore.
- **A sentence says what its rings show,** in the right dance, and is right about the shoes and the furniture. Tests read back every line and hint for the week and 39 encores, and the lines of lessons with random pupils, creaks and cats.
- **The hints come in order and close the case,** and the one about shoes names everybody whom they clear and you've left. A test follows them from random notebooks on those nights, and compares each with a plain reading of the list below.
- **The penciled arrangement suits as many neighbors as it can,** and a thump changes it only by ruling it out.
- **You can't accuse one neighbor of both parts,** which the proofs about accusations assume.
- **The page does as the rules say.** Tests play a whole week, use several tabs at once, open damaged saves, and aim the tools by generated moves of the pointer, the focus and the wheel. After every event, they check that you aren't pointing at somebody who's crossed off, and that the door to the show isn't open early.
- **The page fits the screen.** A hint or a line is tried with the ceiling in some twenty windows, on Sunday and with one of the longest sentences in 1,500 nights. The room for the words is fixed, so a much longer sentence might not fit. test/phone-width.mjs measures a week's animations on five emulated phones.

Colors and layout were checked by eye, in still pictures. Nobody has tried a real phone or a screen reader, or listened to the sounds. So what's announced is only known to be in a live region, and a star to have words.

## The rules that always hold

A *phone* is any touch screen from 320 by 568 up, upright or on its side.

1. Every case can be solved by reasoning, wherever the broom lands. Some can't be solved without it.
2. A neighbor's two habits are the same on the stairs as on the dance floor, and never fail. Every pupil also swerves away from furniture. Furniture, a cat or a wall counts only on the next tile to the left or right, and the cat may sit on the furniture.
3. Borrowed shoes never have the wearer's own tread, and you're told when they're borrowed. A duet takes two different neighbors, and anybody may come back for another lesson.
4. The broom lands once in a lesson, and any tool lands where it's drawn.
5. Penciling or turning one piece never rubs out another.
6. An accusation is judged on the prints alone, and a right guess is never told from a wrong one that fits.
7. The solution points out the footprints that prove it, and so does "Show me" after a false accusation.
8. A hint is true, rests only on your notebook and on what the ceiling has shown, and never tells the real pupil from somebody else who fits. From any notebook, doing as the hints say closes any case with no new apology, wherever the broom lands.
9. A night opens once those before it are solved, and always has the same case, since a saved game holds only its number. What you do on one night changes no other night's notes.
10. Tabs share one game, and one night. So Turn goes by the way that a piece is drawn, whichever tab drew it. "Not proved" goes if another tab thumps, and a hint goes when any tab changes tonight's crosses, thumps or closes the case.
11. On a phone or in any larger window, "Show me", choosing a line and each step of a hint bring the whole ceiling into sight together with all of their words. For a hint, that includes its buttons and Hint.
12. On a phone with ordinary text, the page is never wider than the screen, even during an animation.

## The details, by what you do

### Studying the stairs and the ceiling

- By day, choosing a neighbor's misprint notes the habit behind it. By night, you can replay the lesson, and choose any print for a closer look.
- On the ceiling, the arrow keys move and Enter chooses.

### Using the broom and the pencils

- A tool is drawn at whichever of the pointer and the focus moved last. If one leaves the ceiling, it's drawn at the other, if that's on a tile. A finger uses the tile that it taps.
- A scroll moves neither. A tool that the pointer is aiming stays under it, even after a click, and one that the keys are aiming stays with the focus.
- A thump sends the cat to the lit paw mark, which is the farthest of its three haunts, or the first in a tie. The dance begins again, and the prints from before stay readable. A double click does just what one click does.
- If a piece would overlap another, you're told which is in the way. If that stops Turn, only the pencil turns, and a second press turns it back.
- Escape puts down any tool, wherever the focus is. With a dialog open, it only closes the dialog.

### Accusing

- An accusation that the prints contradict costs one apology, even with two wrong names, and you may try again. It goes to the first of the accused who doesn't fit, and each neighbor is owed at most one a night. The answer may give away the other pupil, where that's the reason.
- While somebody else fits, even a right accusation is only "not proved". In a duet, the answer names every part that more than one neighbor fits, and shows whoever was accused of the first.
- Accuse stays within the notebook, with both of a duet's names in full. A double click on it doesn't skip the solution.

### Reading a line

These go for a hint's rings too.

- A print is circled in each dance where it shows what the line cites it for, and in no other. A swerve from furniture alone doesn't show a habit. A step that's compared in the two dances is circled in both.
- A pupil may show no habit, and be caught by clearing everybody else. Their line says so.
- A line that clears somebody for want of a partner circles all of the other part. One that depends on where the furniture could stand shades the bare tiles.
- A line opens on a dance in which it has a ring. It stays chosen while its rings follow "Before" and "After the thump", and in a replay each ring waits for its pink print.
- After a thump, a sentence says which dance its steps are in, unless they're the same in both. It names each dance once for each habit.
- In a small window, the ceiling shrinks to make room for the words, and the other controls move below them. After a line, it stays put while you look at prints, and grows back when you pick up a tool or put the line away with Escape.
- Turning the notebook's page chooses a line only in a solution. There it chooses that pupil's own, without scrolling away from the page.

### Asking for a hint

By night, until the case is closed, Hint gives the first of these that applies to the open page, with ties in the notebook's order. In a duet it's labeled with that pupil. Each press shows the next step, which a screen reader announces, and the last step stays.

1. You've crossed off somebody who still fits.
2. The shoes clear somebody whom you've left. It ends with the solution's line about shoes, naming just those.
3. A print clears somebody whom you've left, by a missing habit or by a slip that neither they nor furniture would cause. It names them, then shows their line's rings and shading, and then adds its sentence and any tiles that it speaks of.
4. The furniture can't explain the swerves of somebody whom you've left. It goes as hint 3 does.
5. The other page has one of hints 1 to 4, so turn to it.
6. Somebody whom you've left is cleared only for want of a partner. It goes as hint 3 does, or as hint 5 if only the other page has such a neighbor.
7. A part is in doubt, so reach for the broom.
8. Make your accusation.

Until you've noted both of that neighbor's habits, hints 3, 4 and 6 only send you to the stairs. Otherwise, the last step of hints 1 to 4 and 6 has a button that puts back or crosses off those whom it names.

- A press of Hint puts away any other ring, and leaves your tool in your hand.
- A hint and its rings stay while you look at prints, replay, pencil or press Escape. They go when you dismiss the hint, accuse, turn the page or leave the ceiling, or as rule 10 says. The next press then starts from a first step.
- Asking changes nothing in your saved game but the count. Hints 1 to 4 and 6 count from their first step, even if that only sends you to the stairs, and the others are free. On one night, each page's shoes count once at most, and so does each neighbor on each page.

### Having the furniture penciled in

- Only hint 4 has "Pencil it in for me", on each of its three steps, and so not while it sends you to the stairs. On a phone, the button fits in the hint.
- It draws all of tonight's furniture in place of your sketch, as an ordinary sketch. It's free, and saves nothing else.
- Somebody could have left every print among that furniture, so no print has a red cross. It may not be the real arrangement. It's one that suits as many as it can of the neighbors, or pairs, who fit the first dance, and a second press draws the same unless a thump has ruled it out.
- The hint stays at its step, and the focus stays on the button. Any tool is put down, and a screen reader is told of each drawing.

### Finishing the week

- A case that's closed with no counted hint and no apology has a star, on its solution and on its button in the week. A screen reader can tell.
- The finale gives the week's apologies, and then the encores' apologies, the week's hints and the encores' hints, each only if there were any. An encore counts whether or not it's solved.

### Coming back to a saved game

- A game that was saved before there were hints opens with none counted.
- If the saved game can't be read, the week starts again, and a notice says so. Nothing else brings that notice up. A screen reader announces it, and it doesn't block play. It goes when it's dismissed, or once a new game is saved, and that save keeps the old text under "progress.unread".

## Limits

- A hint doesn't say that the furniture it pencils in may not be the real room, though "How to play" does.
- A solved encore can't be reopened.
- A screen reader isn't told where furniture is penciled.
- "Now name pupil B" doesn't keep the focus in the notebook.
- Enlarged text may not fit a phone.

## Where things are

| In site/src | |
|-|-|
| rules/ | The floor, habits, evidence, deduction, cases, hints and saved progress, with no vars or views |
| state/ | The saved game, the scene and the replay's playhead |
| day/, night/, finale/ | The three screens. night/vigil.stet ties together the dance that's showing, the tool in your hand and what's pointed out |
| art/, words/ | The drawings, and the story, alibis and lines |

The page uses Stet's look, tabs, dialogs, toasts, tooltips and icons. It leaves out these parts:

- **extra/data_table.** The notebook is eight cards in a fixed order, with no columns to sort or filter.
- **extra/zoomable.** The ceiling fits a phone, and its taps and arrow keys belong to the tiles.
- **extra/undo.** A sketch has at most three pieces, each of which can be moved or rubbed out.
- **widgets/shortcuts and widgets/list_keys.** The only keys of its own move across a grid or put a tool down, and a tooltip would take Escape before a shortcut heard it.
- **widgets/toasts, for the remarks and hints.** Each is about a footprint, and has to stay while you look at that.
