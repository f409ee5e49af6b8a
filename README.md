# Who Is Tapping Upstairs

A detective game that's printed on your bedroom ceiling. The tap teacher upstairs dances a phrase in blue, and her secret pupil repeats it in pink. Good steps overprint to purple, so every mistake looks like slipped ink. Which of your eight respectable neighbors is it?

- **By day,** watch a neighbor on the stairs, and choose their misprints to note their two habits.
- **By night,** replay the lesson, look closely at any print, and pencil in the furniture. Once a lesson you may thump with the broom, which moves the cat and restarts the dance.
- **Cross off** those who don't fit, and accuse whoever is left. Each line of the solution circles its footprints.
- **If you're stuck,** press Hint, and again for each further step. A hint about the furniture can pencil it in for you. A case that's closed with no counted hint and no apology earns a star.

Seven nights bring a piano, duets and borrowed shoes, and end with a show on your landing. After that, the page composes as many encores as you like. Your game is saved in the browser. On the ceiling, the arrow keys move and Enter chooses. Escape puts a tool down.

    stet run --watch    # serves it at http://127.0.0.1:8080
    stet prove          # proves the claims
    stet test           # runs the tests, which need Node 22.15 and Chromium, and with --scripts those in test/
    stet release        # writes the site to site/dist

It's written in Stet, whose pages are experimental. It has been tried only in Chromium, and on phones only as Chromium emulates them.

## The rules that it keeps

A *phone* is any touch screen from 320 by 568 up, upright or on its side.

1. Every case can be solved by reasoning, wherever the broom lands. Some can't be solved without it.
2. A neighbor's habits are the same on the stairs as on the dance floor, and they never fail.
3. The solution points out the footprints that prove it, and so does "Show me" after a false accusation.
   - A print is circled only in a dance where it shows what the line cites it for, and in both if it shows that in both. A swerve from furniture alone doesn't show a habit. A step that's compared in the two dances is circled in both.
   - A pupil may show no habit, and be caught by clearing everybody else. Their line says so.
   - A line that clears somebody for want of a partner circles all of the other part. One that depends on where the furniture could stand shades the bare tiles.
   - The rings follow "Before" and "After the thump", and the line stays chosen. It opens on a dance in which it has a ring.
   - "Show me", or choosing a line, brings the whole ceiling and the whole sentence into sight together, on a phone or in any larger window. In a small window, the ceiling shrinks to make room. It stays put while you look at prints, and grows back when you pick up a tool or put the line away with Escape.
   - Turning to either pupil's page of a solution chooses that pupil's own line, without scrolling away from the page. Before the case is closed, turning the pages leaves the ceiling alone.
   - After a thump, a sentence says which dance its steps are in, unless they're the same in both. It names each dance once for each habit.
   - In a replay, each ring of a line waits for its pink print, with or without a thump.
4. The broom lands once in a lesson. The cat runs to whichever of its three haunts is farthest from the thump, and the prints from before stay readable.
   - It lands where it's drawn, by key or click, so the cat runs to the paw mark that's lit. A finger thumps the tile that it taps.
   - It's drawn at whichever of the pointer and the focus moved last. If one of them leaves the ceiling, it's drawn at the other, if that's on a tile. A pencil is aimed in the same way.
   - A scroll moves neither of them. A tool that the pointer is aiming stays under it, even after a click, and one that the keys are aiming stays with the focus.
5. Every pupil swerves away from furniture on the next tile to their left or right. A cat or a wall also counts only there. The cat may sit on the furniture.
6. Borrowed shoes never have the wearer's own tread, and you're told when they're borrowed. A duet takes two different neighbors, and anybody may come back for another lesson.
7. An accusation is judged on the prints alone. While somebody else still fits, even a right one is only "not proved". One that the prints contradict costs an apology, which the finale counts, and you may try again.
   - An accusation costs one apology at most, even with two wrong names. It goes to the first of the accused who doesn't fit. Each neighbor is owed at most one a night.
   - The finale gives the week's count. If the encores, solved or not, have cost any, it adds their total.
   - The answer to a false accusation may give away the other pupil, where that's the reason.
   - A part is in doubt if more than one neighbor still fits it. In a duet, "not proved" names every such part, and shows whoever was accused of the first. It never tells a right guess from a wrong one that fits, and it goes if another tab thumps.
8. A night opens once those before it are solved, and always has the same case, since a saved game holds only its number. What you do on one night goes into that night's notes, and changes no other night's.
9. A double click on Accuse doesn't skip the solution, and one with the broom does just what one click does.
10. Penciling or turning one piece never rubs out another. If they'd overlap, you're told which is in the way.
    - Turn turns a piece from the way that it's drawn, whichever tab drew it. If another is in the way, only the pencil turns, and a second press turns that back.
11. Tabs share one game, and one night.
12. Escape puts down any tool, wherever the focus is. With a dialog open, it only closes the dialog.
13. If the saved game can't be read, the week starts again, and a notice says so. A screen reader announces it, and it doesn't block play. It goes when it's dismissed, or once a new game is saved, and that save keeps the old text under "progress.unread". A first visit and "Start the week again" never show it.
14. A hint is true, and rests only on your notebook and on what the ceiling has shown. It never tells the real pupil from somebody else who still fits. From any notebook, doing as the hints say closes any case with no new apology, wherever the broom lands.
15. By night, until the case is closed, Hint gives the first of these that applies to the notebook's open page, with ties in the notebook's order. In a duet it's labeled with that pupil. Each press shows its next step, and the last step stays.
    1. You've crossed off somebody who still fits.
    2. The shoes clear somebody whom you've left. It ends with the solution's line about shoes, naming just those.
    3. A print clears somebody whom you've left, by a missing habit or by a slip that neither they nor furniture would cause. It names them, then shows the rings and shading of their line, and then adds its sentence and any tiles that the sentence speaks of.
    4. The furniture can't explain the swerves of somebody whom you've left. It goes as 3 does.
    5. The other page has one of 1 to 4, so turn to it.
    6. Somebody whom you've left is cleared only for want of a partner. It goes as 3 does, or as 5 if only the other page has such a neighbor.
    7. A part is in doubt, so reach for the broom.
    8. Make your accusation.

    Until you've noted both of that neighbor's habits, 3, 4 and 6 only send you to the stairs. Otherwise the last step of 1 to 4 and 6 has a button that puts back or crosses off those whom it names.
16. A hint's rings keep rule 3. The hint and its rings stay while you look at prints, replay or pencil, and Escape leaves them too.
    - It goes when you dismiss it, accuse, turn the page or leave the ceiling, and when any tab changes tonight's crosses, thumps or closes the case. The next press starts from a first step.
    - A press puts away any other ring, and leaves your tool in your hand.
    - A screen reader announces each step. Each step brings the whole ceiling, the whole hint with its buttons, and Hint into sight together, on a phone or in any larger window. In a small one, the other controls move below the hint.
17. Asking for a hint changes nothing in your saved game but the count. Hints 1 to 4 and 6 count from their first step, and the others are free.
    - "Study Mr. Sallow on the stairs first." counts too, as a hint about him. The full hint about him is then free.
    - On one night, each page's shoes count once at most, and so does each neighbor on each page, whatever the reason. A game that was saved before there were hints opens with none.
    - After its apologies, the finale adds the week's hints and the encores', solved or not, each only if there were any.
    - A case that's closed with no counted hint and no apology has a star, on its solution and on its button in the week. A screen reader can tell.
18. Hint 4 has a button, "Pencil it in for me", on each of its three steps. No other hint has it, and nor does one that only sends you to the stairs. It draws all of tonight's furniture in place of your sketch, and the result is an ordinary sketch.
    - With the furniture where it's drawn, somebody could have left every print so far. So no print has a red cross.
    - It keeps rule 14, so it goes by the prints and not by where the furniture really stands. Where they allow several arrangements, it may not draw the real one. It takes one that suits as many as it can of the neighbors, or pairs, who fit the first dance.
    - It changes nothing in your saved game but tonight's sketch, so it's free. A second press draws the same as the first, unless a thump has since ruled that arrangement out.
    - The hint stays at its step, with its rings, and the focus stays on the button. Any tool is put down, and a screen reader is told of each drawing. On a phone, the button fits in the hint.
19. On a phone with ordinary text, the page is never wider than the screen, even during an animation. Accuse stays within the notebook, with both of a duet's names in full.

## Limits

- A hint doesn't say that the furniture it pencils in may not be the real room, though "How to play" does.
- A solved encore can't be reopened.
- A screen reader isn't told where furniture is penciled.
- "Now name pupil B" doesn't keep the focus in the notebook.
- Enlarged text may not fit a phone.

## What's proved

The proofs are about the game's reasoning, and hold for every night, including the encores. Three limits apply to all of them:

- **What the page draws, says and saves is only tested.** That takes in the prints, the cat, the rings, the ticks and crosses, every sentence and dialog, and that each button does the right thing to tonight's notes.
- **Each case is checked as it loads.** That a case is fair is proved of any case that passes that check, which the next section describes.
- **It isn't proved that the page always answers.** The proofs say that an answer is right, and don't rule out a hang or an error.

Below, somebody *fits* if they could have left the prints so far, with some partner and some arrangement of the furniture. A *part* is one pupil's share of a dance, and a *line* is one entry in a solution.

| Rule | Proved | Only tested |
|-|-|-|
| 1 | Wherever the broom lands, only the real pupils fit, and naming them wins. | That the stairs show you every habit, with only one possible cause for each misprint. |
| 2, 5 | On the stairs and upstairs alike, a print shows just its maker's habits, and a swerve away from any furniture beside it. A cat or a wall counts just when it's on the next tile to the left or right, a creak just when it's underfoot, and a turn just when the dancer turns. There's at most one of each piece. | Who has which habit, and the size of each piece. |
| 2 | A habit that you note on the stairs is that neighbor's, and the print shows it. | |
| 3 | In a closed case, every other neighbor has a line. The shoes, and the prints and tiles that the line points out, are enough to rule them out. So are those that answer a false accusation. No shaded tile really has furniture on it. | That the sentence gives the same reason. |
| 3 | The pupil's line points out just the prints that show one of their habits, or all of their prints if none does. Any other line points out only prints that bear on its reason, though maybe more than it needs. | That a print is pointed out in both dances when it shows the same in both. |
| 3 | Every line, and every answer to a false accusation, points out a print in the dance that it opens on. | |
| 4 | The cat runs to a new spot, and none of its haunts is farther from the thump. Each dance has one print for each step. A thump leaves the first dance as it was, and adds a second with the cat at its new spot. | That there are three haunts, that a tie goes to the first, and that the broom lands where it's drawn. |
| 4 | A second thump changes nothing. Accusing, crossing off and visiting another night don't give the broom back. | |
| 6 | Shoes are called borrowed just when their tread isn't the wearer's own. A duet has two different pupils. | That you can't accuse one neighbor of both parts, which the proofs of rule 7 assume. |
| 7 | Only the real pupils close a case. An accusation is called false just when no arrangement of the furniture would bear it out. One that fits is "not proved" while somebody else fits too. | That a case can be closed without the broom. |
| 7 | A part is in doubt just when two different neighbors fit it, whoever you accused. "Not proved" always has such a part to name. | Who's shown at the door. |
| 7 | A false accusation costs one apology, to somebody who didn't dance the part that they were accused of, unless they're owed one for that night already. No other accusation costs any. The finale's counts add up the week's and the encores'. | |
| 8 | You can go to a night just when those before it are solved. Writing in one night's notes changes no other night's. | That a night keeps its case. |
| 9 | "Sleep until morning" and "Answer the door" act only after a check for a double click. This proof uses Stet's experimental model of a page. | That the check refuses a second click, and a double click with the broom. |
| 10 | Drawing or rubbing out a piece leaves the others as they were. A drawing is refused just when it would overlap another piece. | Which piece you're told is in the way, and what Turn draws. |
| 14 | A hint goes only by the prints, the shoes, which pieces there are and your notebook. It puts back only somebody who fits and is crossed off. It clears, or sends you to study, only somebody who doesn't fit and isn't crossed off. The prints and tiles that it points out are enough to rule out the neighbor whom it says to think about. | |
| 14 | A hint's button that puts back or crosses off mends at least one mistake, makes none, and changes no other cross. A page that you're sent to has a hint of its own. You're sent for the broom only while a part is in doubt and you haven't thumped. When you're told to accuse, you've left just the pupils, and naming them closes the case. | That these steps, one after another, take any notebook to the end of the case. |
| 15 | The hint about shoes names only neighbors whom the shoes clear. A hint sends you to the stairs, in place of its reason, just until you've noted both of that neighbor's habits. You're told to thump or accuse only when no page has a mistake. | That the hint about shoes names everybody whom they clear and you've left. The order of the hints, and each one's steps and buttons. |
| 17 | Asking changes nothing in the game but that night's count. That goes up by one just when the case is open, and the hint is the first about that page's shoes or that neighbor on that page. The finale's counts add up the week's and the encores'. | The stars. |
| 14, 18 | "Pencil it in for me" always has an arrangement to draw, and doesn't go by where the furniture really stands. It has each of tonight's pieces, in the room and clear of the others. With the furniture there, somebody could have left every print so far, so no print contradicts it. | That it suits as many neighbors as it can, and that a thump changes it only by ruling it out. |
| 18 | That button changes nothing in the game but that night's sketch. With no thump in between, a second press draws the same. | Which hints have the button, and what happens to the hint, the focus and your tool. |

Rules 11 to 13, 16 and 19 have no proof. The claims about a whole case are in rules/fairness.stet, rules/guidance.stet and words/citations.stet, and the rest are on the functions that keep them.

## What's checked as it runs

Whenever a case is loaded, `Case.check` solves it for each of the cat's haunts, and refuses it unless only the pupils are left. It also refuses one that breaks rule 6, has two of a piece, has steps that can't be danced or has a haunt where the cat begins. And it refuses a duet in which two suspects each fit a part but couldn't have danced together. A refused encore is replaced by another.

## What's only tested

Besides what's named above:

- That the seven nights pass the check, that some need the broom, and that the composer finds an encore that passes.
- That a night keeps its case. rules/nights.txt has the whole lesson for the week, the first 33 encores and seven later ones, and a game that was saved during an encore is opened on the page. A change to the habits or to deduction can alter an encore, as one to the composer can.
- That each sentence puts its steps in the right dance, circles just the prints that show what it says, marks the tiles that it speaks of, and is right about the shoes and about what the furniture can't reach. A test reads every line back, for each haunt of the week and of 39 encores, and for lessons with random pupils, creaks and cats.
- That the hints come in the order of rule 15 and close the case. A test follows them from random notebooks, for the week and 39 encores, and compares each with a plain reading of that list. The sentences of hints 2 to 4 and 6 are read back as a solution's are.
- When a hint stays and goes (rule 16).
- That a hint or a line is in sight with the ceiling (rules 3 and 16). The tests try some twenty windows, with a touch screen and with a mouse, on Sunday and with one of the longest sentences in the first 1,500 nights. The room that's left for the words is fixed, so a much longer sentence might not fit.
- That the page fits a phone (rule 19). test/phone-width.mjs plays the week on five phones, and measures the page through the first second of each animation. Accuse is tried with every pair of names.
- That you never point at somebody who's crossed off, and that the door to the show isn't open before everyone is named. Both are checked after every event in the page tests.
- The page itself. Tests read back its drawings and sentences, play a whole week, use two tabs at once, double-click Accuse and the ceiling, and fit it to a phone. They also press Escape at every stop of the Tab key, aim the tools by generated moves of the pointer, the focus and the wheel, and open damaged saves.

Deduction is also compared with brute force on the week, and on twelve composed cases.

Colors and layout were checked by eye, in still pictures. The sounds are played in tests, but nobody has listened to them. Nor has anybody tried a screen reader, so the notice, the hints and the word that the furniture is drawn are only known to be in live regions, and a star to have words.

## Where things are

| In site/src | |
|-|-|
| rules/ | The floor, habits, evidence, deduction, cases, hints and saved progress, with no vars or views |
| state/ | The saved game, the scene and the replay's playhead |
| day/, night/, finale/ | The three screens |
| art/, words/ | The drawings, and the story, alibis and arguments |

The page uses Stet's look, tabs, dialogs, toasts, tooltips and icons. It leaves out these parts:

- **extra/data_table.** The notebook is eight cards in a fixed order, with no columns to sort or filter.
- **extra/zoomable.** The ceiling fits a phone, and its taps and arrow keys belong to the tiles.
- **extra/undo.** A sketch has at most three pieces, each of which can be moved or rubbed out.
- **widgets/shortcuts and widgets/list_keys.** The only keys of its own move across a grid or put a tool down, and a tooltip would take Escape before a shortcut heard it.
- **widgets/toasts, for the remarks and hints.** Each is about a footprint, and has to stay while you look at that.
