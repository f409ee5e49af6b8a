# Who Is Tapping Upstairs

A detective game that's printed on your bedroom ceiling. The tap teacher upstairs dances a phrase in blue, and her secret pupil repeats it in pink. Good steps overprint to purple, so every mistake looks like slipped ink. Which of your eight respectable neighbors is it?

- **By day,** watch a neighbor on the stairs, and choose their misprints to note their two habits.
- **By night,** replay the lesson, look closely at any print, and pencil in the furniture. Once a lesson you may thump with the broom, which moves the cat and restarts the dance.
- **Cross off** those who don't fit, and accuse whoever is left. Each line of the solution circles its footprints.

Seven nights bring a piano, duets and borrowed shoes, and end with a show on your landing. After that, the page composes as many encores as you like. Your game is saved in the browser. On the ceiling, the arrow keys move, Enter chooses, and Escape puts a tool down.

    stet run --watch    # serves it at http://127.0.0.1:8080
    stet prove          # proves the claims
    stet test           # runs the tests, which need Node 22.15 and Chromium
    stet release        # writes the site to site/dist

It's written in Stet, whose pages are experimental. It has been tried only in Chromium.

## The rules that it keeps

1. Every case can be solved by reasoning, wherever the broom lands. Some can't be solved without it.
2. A neighbor's habits are the same on the stairs as on the dance floor, and they never fail.
3. The solution points out the footprints that prove it, and so does "Show me" after a false accusation.
   - A print is circled only in a dance where it shows what the line cites it for, and in both if it shows that in both. A swerve from furniture alone doesn't show a habit. A step that's compared in the two dances is circled in both.
   - The rings follow "Before" and "After the thump", and the line stays chosen. It opens on a dance in which it has a ring.
   - After a thump, a sentence says which dance its steps are in, unless they're the same in both. It names each dance once for each habit.
   - In a replay after a thump, each ring waits for its pink print. With no thump, the rings stay up throughout.
4. The broom lands once in a lesson. The cat runs to whichever of its three haunts is farthest from the thump, and the prints from before stay readable.
5. Every pupil swerves away from furniture on the next tile to their left or right. A cat or a wall also counts only there. The cat may sit on the furniture.
6. Borrowed shoes never have the wearer's own tread, and you're told when they're borrowed. A duet takes two different neighbors, and anybody may come back for another lesson.
7. An accusation is judged on the prints alone. While somebody else still fits, even a right one is only "not proved". One that the prints contradict costs an apology, which the finale counts, and you may try again.

## What's proved

These hold for every lesson that the page can set, including the encores, in calls that return. The first two are in rules/fairness.stet.

- Wherever the broom lands, no other neighbors could have left the prints, however the furniture might be arranged, and naming the real pupils wins.
- With or without the broom, only the real pupils close a case, and naming them is never called false.
- On the stairs and upstairs alike, a print has just the slips that its maker's habits give for that step's cues, and the swerves that furniture forces. Finding a step's cues (a turn, a creak, a cat or a wall), and what each habit does, are only tested.
- A footprint that deduction cites against a suspect is in the evidence, and either lacks their habit or has a slip that isn't theirs. Putting that into words and rings is only tested, and so is choosing the prints that show the pupil's own habits.
- A line that cites any footprint opens on a dance in which it cites one. That every line cites one, and that the page then shows that dance, are only tested.
- A second thump changes nothing in a night's notes, and an accusation doesn't give the broom back. Saving those notes is only tested.

The first rests on a check that's made whenever a case is loaded: `Case.check` solves the lesson for each haunt, and refuses it unless only the pupils are left. What's proved is that passing this check is enough.

## What's only tested

- That the seven nights pass the check, and that the composer finds an encore that does. The first 33 encores are tried.
- That before the thump, deduction clears everybody who can be cleared. It's compared with brute force on the week, and on twelve composed cases.
- That each sentence puts its steps in the right dance, and circles just the prints that show what it says. A test reads every line back, for each haunt of the week and of 39 encores, and for lessons with random pupils and cats.
- That the stairs show every habit, with only one possible cause for each misprint.
- The page itself. Tests read back its drawings and sentences, play a whole week, use two tabs at once, and fit it to a phone.

Colors and layout were checked by eye, in still pictures. The sounds are played in tests, but nobody has listened to them.

## Where things are

| In site/src | |
|-|-|
| rules/ | The floor, habits, evidence, deduction, cases and saved progress, with no vars or views |
| state/ | The saved game, the scene and the replay's playhead |
| day/, night/, finale/ | The three screens |
| art/, words/ | The drawings, and the story, alibis and arguments |

The page uses Stet's look, tabs, dialogs, tooltips and icons. It leaves out these parts:

- **extra/data_table.** The notebook is eight cards in a fixed order, with no columns to sort or filter.
- **extra/zoomable.** The ceiling fits a phone, and its taps and arrow keys belong to the tiles.
- **extra/undo.** A sketch has at most three pieces, each of which can be moved or rubbed out.
- **widgets/shortcuts and widgets/list_keys.** The only keys of its own move across a grid or put a tool down.
- **widgets/toasts.** Each remark is about a footprint, and has to stay while you look at that.
