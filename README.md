# Behind the Barber's Window

This is a game about the illusion that makes a barber's pole seem to climb. A sheet of striped patches slides behind a board with nine slots, and every slot makes it seem to go a different way. You work out which way it's really going, and how fast.

## Start it

The game is a web page written in Stet, and you need Node 22.15 or later to serve it. Run this here, and then open http://127.0.0.1:8080.

    stet run --watch

A game is five windows, each with a sheet of its own. Each day has its own game, and `?game=123` in the address opens any of 9,999, so a friend can play the one that you did. The browser keeps your moves.

## Play one window

You answer by drawing an arrow on the dial, with a drag or the arrow keys. Lights then drift over the board at your arrow's velocity, to compare with the stripes. One slot only shows how fast its stripes move across themselves, so it takes two to find the answer.

Try it in game 7, at http://127.0.0.1:8080/?game=7. Slots B, C and F are open.

1. Press slot C to study it, and drag out an arrow. Bars cross the board, and you want them to keep pace with C's stripes. For now, move the arrow until the words under the dial read "Slot C at 45 mm/s". Shift and the arrow keys make fine steps.
2. Press "Chalk it". A line on the dial marks all the arrows that would move C's stripes at that speed.
3. Press slot B, move the arrow until they read "Slot B at 47 mm/s", and chalk that too.
4. Press "Aim at my chalk". Your arrow goes to where the lines cross, which is 49 mm/s at 52°.
5. Press "Lift the board". The sheet was sliding at 48 mm/s at 42°, so the page says "A close shave. 9 mm/s out.", and you score 9 of 10. A diagram replays how each slot narrowed the possibilities, and says that slot B misled you most.

If you're in doubt, press a shut slot to open it for one point. If your thumb slips, press "Undo".

## What's proved, and what's only tested

These are proved for every input, as the rules below describe them:
- Every puzzle has one true motion, and while the board is down, every slot lies over its own patch, clear of the seams.
- Each extra slot costs exactly one point, an arrow earns what the rule says, and the bill adds up to the score. An answered window never changes.
- Each slot's suggestion and its stripes' whole speed are right, and that speed is never more than the sheet's or the arrow's.
- Chalk is free, only an open slot has any, and its lines give nothing away. "Aim at my chalk" picks the best arrow, which earns 10 if every opening slot is chalked and every line is at its stripes' real whole speed.
- An undo puts back just what its step changed, and never buys a slot or answers.
- The bands and their counts are right, and so are the slot that's blamed and the reason for it.
- The diary keeps every earlier move, and a game is restored by playing its moves in order. The compiler also checks that only `saving.record` writes to the browser's storage.

The proofs cover what the rules work out, and not the page round them. They don't rule out a panic. They also take their sines from a table, rounded to thousandths, so the stripes' speed is now and then rounded to the wrong whole mm/s.

Two things are checked as the page runs. Each puzzle that the dealer proposes goes through a check, which is proved to accept just the fair ones. Each save is refused until what a crash took has come back.

All the rest is only tested, including these:
- A press reaches the right rule, and its result is drawn and worded rightly. That includes which steps Undo is told of, that the bars give nothing away, and that the bill names the same slot as the diagram.
- No seam or snap shows in the screen's pixels, a round fits small screens, and a double click is one press.
- Moves outlast a reload, another tab and a crash.
- For every window of all 9,999 games, the dealer finds a puzzle whose stripes can be seen, whose snap can't, and whose suggestions fit on the dial. A number always deals the same game.
- No arrow is counted twice, and the diagram is right about what imperfect chalk would have earned.

## The rules

A *move* is buying a slot, chalking, rubbing out, answering, or going on to the next window. The browser saves only moves, in a *diary* of all your games.

### The puzzle

**There's one true motion.** Two of the opening slots have stripes at least 40° apart, so no other arrow would move them just as the true one does. All nine patches have different stripe angles, and each one's stripes advance at a third of the sheet's speed or more.

**Each slot suggests a motion of its own,** which fits on the dial and would move its stripes as the truth does. A round slot suggests one that's square to its stripes, and a long slot one along its length. That's a model of the eye, and yours may differ. Any two suggestions are at least 20° apart, or 17° once the diagram has rounded them.

**While the board is down, only stripes show, and only through the open slots,** on any screen and at any zoom. The sheet slides one short stroke at its true velocity and snaps back, and each patch's stripe width hides the snap. So no patch edge or stripe end ever shows. The sheet is cropped to the open slots, and so is the ribbon in the help. The shutters close at once when the board moves, and stay closed while it's up.

**Stripes are never said to move faster than the sheet or the arrow that moves them,** forward or backward. Their *whole speed* is rounded to the nearest mm/s, with halves away from zero, or is the sheet's or the arrow's own printed speed if that's less. Studying, chalk, the diagram and the blame all use it, and so does a round slot's suggestion. A long slot's suggestion may well be faster than the sheet, as a barber's pole is.

### Scoring

**An arrow earns 10 points, less one for each full 5 mm/s that it's out,** and never less than none. The distance from its tip to the true one's is first rounded to a whole number. The first answer stands.

**Each extra slot costs exactly one point,** so a window's score can be negative. A slot can be bought only before the answer, and is never refunded. The score is what the arrows have earned less the slots bought, and the bill at the end itemises it.

### Studying and chalk

**Until the answer, pressing an open slot studies it,** and pressing it again stops. Buying a slot doesn't change that. With an arrow, the lights become bars, 60 mm apart, which lie along that slot's stripes and cross at the speed that the arrow would give them. The dial shows that whole speed, and a dashed line through the arrow's tip.

**Only an open slot can be chalked, and chalk is free.** "Chalk it" keeps the studied speed as the slot's line, in place of any that it had, and "Rub out" removes it. Both end the studying, give the focus back to the slot, and leave the arrow alone. Chalk can't change after the answer. A window that ever had chalk gets a † on the bill and in the copied result.

**"Aim at my chalk" picks the arrow that fits two lines or more best.** That's the one with the least sum of squared differences between each line's speed and the unrounded speed that it would give those stripes. It's never the arrow of no length, which can't be submitted. A tie goes to the shortest, then the highest, then the leftmost.

**Until the answer, nothing says whether you're right.** The bars, the lines and the aim depend only on what you did, and on which way the open slots' stripes advance.

### The arrow and Undo

A mouse only moves the arrow while its button is down, and a drag that the browser cancels leaves no trace.

**Until the answer, each press of "Undo" takes back the latest step in this window,** and puts the arrow or the line back exactly as it was. So does Ctrl+Z or ⌘Z, unless the help is open, and holding those keys down is one press. There's no limit on the steps, and no redo.
- A step is a drag or a tap on the dial, "Aim at my chalk", a run of arrow keys with no other step or undo among them, "Chalk it" or "Rub out". One that changes nothing isn't a step.
- Studying, pausing and buying aren't steps. They don't end a run of keys, and an undo leaves them, and the †, as they are.
- Whatever moves the arrow during a drag is part of that drag. An undo during a drag ends it, as if it had been let go first.
- A line is put back by chalking it again or rubbing it out, so a reload shows the same lines and the same score.
- A new window, a reload, or another tab's move in this game leaves nothing to undo. A drag that's still under way when that move comes is a step of its own, after it.

### The diagram

**Each slot's band holds the arrows that would move its stripes within 15% of their real speed.** Each count under "Arrows that still fit" is of those in all the bands so far, so it never rises or reaches zero. Each chalk line appears with its slot, and the page says what "Aim at my chalk" was worth.

**Nothing hides the area that still fits.** From the second slot on, it's painted white over everything but the two arrows' outlines. The first slot's whole band is only washed over. A tag that would touch the area moves outward until it's clear.

**A slot is blamed just when the arrow earned less than 10.** It's the open slot that drew your arrow the largest part of the way from the truth to its suggestion, and the diagram joins their tips with a thread.
- That part is how much nearer to the suggestion your arrow ends than the true one does, in percent, rounded up. So it falls again for an arrow that overshoots.
- If your arrow ends beyond the line through the suggestion's tip that's square to the way there, the page says "drew you past it" in place of the percentage.
- If no open slot drew your arrow, it's the one whose stripes' whole speed your arrow gets most wrong, and the first in the diagram's list wins a tie. The diagram then marks the gap from your arrow's tip to that slot's line.

### Saved games

**A number always deals the same game,** since saved moves and shared links depend on that. Games that earlier versions of the page saved still open. The page starts from their diary and never writes to it, so they wouldn't see later moves.

**No reload takes away a game that has a move in it.** Once the game on screen has one, the address gets its number, with no extra step for Back. A game that isn't today's offers the link "Play today's game". A page that's left open over midnight keeps its game, and offers the link within a minute.

**A tab that has fallen behind drops the move that's made in it, and catches up.** It tells that it's behind by counting the moves, and plays on from whichever are saved, even if they've replaced its own. There, "Undo" only catches up.

**A move outlasts a crash three seconds later, and no press loses one that was saved.** What a crash took comes back a moment after the page opens, and the page draws no game until then.

### Screens and presses

**A round fits a small screen.** From 320 by 550 upright, or from 568 by 320 sideways, the board, the dial, the score, the studied speed, the buttons for chalk, "Undo" and "Lift the board" are all in sight together. The board is at least 200 pixels wide, the dial's disc 140, and the type on the dial and the diagram at least 10 high. The page scrolls the board into sight whenever it lifts.

**If the browser won't copy the result, a notice gives the link.** All of the notice is in sight on those screens, for a link of up to 200 characters. Trying again adds no second notice, and one for another game waits until the newer one is dismissed.

**A double click or tap is one press, on every button but "Undo",** and its second half does nothing to what the first put under it. Presses that begin more than half a second apart are two. So are two presses of a key, or two clicks that the browser doesn't count as a double one. The dial takes no press within half a second and 40 pixels of a click on a button, a link or the help's backdrop.

"Pause" holds the sheet, the lights and the bars, until "Play" or the next window. If the browser is set to reduce motion, the sign's pole and the dial's handle stay still, and the sheet slides as usual.

## Limits

Stet's pages are experimental, and this one has only been tried in Chromium.

In play:
- Two true lines that are only 10° apart can earn 9.
- At the dial's rim, a fine step can go inward.
- On a phone, the diagram is partly out of sight while it replays.
- With the browser's text at 20 pixels or more, small screens need scrolling.
- With forced colors, the legend's two marks look alike.

In saving:
- A reload clears an arrow that hasn't been submitted, and ends any studying.
- Two tabs that save within a few milliseconds may lose a move, since the browser has no lock on that storage.
- If a save fails, the game goes on, but a reload loses the moves that weren't saved, including any that undid chalk. The notice of that can cover a phone's buttons, and comes only once.
- One damaged move, or a move in a tab that's still on a version from before chalk, loses other games' moves with no notice. The diary starts empty, so reload such a tab before playing in it.
- If IndexedDB won't open just after a crash, the moves that the crash took don't come back, and the next move replaces them. Stet waits 20 seconds for it.
- Stet gives no sign that it has finished putting those moves back. The page waits for a call of `Storage.get_file`, which Stet answers afterward, though its guides don't promise that. test/early_press_loses_nothing.mjs fails if that changes.

## The code

    stet prove            # proves the claims
    stet test             # runs the tests, some of them in Chromium
    stet test --scripts   # also runs those in test/, most of which drive Chromium
    stet release          # writes the site to site/dist

The page is all in site/src, and a file's tests and styles are beside it.

| Files | What they have |
|-|-|
| vector, angle, arrow, slot | Whole-number geometry, and what one slot shows |
| sheet, stage | Where the sheet and the board are at each moment |
| puzzle, level, dealer | What makes a puzzle fair, and dealing one from a game's number |
| round, game, diary | Buying, chalking, answering, scoring, and what's saved |
| chalk, true_chalk | The arrow that fits the chalk best, and the proof that true lines earn 10 |
| draft, exact_undo | The arrow before it's submitted, the steps to undo, and the proofs that undoing is exact |
| narrowing, blame, bill | What the diagram and the last screen say |
| address, saving, session | The page's state: which game it shows, the diary in the browser, and the game with its draft |
| second_press | Dropping the second half of a double click |
| app, dial_parts, point, wording, and each `_view` | The drawings and their words |
| studying.tests, undoing.tests, whole_game.tests | Page tests that span several views, up to whole games beside a plain tally |
| page_helpers.tests, diary_helpers.tests, samples.tests | What the tests share: playing and reading the page, saved moves, and a simple puzzle |

game.tests has a digest of every deal. If it fails, a change has altered games that people have played.

The scripts in test/ do what a page test can't, such as reading the screen's pixels, killing the browser, or sending a pointer's events one at a time. Each says at its top what it checks. They find Chromium by `CHROME_PATH`, or as `chromium` on the PATH, and measure with this machine's fonts.

| Files in test/ | What they cover |
|-|-|
| slots_show_only_stripes, sheet_stays_hidden, only_stripes_move, fitting_area_shows | The pixels of the board and the diagram |
| round_fits_the_screen, notice_fits_the_screen, reduced_motion_stills_ornaments | The layout on 138 screens, and reduced motion |
| each `double_press_`, arrow_stays_put | Real presses, by mouse and by finger |
| moves_outlast_a_crash, early_press_loses_nothing | Killing the browser |
| deals_match_in_javascript | The digest of the deals, as the page works them out |
| support/ | Driving Chromium, the steps of a game, double presses, and in in_page/ the probe that runs in the page |

The page uses Stet's look, icons, dialog, toasts, shortcuts and data table. It leaves out two parts that might have fitted. extra/undo swaps whole copies of one value, with redo and a limit on its steps, but here the lines are in a diary that only grows, and have to be put back by a move. widgets/tabs shows one panel at a time, but the diagram's steps add up in one picture, so they're a list of buttons.
