# Behind the Barber's Window

A game about the illusion that makes a barber's pole seem to climb. A patchwork of stripes slides behind a board, and every slot suggests a different direction. Work out which way it's really going.

1. Drag an arrow on the dial, or use the arrow keys. Lights drift over the board at your arrow's velocity, to compare with the stripes.
2. Press an open slot to study it, match your arrow to its stripes, and chalk its line on the dial. With two lines or more, "Aim at my chalk" puts your arrow where they cross.
3. If you're in doubt, press a shuttered slot to open it, for one point.
4. Lift the board. A diagram replays how each slot narrowed the possibilities, and names the one that misled you most.

Until then, "Undo", Ctrl+Z or ⌘Z takes back your latest change to the arrow or the chalk.

A game is five windows. Each day has its own, and `?game=123` opens any of 9,999, so a friend can play the one that you did. The browser keeps your moves.

It's written in Stet, whose pages are experimental, and has only been tried in Chromium. It needs Node 22.15 or later.

    stet run --watch      # serves it at http://127.0.0.1:8080
    stet prove            # proves the claims
    stet test             # runs the tests, some of them in Chromium
    stet test --scripts   # also runs those in test/, most of which drive Chromium
    stet release          # writes the site to site/dist

## Limits

- A reload clears an arrow that hasn't been submitted, ends any studying, and leaves nothing to undo. The slots that were bought stay open, and the chalk stays.
- Two tabs that save within a few milliseconds may lose a move, since the browser has no lock on that storage.
- If a save fails, the page only gives a notice. The game goes on, but a reload loses the moves that weren't saved, including any that undid chalk.
- If the browser's IndexedDB won't open just after a crash, the moves that the crash took don't come back, and the next move replaces them. Stet waits 20 seconds for it.
- If what's saved is damaged, the diary of moves starts empty.
- A version of the page from before chalk can't read a diary that has any, and takes it for damaged. So reload a tab that's still open on that version before playing in it.

## The rules, and how they're checked

A *move* is buying a slot, chalking, rubbing out, answering, or going on to the next window. The browser saves only moves, in a *diary* of all your games.

A rule is proved only where it says so below. All of the proofs share three gaps:
- They cover what the rules work out, and not the page round them. That a press reaches the right rule, that its result is drawn and worded rightly, and that the diary is saved and read back are only tested. Page tests read the SVG and the figures back, and scripts compare pictures of the page.
- They don't rule out a panic.
- The rules take their sines from a table, rounded to thousandths, so the stripes' speed is now and then rounded to the wrong whole mm/s. A test compares all 36 angles with real sines.

**There's one true motion.**
- Proved: in every puzzle, two of the opening slots have stripes at least 40° apart, and no other arrow on the dial would move the opening slots' stripes exactly as the true one does. Every slot's stripes advance at a third of the sheet's speed or more.
- Proved: all nine patches have different stripe angles, and the directions that any two slots suggest are at least 20° apart. The diagram rounds each suggestion to whole mm/s, which brings some as near as 17°.
- Only tested, in every window of every game: the stripes are wide enough to see, and each suggestion fits on the dial.
- The dealer proposes puzzles, and those angles and speeds are checked on each, as the page runs. That check is proved to accept just the fair ones. That the dealer always finds one is only tested, by dealing all 9,999 games.

**No patch edge or stripe end shows through a slot.** The sheet slides one short stroke and snaps back, and each patch's stripe width is chosen so that the snap can't be seen.
- Proved: whenever the board is down, for any motion and at any time, every slot lies over its own patch and clear of the seams. Each slide takes the sheet just as far as its true velocity says, less one whole stroke at a snap.
- Only tested, in every window of every game: a stroke moves the stripes by a whole number of periods, to within 0.05 mm.
- test/slots_show_only_stripes.mjs compares the slots' pixels with endless stripes that slide at the true velocity. It looks through the stroke, on both sides of the snap, and with the board lowered again. It tries all nine slots of four windows, two of which bring the seams as near as any can, and the help's ribbon. It leaves out a pixel round each slot's outline, and lets a pixel on a stripe's edge be any mix of ink and cloth.
- Only tested: the shutters are closed whenever the board is moving or up, and take no time to close.

**While the board is down, the sheet can be seen only through the open slots,** on any screen and at any zoom. The sheet is cropped to those slots, so none of it is there to show round the board's edge. The same goes for the ribbon in the help.
- A page test reads the crop back on every frame of a lift and a lowering. It's exactly the open slots while the board is down, and there's none otherwise.
- test/sheet_stays_hidden.mjs dyes the sheet black and then white, and no pixel may differ at all, except in an open slot or within a pixel of its outline. It tries random games, purchases and screen sizes, at seven zooms from 25% to 500%, before the answer and with the board lowered again. As the board rises and comes down, the sheet mustn't show in any slot. Set `SEED` to try others.
- test/only_stripes_move.mjs watches game 7 for two seconds on eight screens. With no arrow drawn, only the open slots may change.

**Each extra slot costs exactly one point.** So a window's score can be negative.
- Proved: until the window is answered, asking for a shut slot opens it, and takes exactly one point off the game's score, whatever the answer. Asking for one that's already open, or asking after the answer, changes nothing. No other move opens a slot or lowers the score, and a window that has been answered never changes.
- Proved: the score starts at 0, and is always what the arrows have earned, less the slots bought. A finished game's bill gives each window's miss, aim and slots, and adds up to that score.
- Proved: adding a move to the diary keeps all of the earlier ones, in every game, and a game is restored by playing all of its moves in order. The compiler checks that only `saving.record` writes to the browser's storage.
- Only tested: that a reload or a second tab refunds nothing. The limits above are exceptions.
- Only tested: a tab that has fallen behind drops the move that's made in it, and catches up. It tells that it's behind by counting the moves. It plays on from whatever moves are saved, even if they've replaced its own.
- test/moves_outlast_a_crash.mjs kills the browser three seconds after each kind of move, and finds the move still there.
- Only tested: the figures on the screen and in the copied result. Six whole games, including the best and the worst, are compared with a plain tally at every step.

**No press loses a move that was saved, even just after a crash.** What a crash took comes back a moment after the page opens, and the page draws no game until then. So the first board is always the latest window's.
- Checked on every move: `saving.record` refuses to save before then.
- Only tested: that the page waits long enough. Stet gives no sign when there's nothing to put back, so the page waits for a call of `Storage.get_file`, which Stet answers afterward, though its guides don't promise that. test/early_press_loses_nothing.mjs kills the browser and presses as soon as the board is drawn, at full speed and six times slower. It also makes each kind of move, in the same game and in another, with IndexedDB taking three seconds to open.

**An arrow earns 10 points, less one for each full 5 mm/s that it's out,** and never less than none. The distance from its tip to the true one's is first rounded to a whole number.
- Proved: all of that, and that the first answer adds just those points to the score. A smaller miss never earns less.
- Only tested: turning a drag or a key into an arrow. test/arrow_stays_put.mjs checks that a mouse only moves it while a button is down, even if the page missed the release.

**A slot is blamed just when the arrow earned less than 10.** It's the open slot that drew your arrow the largest part of the way from the truth to what it suggested. That part is how much nearer to the suggestion your arrow ends than the true one does, in percent, rounded up. So it falls again for an arrow that overshoots. If yours ends beyond the line through the suggestion's tip that's square to the way there, the page says "drew you past it" in place of the percentage. A round slot is taken to suggest a motion square to its stripes, and a long one a motion along its length. That's a model of the eye, and yours may differ. If no open slot drew your arrow, it's the one whose stripes your arrow gets most wrong. That goes by their real whole speed and the one that your arrow would give them, as defined below, and the first slot in the diagram's list wins a tie. The diagram then marks the gap from your arrow's tip to that slot's line.
- Proved: a suggestion is square to a round slot's stripes, or along a long slot, and would move the stripes as the truth does, both to within its rounding. Each slot's percentage is as described, and so is whether an arrow is past its suggestion.
- Proved: a slot is blamed just when the arrow earned less than 10, it's an open one, and no open slot has a higher percentage. If they're all 0, it's the first with the largest difference between those two whole speeds. A finished game's bill says "None" just where the aim is 10.
- Only tested: that the bill names the same slot.

**Stripes are never said to move faster than the sheet or the arrow that moves them,** forward or backward. Their *whole speed* is rounded to the nearest mm/s, with halves away from zero, or is the sheet's or the arrow's own printed speed if that's less. Studying, chalk, the diagram and the blame all use it, and so does chalk that was saved earlier. A round slot's suggestion is printed at that speed too. A long slot's has its own, which may well be more than the sheet's, as a barber's pole's is.
- Proved: the whole speed is just as described, for any stripes and any motion. A round slot's suggestion has that speed, and a long slot's has its own, rounded to whole mm/s.

**Each slot's band** holds the arrows that would move its stripes within 15% of their real speed.
- Proved: a band holds those arrows and no others. So the true motion always fits, and an arrow that would stop or reverse a slot's stripes never does.
- Proved: each count under "Arrows that still fit" is of the dial's arrows that lie in all of the bands so far. The counts never rise, and never reach zero.
- Only tested: that no arrow is counted twice.

**Nothing in the diagram hides the area that still fits.** From the second slot on, it's painted white over everything else, with only the two arrows' outlines traced on it. The first slot leaves its whole band, where a good chalk line lies from end to end, so what crosses that shows through faintly. A tag that would touch the area moves outward until it's clear.
- test/fitting_area_shows.mjs reads the area's pixels after each of nine chalked slots, in three windows. They include game 1's first.

**Until the answer, pressing an open slot studies it.** Pressing it again stops, a double click is one press, and buying a slot changes nothing about it. With an arrow, the lights become bars, 60 mm apart, which lie along that slot's stripes and cross at the speed that the arrow would give them. The dial shows that as a whole speed, and a dashed line through the arrow's tip. Studying isn't a move, so it isn't saved.
- Page tests read the bars and the line back, and test/slots_show_only_stripes.mjs finds no bar in any slot. test/double_press_through_chalking.mjs doubles each press, by mouse and by finger.

**Only an open slot can be chalked, and chalk is free.** "Chalk it" keeps the studied speed as the slot's line, in place of any that it had, and "Rub out" removes it. Both are moves, which end the studying and leave the arrow alone. Chalk never opens a slot or changes the score, and it can't change after the answer. The diagram then draws each line at its slot's step, and says what "Aim at my chalk" was worth. A window that ever had chalk gets a † on the bill and in the copied result.
- Proved: until the answer, chalking an open slot gives it the whole speed that the arrow would give its stripes, and rubbing out removes that. Neither changes another line, opens a slot or changes the score. No other move changes chalk, a shut slot never has any, and none changes after the answer.
- Proved: a window starts with no chalk, is marked by its first line, and stays marked. A finished game's bill has each window's mark.
- Only tested: that the buttons end the studying, and give the focus back to the slot.

**"Aim at my chalk" picks the arrow that fits two lines or more best.** That's the one with the least sum of squared differences between each line's speed and the unrounded speed that it would give those stripes. A tie goes to the shortest, then the highest, then the leftmost. It earns 10 if every opening slot is chalked, and every line is at its stripes' real whole speed.
- Proved: all of that, for every puzzle. It chooses among all the arrows on the dial but the one of no length, which can't be submitted.
- Only tested: what the diagram says that your chalk alone would have earned, when a line is wrong or missing.

**Undoing a step puts the arrow or the line back exactly as it was just before.** Until the answer, each press of "Undo" takes back the latest step in this window, however many there are. So does Ctrl+Z or ⌘Z, unless the help is open, and holding those keys down is one press. There's no redo.
- A step is a drag or a tap on the dial, "Aim at my chalk", a run of arrow keys with no other step or undo among them, "Chalk it" or "Rub out". One that leaves the arrow or the line as it found it isn't a step.
- Studying, pausing and buying a slot aren't steps, so they don't end a run of keys, and an undo leaves them as they are. A slot is never refunded, and a window keeps its † even if all of its chalk is undone.
- Whatever moves the arrow during a drag is part of that drag. An undo during a drag ends it, as if it had been let go first.
- A new window, a reload, or another tab's move in this game leaves nothing to undo. A drag that's still under way when that move comes is a step of its own, after it.
- Proved: undoing a drag, a run of keys or "Aim at my chalk" gives the arrow from just before it, and changes nothing else. Undoing a change to a line puts that line back, and changes no other line, nor the arrow or the score. The same holds for each earlier step in turn.
- Proved: what leaves the arrow or the lines as they were isn't a step, and nor is a drag that the browser cancels. An undo never buys a slot or answers.
- Only tested: that the dial, the buttons and the keys report each step, that an undo's move is played, and that the steps are forgotten when they should be. draft.tests compares random steps and undos with a plain list of all that was in sight before each. test/double_press_exceptions.mjs presses "Undo" five times in quick succession, by mouse and by finger.

**After an undo, a reload shows the same lines and the same score.** A line is put back by chalking it again or rubbing it out, which is saved as any chalk is. So undoing needs no new kind of move. In a tab that has fallen behind, "Undo" only catches up. A reload can differ if the save has failed.
- Page tests reload after an undo, including in a tab that has fallen behind, and test/moves_outlast_a_crash.mjs kills the browser after one.

**Until the answer, nothing says whether you're right.** The bars, the lines and "Aim at my chalk" depend only on what you did, and on which way the open slots' stripes lie and advance.
- Proved: the same chalk gives the same lines, and the same arrow from "Aim at my chalk", in any two windows whose open slots' stripes advance in the same directions.
- Only tested: the same steps give the same bars, lines and words in three games whose sheets slide quite differently.

**A round fits a small screen.** From 320 by 550 upright, or from 568 by 320 sideways, the whole board, the whole dial, the score, the studied speed, the three buttons for chalk, "Undo" and "Lift the board" are in sight together. The board is at least 200 pixels wide, the dial's disc 140, and the type on the dial and the diagram at least 10 high. The page scrolls the board into sight whenever it lifts.
- test/round_fits_the_screen.mjs measures all five windows on 138 screens, which include both sides of each breakpoint. Each of those is also tried while studying, with nine lines. That's with the usual text size, and the fonts of the machine that runs it.

**If the browser won't copy the result, a notice gives the link.** On all of those screens, the whole notice, its link and its button are in sight, for a link of up to 200 characters. Trying again adds no second notice, and one for another game's link waits out of sight until the newer one is dismissed.
- test/notice_fits_the_screen.mjs measures it on the same 138 screens, with three lengths of link, and dismisses it by finger on three of them.

**No reload takes away a game that has a move in it.** Once the game on screen has one, the address gets its number, with no extra step for Back. A game that isn't today's offers the link "Play today's game". A page that's left open over midnight keeps its game, and within a minute stops calling it today's and offers the link.
- Page tests reload after midnight, for each way that a game can come by a move, and leave a page open for two midnights.

**A double click or tap is one press, on every button but "Undo",** where both halves count. Presses that begin more than half a second apart are two, and so are two presses of a key, or two clicks that the browser doesn't count as a double one. Nor does the second half do anything to what the first half put under it. The dial takes no press within half a second and 40 pixels of a click on a button, a link or the help's backdrop.
- test/double_press_on_every_button.mjs finds the buttons on each screen, and doubles a press on each, by mouse and by finger. test/double_press_exceptions.mjs tries both sides of the half second, and the Enter key.
- test/double_press_through_a_game.mjs plays a whole game with each such press doubled, by mouse and by finger, on four screens.

**A number always deals the same game.** Saved moves and shared links depend on that.
- Only tested: game.tests has a digest of all five windows of all 9,999 games. If it fails, a change has altered old games. It runs as native code, and test/deals_match_in_javascript.sh runs it again as the page does.
- Page tests reopen two games from moves as the page first saved them, and play on. Those versions saved in an area that a crash can undo. The page starts from what's there and never writes to it, so an older version wouldn't see later moves.

## The code

It's all in site/src. A file's tests and styles are beside it, studying.tests and undoing.tests cover the views that those two join, and whole_game.tests plays the page from start to finish. The scripts in test/ that drive Chromium are in JavaScript, since a page test can't read the screen's pixels, kill the browser, or send a pointer's events one at a time. They find Chromium by `CHROME_PATH`, or as `chromium` on the PATH.

| Files | What they have |
|-|-|
| vector, angle, arrow, slot | Whole-number geometry, and what one slot shows |
| sheet, stage | Where the sheet and the board are at each moment |
| puzzle, level, dealer | What makes a puzzle fair, and dealing one from a game's number |
| round, game, diary | Buying, chalking, answering, scoring, and what's saved |
| chalk, true_chalk | The arrow that fits the chalk best, and the proof that true lines earn 10 |
| draft, exact_undo | The arrow before it's submitted, the steps to undo, and the proofs that undoing is exact |
| narrowing, blame, bill | What the diagram and the last screen say |
| session, second_press | The page's state, and dropping the second half of a double click |
| app, dial_parts, point, wording, and each `_view` | The drawings and their words |

The page uses Stet's look, icons, dialog, toasts, shortcuts and data table. It leaves out two parts that might have fitted. extra/undo swaps whole copies of one value, with redo and a limit on its steps, but here the lines are in a diary that only grows, and have to be put back by a move. widgets/tabs shows one panel at a time, but the diagram's steps add up in one picture, so they're a list of buttons.
