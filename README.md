# Behind the Barber's Window

A game about the illusion that makes a barber's pole seem to climb. A patchwork of stripes slides behind a board, and every slot suggests a different direction. Work out which way it's really going.

1. Drag an arrow on the dial, or use the arrow keys. Lights drift over the board at your arrow's velocity, to compare with the stripes.
2. If you're in doubt, press a shuttered slot to open it, for one point.
3. Lift the board. A diagram replays how each slot narrowed the possibilities, and names the one that misled you most.

A game is five windows. Each day has its own, and `?game=123` opens any of 9,999, so a friend can play the one that you did. The browser keeps your moves.

It's written in Stet, whose pages are experimental, and has only been tried in Chromium. It needs Node 22.15 or later.

    stet run --watch      # serves it at http://127.0.0.1:8080
    stet prove            # proves the claims
    stet test             # runs the tests, some of them in Chromium
    stet test --scripts   # also runs those in test/, which compare Chromium's pixels
    stet release          # writes the site to site/dist

## The rules, and how they're checked

The proofs are about the rules' code, and don't rule out a panic. No claim covers a view, so all that's drawn is only tested, by page tests that read the SVG and the figures back, and by scripts that compare pictures of the page.

**There's one true motion.**
- Proved: in every puzzle, two of the opening slots have stripes at least 40° apart, and no other arrow on the dial would move the opening slots' stripes exactly as the true one does. All nine patches have different stripe angles, and no two slots suggest directions less than 20° apart.
- The dealer proposes puzzles until one passes a check of those angles. That it always finds one is only tested, by dealing all 9,999 games.

**No patch edge or stripe end shows through a slot.** The sheet slides one short stroke and snaps back, and each patch's stripe width is chosen so that the snap can't be seen.
- Proved: whenever the board is down, for any motion and at any time, every slot lies over its own patch and clear of the seams.
- Only tested: that the snap is invisible, that the stripes fill their patches, and that the shutters are closed whenever the board is moving or up.

**While the board is down, the sheet can be seen only through the open slots,** on any screen and at any zoom. The sheet is cropped to those slots, so none of it is there to show round the board's edge. The same goes for the ribbon in the help. None of this is proved.
- A page test reads the crop back on every frame of a lift and a lowering. It's exactly the open slots while the board is down, and there's none otherwise.
- test/sheet_stays_hidden.mjs dyes the sheet black and then white, and no pixel may differ at all, except in an open slot or within a pixel of its outline. It tries random games, purchases and screen sizes, at seven zooms from 25% to 500%, before the answer and with the board lowered again. Set `SEED` to try others.
- test/only_stripes_move.mjs watches game 7 for two seconds on six screens. With no arrow drawn, only the open slots may change.

**Each extra slot costs exactly one point.** So a window's score can be negative.
- Proved: opening a slot takes exactly one point off that window, whatever the answer. Asking for one that's already open, or asking after the answer, changes nothing. A window that has been answered never changes.
- Only tested: adding up the game's total, and that a reload or a second tab refunds nothing.

**An arrow earns 10 points, less one for each full 5 mm/s that it's out.** The distance from its tip to the true one's is first rounded to a whole number.
- Proved: it earns from 0 to 10, it earns 10 just when it's under 5 out, and a smaller miss never earns less.
- Only tested: measuring the miss, and the steps in between.

**The slot that misled you most** is the one that drew your arrow the largest part of the way from the truth to what it suggested. A round slot is taken to suggest a motion square to its stripes, and a long one a motion along its length. That's a model of the eye, and yours may differ.
- Proved: the blamed slot is open, and no open slot pulled harder. A slot is blamed just when your arrow is nearer to some open slot's suggestion than the truth is, so an exact answer blames none.
- Only tested: working out the suggestions, and the percentages between 0 and 100.

**Each slot's band** holds the arrows that would move its stripes within 15% of their real speed.
- Proved: the true motion fits every slot.
- Only tested: the bands' widths, and the counts of arrows that are left.

## The code

It's all in site/src. A file's tests and styles are beside it. The scripts in test/ are in JavaScript, since a page test can't read the screen's pixels. They find Chromium by `CHROME_PATH`, or as `chromium` on the PATH.

| Files | What they have |
|-|-|
| vector, angle, arrow, slot | Whole-number geometry, and what one slot shows |
| sheet, stage | Where the sheet and the board are at each moment |
| puzzle, level, dealer | What makes a puzzle fair, and dealing one from a game's number |
| round, game, diary | Buying, answering, scoring, and what's saved |
| narrowing, blame, bill | What the diagram and the last screen say |
| session | The page's state |
| app, dial_parts, point, wording, and each `_view` | The drawings and their words |

Saved moves and shared links depend on what a number deals, so a change to the dealer changes old games.

The page uses Stet's look, icons, dialog, toasts and data table. It leaves out two parts that might have fitted. widgets/shortcuts is for a page's commands, and the only keys here belong to the dial while it has the focus. widgets/tabs shows one panel at a time, but the diagram's steps add up in one picture, so they're a list of buttons.
