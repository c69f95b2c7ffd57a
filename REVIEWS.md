# Reviews

## 9 January 2027, at e50a085

One small bug. I found no wrong score, slot, line or undo.

### What I tried

All of it was on the built page in Chromium, by mouse and by emulated finger.

- About 2,000 random drags, keys, chalkings, undos, purchases, reloads and moves in a second tab, over 75 windows on four screens. After each, I compared the page with a model of my own, and did the same for each window's score, counts and blame, and each bill's points.
- The sheet's measured velocity in game 7, and every slot's distance from the seams, frame by frame, in 100 windows of all five kinds.
- Ctrl+Z with Caps Lock and on Russian, Greek and German keyboards, Enter held down, chalking in the middle of a drag, a broad fingertip, and doubled presses on seven more screens.
- Killing the browser or reloading just after an undo, coming Back to a page that missed a move, storage that's full, blocked or damaged, a tab on an older version, 100,000 saved moves, odd addresses and larger text.

### Bugs

**1. A double click on "Lower the board and look again" leaves the board up.**
- Input: in `?game=7`, drag any arrow, lift the board and wait for it to rise. Double click or double tap near the right end of "Lower the board and look again", with 150 ms between the halves.
- Right answer: the board comes down. README.md says that the second half of a double click or tap does nothing to what the first half put under it, and its only exception is "Undo".
- What it did: the first half put "Raise the board" under the pointer, and the second pressed that. "Pause" and the help's "Take the board away" cancel themselves in the same way. I saw all three by mouse at 1366 by 768, and by finger at 375 by 667.

### For the owner to decide

These are gaps that README.md or a claim allows, and that could hurt a player. You've already accepted the limits behind 1 and 3, but perhaps not these effects.

1. **A failed save.** With storage full, chalk C and then B in game 7, and undo. The screen shows only C, and a reload brings B back, against the ticket's second "must hold". The notice also stays over "Lift the board" and all three buttons for chalk until it's dismissed, on upright phones from 320 by 550 to 390 by 664, and over "Undo" at 568 by 320. Once it's dismissed, later failures give no notice.
2. **A tab that's still on the version from before chalk** (97c1063). In a new tab, chalk two lines in game 7, buy A and answer. Then buy a slot of game 8 in the old tab. Game 7 is back at its start, with the slot refunded, and nothing says so.
3. **One damaged move loses every game,** with no notice. With `{"buy":9}` saved in game 8, the slot that was bought in game 7 is shut again.
4. **An arrow that overshoots a suggestion is said to have fallen short.** In game 7, an arrow 40 left and 78 up goes straight through C's suggestion, and two thirds as far again. The page says that C "drew you 33% of the way there", since the percentage only measures how near the arrow ends.
5. **A slip of the thumb can still cost a point.** Undo doesn't take back buying a slot, which is one tap.
6. **Larger text breaks the small screens.** With the browser's text at 20 pixels, the buttons for chalk are partly or wholly off the screen at 375 by 667, and so is "Lift the board" at 320 by 550 and 568 by 320. At 24 pixels, a page 320 wide also scrolls sideways.
7. **Stripes can be printed as faster than their sheet,** by 1 mm/s, in 44 slots of all the games. In game 248's last window, chalk F with the true arrow, 14 left and 38 down. The diagram says "The sheet: 40 mm/s" and "Its stripes cross at 41 mm/s".
8. **A tab that has fallen behind keeps its move if as many other moves have replaced its own.** A press on slot G in the first window then bought G in the second, which that tab hadn't shown. I only got there by writing the saved moves by hand.

Not counted: Chromium drops a tap that comes within about 0.3 seconds of a fast flick on the dial, even a tap on "Undo". It does the same on a bare page.

## 9 January 2027, a second look, at 6fd900b

Two more bugs, both of which need unusual conditions. The code hasn't changed since the review above, so its findings still stand.

### What I tried

All of it was on the built page in Chromium, where the review above didn't look.

- A whole game by keyboard alone, following the focus. Two fingers on the dial, a long press, and turning the phone or leaving the game in the middle of a drag.
- The site served from a folder, the copied result and its link, a clipboard that refuses, and Back and Forward from the bill and from the help.
- Starting up after a crash: with two tabs, with a second crash, and with a move made at once.
- A script that takes four seconds to arrive, a slow processor, and frames 100 and 400 ms apart.
- The diagram as it's drawn, with all nine slots open, in all 200 windows of games 1 to 40. Every band and suggestion agreed with its patch's stripes and the true arrow, and no tag hid another.
- Dark mode, forced colors, 25 screen sizes with real scroll bars, and double presses that close the help, at six speeds.

### Bugs

**1. After a crash, a move made just as the page appears erases moves that had been saved, even in another game.**
- Input: buy a slot in `?game=8`, and wait six seconds. In `?game=7`, buy A, answer 30 right and 40 up, and go on, in each of the first two windows, for a score of 8. Wait three seconds, and kill the browser. Start it again with its processor slowed six times, open `?game=10`, and press a shut slot as soon as it's drawn.
- Right answer: game 7 is still in window 3, with 8 points, as it is if nothing is pressed that early. README.md says that a move outlasts a kill three seconds later, and none of its limits covers this.
- What it did: game 7 was back in window 1 with a score of 0, and its slots refunded, with no notice. That happened both times that I tried it, and once more with the early press in game 7 itself. The press has to come within about a quarter of a second of the board's appearing. At full speed that's about 50 ms, and my one try lost nothing.

**2. If copying fails at a long address, the notice can't be dismissed on a phone, and covers "Play another game".**
- Input: serve the site so that its address has 46 characters before the `?`. Mine ended in `/games/barber/index.html`. Deny it the clipboard, finish a game at 375 by 667, and tap "Copy result".
- Right answer: the notice shows the whole link and can be dismissed, as it can at a short address.
- What it did: the link ran off the screen, and "Dismiss" was wholly off it, starting 393 pixels from the left. The notice covered all of "Play another game", even with the page scrolled to its end. Waiting 20 seconds, tapping it and swiping it did nothing, and a reload cleared it. It was the same at 320 by 550 and 390 by 664.

### For the owner to decide

1. **On a phone, the diagram's replay is half out of sight.** After "Lift the board", only the top 36% to 49% of its disc shows, on four upright screens from 320 by 550 to 390 by 664, and the blame is further down. The replay doesn't wait, and is over in three seconds. The list under it can still step through it.
2. **Two perfect lines can lose a point, and get a slot blamed.** The 10 is only promised if every opening slot is chalked, which the page doesn't say. In game 2, buy E, and chalk A and E with the true arrow, 64 left and 36 down. "Aim at my chalk" earns 9. The diagram says that both lines have their stripes' speeds, and also "Slot E misled you most". Their stripes are only 10° apart.
3. **At the dial's rim, a fine step can go the wrong way.** With an arrow 100 up, Shift and the right arrow key moves the tip 1 down, and not to the right.
4. **With forced colors, the diagram's legend doesn't tell the arrows apart.** The marks beside "The sheet" and "You" are the same empty box.

Not counted: a tap on the help's backdrop, and another just over half a second later, buys the slot that was under it. That's too slow to call a double tap, and quicker ones bought nothing.
