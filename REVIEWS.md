# Reviews

## 9 January 2027, at e50a085

One small bug. I found no wrong score, slot, line or undo.

### What I tried

All of it was on the built page in Chromium, by mouse and by emulated finger.

- About 2,000 random drags, keys, chalkings, undos, purchases, reloads and moves in a second tab, over 75 windows on four screens. After each, I compared the page with a model of my own, and did the same for each window's score, counts and blame, and each bill's points.
- The sheet's measured velocity in game 7, and every slot's distance from the seams, frame by frame, in 100 windows of all five kinds.
- Ctrl+Z with Caps Lock and on Russian, Greek and German keyboards, Enter held down, chalking in the middle of a drag, a broad fingertip, and doubled presses on seven more screens.
- Killing the browser or reloading just after an undo, coming Back to a page that missed a move, storage that's full, blocked or damaged, a tab on an older version, 100,000 saved moves, odd addresses and larger text.

### Bugs

**1. A double click on "Lower the board and look again" leaves the board up.**
- Input: in `?game=7`, drag any arrow, lift the board and wait for it to rise. Double click or double tap near the right end of "Lower the board and look again", with 150 ms between the halves.
- Right answer: the board comes down. README.md says that the second half of a double click or tap does nothing to what the first half put under it, and its only exception is "Undo".
- What it did: the first half put "Raise the board" under the pointer, and the second pressed that. "Pause" and the help's "Take the board away" cancel themselves in the same way. I saw all three by mouse at 1366 by 768, and by finger at 375 by 667.

### For the owner to decide

These are gaps that README.md or a claim allows, and that could hurt a player. You've already accepted the limits behind 1 and 3, but perhaps not these effects.

1. **A failed save.** With storage full, chalk C and then B in game 7, and undo. The screen shows only C, and a reload brings B back, against the ticket's second "must hold". The notice also stays over "Lift the board" and all three buttons for chalk until it's dismissed, on upright phones from 320 by 550 to 390 by 664, and over "Undo" at 568 by 320. Once it's dismissed, later failures give no notice.
2. **A tab that's still on the version from before chalk** (97c1063). In a new tab, chalk two lines in game 7, buy A and answer. Then buy a slot of game 8 in the old tab. Game 7 is back at its start, with the slot refunded, and nothing says so.
3. **One damaged move loses every game,** with no notice. With `{"buy":9}` saved in game 8, the slot that was bought in game 7 is shut again.
4. **An arrow that overshoots a suggestion is said to have fallen short.** In game 7, an arrow 40 left and 78 up goes straight through C's suggestion, and two thirds as far again. The page says that C "drew you 33% of the way there", since the percentage only measures how near the arrow ends.
5. **A slip of the thumb can still cost a point.** Undo doesn't take back buying a slot, which is one tap.
6. **Larger text breaks the small screens.** With the browser's text at 20 pixels, the buttons for chalk are partly or wholly off the screen at 375 by 667, and so is "Lift the board" at 320 by 550 and 568 by 320. At 24 pixels, a page 320 wide also scrolls sideways.
7. **Stripes can be printed as faster than their sheet,** by 1 mm/s, in 44 slots of all the games. In game 248's last window, chalk F with the true arrow, 14 left and 38 down. The diagram says "The sheet: 40 mm/s" and "Its stripes cross at 41 mm/s".
8. **A tab that has fallen behind keeps its move if as many other moves have replaced its own.** A press on slot G in the first window then bought G in the second, which that tab hadn't shown. I only got there by writing the saved moves by hand.

Not counted: Chromium drops a tap that comes within about 0.3 seconds of a fast flick on the dial, even a tap on "Undo". It does the same on a bare page.
