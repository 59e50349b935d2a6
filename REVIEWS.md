# Reviews

## 2027-01-08, a second review, of caf7865

Three new bugs were found, and they're listed worst first. The code hasn't changed since the review below, and that review's bug is still there.

To begin on square N, set `progress` in local storage to `{"throws":N-1}`.

### Bug 1: after a pull that begins on "Take the grain", the space bar wipes the game

**Input.** In a 1366 by 768 window, open a finished game, `{"throws":64}`. Press the mouse on "Take the grain", drag down 200 pixels, and let go over the picture. That isn't a click, so nothing happens, and the button shows no focus ring. Now hold the space bar and release it, to throw.

**The right answer.** The rice is thrown, and the count stays 18,446,744,073,709,551,615. The player slid off the button, which declines it, and README.md says that the game and its save are replaced only on their say-so. The same steps from the "Start over" button do throw the rice.

**What it did.** The game started over with no question. The count was 1, the save was `{"throws":0}`, and a reload didn't bring the game back. The book was kept, but the giant is 64 throws away again. A drag by touch doesn't lead to this.

### Bug 2: on a narrow phone, the whole court jumps in the middle of a look

**Input.** On a touch screen of 320 by 568, throw from square 57. In Chromium, turn on its emulation of a phone and of touch. With a mouse, the same window doesn't show it.

**The right answer.** Once the rice is overhead, everyone stays where they are. The brief says that "once buried, the courtiers move only while hidden". README.md lets the view back away if the window changes, but here it doesn't change.

**What it did.** As the grains split, the footer's buttons dropped to a row of their own, and the footer grew from 89 to 135 pixels. In one frame the picture shrank by a tenth, and all 36 watchers' faces jumped by 22 to 31 pixels, just as they could first be pressed. A face there is about 12 pixels wide. The footer stays that tall for the rest of the game.

**How widely.** It's one look in a game. At the usual text size, the footer wraps by square 64 on screens up to 332 pixels wide. With the browser's text enlarged, it reaches ordinary phones:

| Screen | Text | Throw from square | Faces jump by |
|-|-|-|-|
| 360 by 640 | 125% | 54 | 23 to 31 pixels |
| 360 by 640 | 150% | 37 | 30 to 44 |
| 390 by 664 | 150% | 47 | 25 to 39 |
| 412 by 780 | 150% | 54 | 22 to 30 |

### Bug 3: with less motion asked for, a press just after a landing jerks the rice

**Input.** Ask for less motion, and at 1366 by 768 throw from square 60 with a drag of 200 pixels. About 0.3 seconds after the landing, press the picture, and hold the pointer still.

**The right answer.** Nothing moves until the pointer does, which is what happens on a freshly loaded page. README.md says that with less motion "nothing hops, wobbles or drifts".

**What it did.** The ring jumped down 30 pixels in one frame, with the rice around it, and slid back in about a tenth of a second. A press 1 second after the landing jumped it 19 pixels up, and one after 2 seconds, 12 down. It's up to 21 pixels after a throw from square 40, and 9 from square 10. Anyone who throws again promptly will meet it.

### More for the owner to decide

None of these is counted as a bug. Each was seen.

1. **Should a failed "Start over" bring the book back?** With the browser made to refuse every write, sweep away a book of 64. The book empties and the notice shows, but at the next throw the button says "Met 64 of 64" again, with 3 grains. Storage that was merely full didn't do this.
2. **May the notice of a failed save cover the count?** At 390 by 664 it hides the count and the footer's buttons, and at 844 by 340 half of the count. Once it's dismissed, the next throw that fails to save gives no notice.
3. **Should clearing the site's storage erase the book?** With a game open, clear local storage from another tab. The book of 64 is written back at once. README.md says that an open tab puts its book back.

### What was tried

The built page was driven in Chromium, both in real time and with its frames stepped by hand. Nothing else went wrong in:

- Touch screens, whose buttons are larger. Every look from square 32 to past the ending, on 17 screens, with the hint and with a name, had no watcher's eyes under the plaque or off the picture. On four screens with text at 125% and 150%, the plaque hid none either.
- The sound, measured at its output, with the browser's rule against autoplay on. It starts by key and by touch, never neared clipping in 40 quick tries at meeting, and Mute cuts off the gongs.
- Doubled clicks on "Start over" and the book's button, doubled taps on "Start over" in tiny windows, a held Enter, Tab during a held pull, and taking the grain by keyboard.
- Leaving the page during a look and coming back by the Back button, with the book changed meanwhile.
- The portraits in an open book, while another tab's meetings reorder it.
- Whole throws from ten squares, in five windows from 300 by 1400 to 1720 by 360. No part of the canvas was left unpainted.
- 100 throws in a row, over which memory stayed at about 7 MB. The save at the split on a full board, which isn't proved. Forced colors, and the tree that a screen reader is given.

Not tried: other browsers, a real phone, a real screen reader, a real context menu, or hearing the sound.

## 2027-01-08, of f89a8de

One bug was found.

### Bug: a press on the rice greets a friend who's buried under it

**Input.** In a 960 by 956 window, have all 64 met and the rice at rest on square 28. (In local storage, set `progress` to `{"throws":27}`, and `book` to `{"met":[0,1,…,63],"edition":0}`.) Press the bare rice at (480, 850), which is 10 pixels above the footer. The nearest face that shows is on a roof, over 450 pixels away.

**The right answer.** Nobody is greeted, and the plaque keeps just its own line. The ticket and README.md both say that a press by day never picks anyone whose face is under the rice that fills the courtyard. That's what happens at squares 25 and 26.

**What it did.** The plaque added "Hiro, Page. Was told to wait here.", though Hiro is deep under the rice and can't be seen. It does the same with only Hiro met (`"met":[59]`).

**How widely.** It happens at squares 27, 28 and 29, in a strip some 20 to 30 pixels deep above the footer. Of 16 presses spread along a line 10 pixels above the footer, between 7 and 14 named someone, at each of 960 by 956, 1366 by 768, 1920 by 1080 and 844 by 390. In the last of those it also happens at square 30, 3 pixels above the footer. It didn't happen at 390 by 800 or 768 by 1024. The count and the book don't change.

### For the owner to decide

None of these is counted as a bug. Each was seen.

1. **Should a finished game in an old tab be able to replace a second game?** Leave tab A open on a full board. In tab B, take the grain and play to square 13. One throw in A then replaces B's save, and B's later throws aren't kept, so reloading B gives the full board. Or press A's "Take the grain", and the save goes back to 1 grain with no question. Neither tab warns of it. This follows from README.md's rules, but with "the farther game is kept", a second game always loses to the first.
2. **Should the player be told of a damaged book?** With the last character cut from a saved book of 64, the page says "Met 0 of 64" and gives no notice. The next meeting saves a book of one. The old text is kept under `book.unread`, but the page doesn't offer it back.
3. **Should a greeting's words show while the plaque is away?** At 1024 by 768, greet a friend during a throw from square 25. No name can be seen until the rice lands. README.md names this gap.
4. **May the plaque cover the top roof in a tiny window?** It hides the faces there after a greeting at 320 by 280, and in a look at 560 by 280 with text at 150%. README.md names both gaps.

### What was tried

The built page was driven in Chromium by mouse, touch and keys, mostly with its frames stepped by hand. Nothing else went wrong in:

- A whole game of 66 throws by the space bar, with each count checked, and all 64 met by the arrows and Enter. Then taking the grain, and playing on.
- Presses along the bottom of the picture at squares 24 to 31 in six windows, apart from the bug. 200 greetings at once, which made no sound. The 64 portraits, by eye.
- Letting go over the footer and outside the window, with two buttons down, and with a second finger. Turning a phone during a look.
- Keys while the book or the question is open, and the space bar after each has closed.
- Two tabs: a meeting while the other has its book open, and starting over during a look. A game that's swept away in one tab comes back at the other's next throw, as README.md says.
- Saves that were cut short, out of range or of the wrong shape, and storage that was full or blocked.

Not tried: other browsers, a real phone, a screen reader, a real context menu, or listening to the sound.

### What the proofs let through

Nine slips were planted together in a copy, and `stet prove` still passed. README.md now says where those proofs stop.

- Greetings: counting nobody as under the rice, greeting a different friend from the one who was picked, a chime on a greeting, and a poke that clears the greeting.
- The book: counting everyone as a watcher when they're picked, leaving one friend out of the saved text, a meeting that other tabs take for an erasure, and a new game that drops friends who weren't yet saved.
- The rice: no save at the split once the board is full.

Existing tests caught the first seven, each planted alone. The eighth wasn't tried against the tests. The ninth was tried only against session.tests, which didn't catch it.
