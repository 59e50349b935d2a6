# Reviews

## 2027-01-08, of f89a8de

One bug was found.

### Bug: a press on the rice greets a friend who's buried under it

**Input.** In a 960 by 956 window, have all 64 met and the rice at rest on square 28. (In local storage, set `progress` to `{"throws":27}`, and `book` to `{"met":[0,1,…,63],"edition":0}`.) Press the bare rice at (480, 850), which is 10 pixels above the footer. The nearest face that shows is on a roof, over 450 pixels away.

**The right answer.** Nobody is greeted, and the plaque keeps just its own line. The ticket and README.md both say that a press by day never picks anyone whose face is under the rice that fills the courtyard. That's what happens at squares 25 and 26.

**What it did.** The plaque added "Hiro, Page. Was told to wait here.", though Hiro is deep under the rice and can't be seen. It does the same with only Hiro met (`"met":[59]`).

**How widely.** It happens at squares 27, 28 and 29, in a strip some 20 to 30 pixels deep above the footer. Of 16 presses spread along a line 10 pixels above the footer, between 7 and 14 named someone, at each of 960 by 956, 1366 by 768, 1920 by 1080 and 844 by 390. In the last of those it also happens at square 30, 3 pixels above the footer. It didn't happen at 390 by 800 or 768 by 1024. The count and the book don't change.

### For the owner to decide

None of these is counted as a bug. Each was seen.

1. **Should a finished game in an old tab be able to replace a second game?** Leave tab A open on a full board. In tab B, take the grain and play to square 13. One throw in A then replaces B's save, and B's later throws aren't kept, so reloading B gives the full board. Or press A's "Take the grain", and the save goes back to 1 grain with no question. Neither tab warns of it. This follows from README.md's rules, but with "the farther game is kept", a second game always loses to the first.
2. **Should the player be told of a damaged book?** With the last character cut from a saved book of 64, the page says "Met 0 of 64" and gives no notice. The next meeting saves a book of one. The old text is kept under `book.unread`, but the page doesn't offer it back.
3. **Should a greeting's words show while the plaque is away?** At 1024 by 768, greet a friend during a throw from square 25. No name can be seen until the rice lands. README.md names this gap.
4. **May the plaque cover the top roof in a tiny window?** It hides the faces there after a greeting at 320 by 280, and in a look at 560 by 280 with text at 150%. README.md names both gaps.

### What was tried

The built page was driven in Chromium by mouse, touch and keys, mostly with its frames stepped by hand. Nothing else went wrong in:

- A whole game of 66 throws by the space bar, with each count checked, and all 64 met by the arrows and Enter. Then taking the grain, and playing on.
- Presses along the bottom of the picture at squares 24 to 31 in six windows, apart from the bug. 200 greetings at once, which made no sound. The 64 portraits, by eye.
- Letting go over the footer and outside the window, with two buttons down, and with a second finger. Turning a phone during a look.
- Keys while the book or the question is open, and the space bar after each has closed.
- Two tabs: a meeting while the other has its book open, and starting over during a look. A game that's swept away in one tab comes back at the other's next throw, as README.md says.
- Saves that were cut short, out of range or of the wrong shape, and storage that was full or blocked.

Not tried: other browsers, a real phone, a screen reader, a real context menu, or listening to the sound.

### What the proofs let through

Nine slips were planted together in a copy, and `stet prove` still passed. README.md now says where those proofs stop.

- Greetings: counting nobody as under the rice, greeting a different friend from the one who was picked, a chime on a greeting, and a poke that clears the greeting.
- The book: counting everyone as a watcher when they're picked, leaving one friend out of the saved text, a meeting that other tabs take for an erasure, and a new game that drops friends who weren't yet saved.
- The rice: no save at the split once the board is full.

Existing tests caught the first seven, each planted alone. The eighth wasn't tried against the tests. The ninth was tried only against session.tests, which didn't catch it.
