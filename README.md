# Under the Rice

An elastic chessboard hangs across a palace courtyard, with one grain of rice on it. Each twang fills the next square with twice as much as the last. Halfway along the board the palace is buried, and the only way to see it is to throw everything into the air. The courtiers are arranging something down there.

Drag down anywhere on the picture and let go. Or hold the space bar or the down arrow, and release it. Escape drops a pull, and so does leaving the window. When the board is full, throw once more.

Sliding off a button declines it. The space bar then pulls the board, or presses nothing if a dialog is open. To press a button by key, reach it by Tab.

    stet run --watch    # serves the page
    stet prove          # proves its claims
    stet test --scripts # runs its tests, many of them in Chromium
    stet release        # writes the site to site/dist

It's written in Stet, whose pages are experimental. It needs Node 22.15 or later. The page has been tried only in Chromium.

## Meeting the courtiers

- Each of the 64 has a name, an office and a line, which follow the person in every game.
- In a look, from the split until the rice begins to fall, a press on a watcher meets them. Failing that, it meets the nearest watcher whose face is within 24 screen pixels, measured to its edge. The press can still become a pull.
- The left and right arrows move a marker among the watchers who are strangers, going round at each end, and Enter meets the marked one.
- A meeting chimes, and puts the name on the plaque. That courtier glows for the rest of the look, and wears a garland from the next. In the giant their robe is shaded too, so that strangers stand out. After the landing, the plaque adds the last newcomer's line until the next throw. While the book is empty, the buried palace's plaque says how to meet someone.
- Meeting someone again is a greeting that only repeats their name. There's no sound, glow or bow, and their line is left to the book.
- Everyone watches before the board is full, and in one of any two looks in a row once the giant is awake. In a look that begins with all 64 met, the awake giant wears a garland and knows you.

## Greeting a friend

- A friend is anyone in the guest book. By day, which is until the palace is buried, a press on one greets them, even while the rice is in the air. Failing that, it greets the nearest friend whose face is within 24 screen pixels, measured to its edge. No key greets anyone by day.
- It never picks a stranger, or anyone who has the middle of their face under the rice that fills the courtyard. The board and its heaps don't count as that rice. Someone who's bowing is picked as if they were upright.
- The friend bows, and is upright again within a second. A bow plays out even if a throw or another greeting follows it. If your system asks for less motion, there's no bow.
- The plaque adds their name, office and line until the next greeting or throw, or starting over. In a small window it spreads sideways for them, and in a short one it drops its title. If it has slid away for a throw, they show when the rice lands.
- A greeting makes no sound, so letting go of that press doesn't twang, unless it has become a pull of 5% or more. It still shakes the board.
- Greeting never changes the book, the count or a flight.

## The guest book

- Its button shows once the palace is buried, or anyone has been met. Those met are listed first. Opening it drops any pull. While it's open nothing pulls the board or meets anyone, and a flight goes on.
- Each portrait has a backdrop of its own, which is always the same.
- Each meeting is saved at once, and saving the book never touches the saved rice. An old save has an empty book, and a damaged book costs no rice.
- Tabs share the book, and each shows the others' meetings as they happen.
- "Take the grain" keeps the book, and "Start over" erases it. **A tab that's still open then empties its book too,** and doesn't bring the old one back, unless the saved book has also been damaged.

## Tabs and the save

- Tabs in the same game play separately, except for the book, and the one that has got farther is kept.
- Once you begin a new game in any tab, no earlier game replaces its save. A yes to "Start over" always begins one, from any tab.
- A tab that shows an earlier game takes up the saved one, as a reload would, once its rice is at rest. A flight plays out first, and any pull is then dropped. An open book or question stays open.
- A tab that missed the news does so at its next landing. Its "Take the grain" does so at once, even in a look, and erases nothing.
- The save says when its game began. One that doesn't say counts as the earliest game, and so does the game that a missing or damaged save gives. A tab that's still open on a later game replaces that at its next throw.
- If the browser won't save, a notice says so, and play goes on. **That notice can cover the count,** and **a "Start over" that can't be saved may not last.**
- A browser has no lock on its storage. If two tabs save within a few milliseconds, one save can be lost until that tab's next throw.

## Its rules, and what's proved

These limits apply to every rule below:

- The proofs are about the game's rules, and about which code may call what. They rest on Stet's experimental model of a page.
- Handling the browser's events and frames, painting the canvas, showing words on the page, and reading and writing the saves are only tested.
- The proofs wouldn't catch new code in session.stet that replaces the game or the book by assigning to its var.
- It isn't proved that the page never panics. A sum or an index that the compiler can't prove safe is checked at run time.

**The count is exact through all sixty-four squares.**

- Proved: each square holds twice the last, the total is their sum, and both are written with every digit right. Letting go leaves the count alone, and time never takes it back or skips a square.
- Only tested: that the page shows that count, through a whole game.

**A harder pull always buys a longer look.**

- Proved: a longer hold, or a longer drag in the same window, never pulls less. Another 13 ms or 2 pixels pulls harder, up to the full stretch. Letting go throws with just that pull, and nothing done to the board changes a flight. A harder pull keeps the rice overhead for longer, even from a different square once the palace is buried.
- Only tested: measuring the hold or the drag, and how long the palace shows.

**Once buried, the courtiers move only while hidden.**

- Proved: during a look nobody hops, bows or changes place, whatever the clock, your hand or the window does. They take new places after every look, and none is drawn while the rice is down.
- Only tested: that they're painted in those places, and that the resting rice covers the palace.
- Only tested: that the picture keeps its size and place through a look, and the whole count and every button show. That's tried with each count of a look and seven sizes of book, in 20 windows, with and without touch, and with text at 100% to 200%.

**Each time, everyone is somewhere new, and more of them are looking at you.**

- Proved: nobody keeps a place from one look to the next, and no two share one. Until the board is full, each look has more watchers than the last, and the plaque's words give their number.
- Only tested: that different places are far apart, and that every watcher can be seen. Staring faces are counted in all 32 looks, in three windows. The board, its cords and the hanging rice are checked against the watchers' eyes. So is the plaque, in four looks at 117 window sizes from 320 by 280 up.
- With enlarged text, the plaque can cover a face in a very short window. At 568 by 320 with text at 150%, the buried palace's plaque runs off the right edge.

**The game and its save are replaced only on your say-so, and never by an earlier game.**

- Proved: the page starts over only after a yes to its question, or from "Take the grain", which is offered only once a full board has been thrown, and begins a game only if it finds no newer one saved. Only lifting a key or a pointer throws the rice.
- Proved: the page saves whenever the count grows or the rice lands, unless it finds a newer game saved. What it then saves is never behind the count that's shown, never an earlier game than the save that it has just read, and never behind that save in the same game. A new game is dated later than both the tab's and the saved one, short of a forged date some 30,000 years ahead.
- Proved: a tab takes up the saved game only if that's newer, and writes nothing as it does. It looks for one at every landing, and otherwise only while its rice is at rest or when you take the grain.
- Not proved: the save at the split once the board is full.
- Only tested: that no key presses a button that you slid off. So are reloading, hearing of another tab's save, dropping the pull then, the notice of a failed save, and that a damaged save gives a new game. Three tabs that miss each other's saves are compared with a plain model.

**Saving the book never touches your saved rice.**

- Proved: saving the book writes to the storage only through one line, in `set_slot`, and never calls the code that saves the rice.
- Taken on trust: that this line writes only the book. Likewise, that `write_save` writes only the rice, and `toggle_sound` only the muting. The proofs can't see which key those lines write.
- Only tested: that the rice reads back unchanged after a book of each size is saved.

**Greeting a friend never changes the book, the count or a flight.**

- Proved: a greeting by day leaves all three as they were, and saves nothing. Only a friend can be greeted, only they begin a bow, and it ends within a second of the game's clock. A throw clears the greeting. In a look, a greeting is a second meeting, which the next rule covers.
- Only tested: which friend a press greets, that a greeting is silent, that its words stay until the next greeting or throw, and that asking for less motion stops the bow.

**Nobody under the rice is greeted.**

- Proved: a press by day picks only a friend whose face the rice is reckoned not to hide.
- Only tested: that reckoning. Every face is pressed in windows of random sizes, on each square at rest and all through a throw, and has to answer just when it's in the picture and clear of the rice.

**The book gains only someone who was looking at you when you picked them, and holds nobody twice.**

- Proved: only a press or a key picks anyone. That adds them just when they're a stranger, they count as watching, and the buried palace's rice is between its split and its fall. It adds nobody else, changes nothing in the game, and is followed by a save. Nobody can be in the book twice.
- Only tested: that those who count as watching are the ones who stare at you, and who a press or the marker means. So are the name, the chime, the glow, the garlands and the book's pages.
- Taken on trust: whoever is in the saved book.

**Nobody leaves the book unless you say yes to "Start over".**

- Proved: the page erases the book only after a yes, and a throw keeps it. Joining a tab's book to the saved one keeps everyone in either, unless the saved one is marked as erased since. Apart from erasing it, a tab saves only that joint book.
- Only tested: that "Take the grain" keeps the book, that everyone reaches the save and comes back from it, and that a meeting doesn't mark it as erased.
- A saved book that can't be read counts as empty, with no notice. A tab that's still open puts its own back.

**Everyone can be met.**

- Proved: each courtier counts as watching in some look before the one that fills the board, and in one of any two looks in a row once the giant is awake.
- Only tested: that the giant knows you, and wears its garland, in just the looks that begin with all 64 met.

**Weight deepens the stretch and slows the wobble.**

- Proved: each square has a deeper full stretch and a longer wobble time than the last, and the board never sinks past its full stretch.
- Only tested: how the board moves.

**With less motion asked for, nothing moves until you pull.**

- Proved: the board that's worked out for less motion is at rest while nothing holds it, and at the moment that a hand takes hold.
- Only tested: that it stays so while the hand keeps still, even through a landing, that a pull then goes as on a page that has just loaded, and that it's this board that's painted.

**No two portraits are alike.**

- Proved: no two backdrops have the same color and pattern.
- Only tested: that the portraits look different.

**The rest is only tested.** That includes the layout on phones and small screens, the sun's fading, dropping a pull, muting, where the focus goes and the plaque's comparisons of weight. The choice of notes is tested, but no test hears the sound. That the plaque hides no rice by day is tested on two squares, at the same 117 window sizes. In windows up to 561 by 320, a greeting can cover faces on the roofs.

## Where the brief was silent

- The large number is all the rice on the board. It changes when the grains split.
- The board has a full stretch. Dragging past it pulls no harder, and no flick swings it lower. A pull under 5% only shakes it, and so does letting go while the rice is in the air.
- The palace is buried at square 32, where the looks begin. A look lasts from about 0.7 to 4.1 seconds, and waits while the tab is hidden.
- A held key is timed in whole frames.
- On an upright screen the rice takes at most a quarter of a look, and the court spreads over the rest.
- A new place in the giant counts as somewhere new.
- If the window changes during a look, the crowd waits until it's hidden to spread out or close up. Meanwhile the view backs away if it has to, to keep everyone in the picture.
- Before the burial, the plaque slides out of sight for each throw, if the window leaves the rice no room to split beside it or below it.
- From the burial on, the footer keeps room for the last square's count. On a narrow screen, or with enlarged text, it grows as that throw lands, and then not again.
- During a look the plaque spreads sideways, and in a short window it drops its title, to keep clear of the roofs.
- A court can't supply new watchers for ever. They grow from 1 to 48 over the board's second half, and one last pair of eyes opens when it's full. Later throws add no rice and no watchers.
- A throw is saved as soon as its grains split. A reload before then takes it back, and a reload after that ends its look early.
- If your system asks for less motion, the rice still flies, but nothing hops, wobbles or drifts.

## The code

In site/src, rules/ is the game, stage/ works out where everything is, and drawing/ paints it. None of them has any vars or views. session.stet holds the game, its save and the book, saved_book.stet has the book's save, play.stet has the handlers, and app.stet has the claims about what any handler may do. buttons.stet keeps a pointer from focusing a button. The files beside them are the views and the speaker. test/footer.mjs drives Chromium itself, since a page test can't enlarge the text.

The page uses Stet's look, dialog, tooltips, list keys and icons. It leaves out the shortcuts widget, because a pull needs to know how long a key is held and when it's released. A name isn't a toast, which could cover a watcher, and a portrait isn't an avatar, which has only initials.
