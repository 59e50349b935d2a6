# Under the Rice

This is a game for the browser, about doubling. An elastic chessboard hangs across a palace courtyard with one grain of rice on it, and each twang fills the next square with twice as much as the last. At square 32 the palace is buried. From then on, the only way to see it is to throw everything into the air, which is called a *look*. The 64 courtiers are arranging a giant down there, and each time more of them are watching you.

## Start it and play

You need Stet, whose pages are experimental, and Node 22.15 or later. The page has been tried only in Chromium. Run this in the project's folder:

    stet run --watch

1. Open http://127.0.0.1:8080. The count under the picture says "1 grain".
2. Drag down anywhere on the picture and let go. Or hold the space bar or the down arrow, and release it.
3. The rice flies up and splits. The count says "3 grains", and under it is "Square 2 of 64 holds 2".

Keep throwing. In a look, press a courtier who's watching you, and they join your guest book. When the board is full, throw once more, and the giant offers you a grain for a new game.

## The rules, and what's proved

Each rule is given once, as either proved or only tested. The proofs are about the game's rules and about which code may call what, and they rest on Stet's experimental model of a page. They stop short in three ways:

- Handling the browser's events and frames, painting the canvas, showing words, and reading and writing the saves are only tested.
- They wouldn't catch new code in session.stet that replaces the game or the book by assigning to its var.
- It isn't proved that the page never panics. A sum or an index that the compiler can't prove safe is checked at run time.

### The count

**Proved**

- Each square holds twice the last, the large number is their sum, and both are written with every digit right.
- Letting go leaves the count alone, and time never takes it back or skips a square.

**Only tested**

- The page shows that count through a whole game, and changes it when the grains split. Throws of a full board add no rice.
- The rice outweighs what the plaque, at the top of the page, says it does.

### Pulling and throwing

**Proved**

- A longer hold, or a longer drag in the same window, never pulls less. Another 13 ms or 2 pixels pulls harder, up to the board's full stretch and no further.
- Only lifting a key or a pointer throws the rice, and it throws with just that pull. A pull under 5% throws nothing, and nothing done to the board changes a flight.
- A harder pull keeps the rice overhead for longer, even from a different square once the palace is buried.
- Each square has a deeper full stretch and a longer wobble time than the last, and no flick sinks the board past that stretch.

**Only tested**

- The page measures the hold or the drag, and moves the board to match. A held key is timed in whole frames. Letting go without a throw only shakes the board.
- Escape drops a pull, and so does leaving the window.
- A look lasts from about 0.7 to 4.1 seconds, and waits while the tab is hidden.

### The buried court

**Proved**

- During a look nobody hops, bows or changes place, whatever the clock, your hand or the window does. Nobody is drawn while the rice is down.
- After every look everyone takes a new place, which may be another in the giant, and no two share one.
- Until the board is full, each look has more watchers than the last, and the plaque's words give their number.
- Each courtier counts as watching in some look before the one that fills the board, and in one of any two looks in a row once the giant is awake.

**Only tested**

- The resting rice covers the palace. The courtiers are painted in their places, which are far apart, and those who count as watching are the ones who stare at you.
- The watchers grow from 1 to 48, and the giant opens its eyes once the board is full. Later throws add no watchers.
- Every watcher can be seen. Their faces are counted in all 32 looks in three windows, and their eyes are checked against the board, its cords and the hanging rice.

### Meeting the courtiers

**Proved**

- Only a press or a key picks anyone. That adds them to the guest book just when they're a stranger, they count as watching, and the buried palace's rice is between its split and its fall.
- A meeting adds nobody else, changes nothing in the game, and is followed by a save. Nobody can be in the book twice.

**Only tested**

- Each courtier has a name, an office and a line, which follow the person in every game.
- A press picks the watcher under it. Failing that, it picks the nearest one whose face is within 24 screen pixels, measured to its edge. The press can still become a pull.
- The left and right arrows move a marker among the watchers who are strangers, going round at each end, and Enter picks the marked one.
- A meeting chimes, and puts the name on the plaque. After the landing, the plaque adds the last newcomer's line until the next throw. While the book is empty, the buried palace's plaque says how to meet someone.
- A newcomer glows for the rest of the look, and wears a garland from the next. In the giant their robe is shaded too, so that strangers stand out.
- The awake giant wears a garland, and knows you, in just the looks that begin with all 64 met.

### Greeting a friend

A friend is anyone in the guest book, and it's day until the palace is buried.

**Proved**

- By day only a press greets anyone. It picks only a friend whose face the rice is reckoned not to hide.
- That greeting saves nothing, and leaves the book, the count and any flight as they were.
- Only that friend begins a bow, which ends within a second of the game's clock. A throw clears the greeting.

**Only tested**

- A press picks among the friends as it does among watchers, even while the rice is in the air. Someone who's bowing is picked as if they were upright.
- A face is hidden if it's out of the picture, or its middle is under the rice that fills the courtyard. The board and its heaps don't count as that rice. Every face is pressed in windows of random sizes, on each square at rest and all through a throw.
- A bow plays out even if a throw or another greeting follows it.
- The plaque adds the friend's name, office and line until the next greeting or throw, or starting over.
- In a look, picking a friend is a greeting that only repeats their name, with no glow or bow. Their line is left to the book.
- No greeting makes a sound. So letting go of its press shakes the board with no twang, unless it has become a pull of 5% or more.

### The guest book

**Proved**

- The page erases the book only after a yes to "Start over", and a throw keeps it.
- Apart from erasing it, a tab saves only its own book joined to the saved one. That keeps everyone in either, unless the saved one is marked as erased since.
- Saving the book reaches the storage through just one line, in saved_book.stet, and never calls the code that saves the rice. The same holds the other way round.
- No two portraits have a backdrop of the same color and pattern.

**Only tested**

- The book's button shows once the palace is buried, or anyone has been met. Those met are listed first, and each portrait looks different and never changes.
- Opening the book drops any pull. While it's open nothing pulls the board or meets anyone, and a flight goes on.
- Everyone reaches the save and comes back from it, and a meeting doesn't mark it as erased. "Take the grain" keeps the book, and "Start over" erases it. The rice reads back unchanged after a book of each size is saved.
- Tabs share the book, and each shows the others' meetings as they happen. After "Start over", a tab that's still open empties its book too, and doesn't bring the old one back unless the saved book has also been damaged.
- An old save has an empty book. A saved book that can't be read counts as empty, with no notice, and costs no rice. A tab that's still open puts its own back.

**Taken on trust**

- The proofs can't see which key a line of saving writes. So they trust that the lines in saved_book.stet, saved_rice.stet and sound.stet write only the book, the rice and the muting.
- Whoever is in the saved book is taken to have been met.

### Saving, new games and tabs

**Proved**

- The page starts over only after a yes to its question, or from "Take the grain". That's offered only once a full board has been thrown, and begins a game only if it finds no newer one saved.
- A new game is dated later than both the tab's and the saved one, short of a forged date some 30,000 years ahead.
- The page saves whenever the count grows or the rice lands, unless it finds a newer game saved. What it saves is never behind the count that's shown, never an earlier game than the save that it has just read, and never behind that save in the same game.
- A tab takes up the saved game only if that's newer, and writes nothing as it does. It looks for one at every landing, and otherwise only while its rice is at rest or when you take the grain.

**Only tested**

- A throw is saved as its grains split, even once the board is full. A reload before then takes it back, and a reload after that ends its look early.
- Tabs in the same game play separately, except for the book, and a reload gives the one that has got farther. A yes to "Start over" always begins a new game, from any tab. Three tabs that miss each other's saves are compared with a plain model.
- A tab that hears of a newer game lets any flight play out, and then opens that game as a reload would. Any pull is dropped, and an open book or question stays open. In a tab that missed the news, "Take the grain" does this at once, even in a look, and erases nothing.
- A missing or damaged save gives a game with one grain. That game counts as the earliest, and so does a save with no date. A tab that's still open on a later game replaces either at its next throw.
- If the browser won't save, a notice says so, and play goes on.

### The window, the buttons and the sound

**Proved**

- If your system asks for less motion, the board is worked out to be at rest while nothing holds it, and at the moment that a hand takes hold.

**Only tested**

- With less motion the rice still flies, but nothing hops, bows, wobbles or drifts. The board is painted still while your hand keeps still, even through a landing, and a pull then goes as on a page that has just loaded.
- The picture keeps its size and place through a look, and the whole count and every button show. For that, the footer keeps room for the last square's count from the burial on. On a narrow screen or with enlarged text, it grows as that throw lands, and then not again. This is tried with each count of a look and seven sizes of book, in 20 windows, with and without touch, and with text at 100% to 200%.
- If the window changes during a look, the crowd waits until it's hidden to spread out or close up. Meanwhile the view backs away if it has to, to keep everyone in the picture.
- On an upright screen the rice takes at most a quarter of a look, and the court spreads over the rest.
- By day the plaque hides no rice. It slides out of sight for a throw if the rice has no room to split beside it or below it, and any greeting then shows at the landing. This is tried on two squares, at 117 window sizes from 320 by 280 up.
- The plaque spreads sideways in a look, and for a greeting in a small window. In a short window it then drops its title. It's checked against the watchers' eyes in four looks, at the same 117 sizes.
- Sliding off a button declines it. The space bar then pulls the board, or presses nothing if a dialog is open. To press a button by key, reach it by Tab.
- The layout on phones, where the focus goes, the sun's fading, muting and the choice of notes are tested too, but no test hears the sound.

## Known limits

- A browser has no lock on its storage. If two tabs save within a few milliseconds, one save can be lost until that tab's next throw.
- The notice of a failed save can cover the count, and a "Start over" that can't be saved may not last.
- A tab that has failed to save the book may not show other tabs' meetings until its next throw.
- In windows up to 561 by 320, a greeting can cover faces on the roofs. With enlarged text, the plaque can cover a face in a very short window.
- At 568 by 320 with text at 150%, the buried palace's plaque runs off the right edge.

## Working on it

    stet prove          # proves the claims
    stet test --scripts # runs the tests, many of them in Chromium, in about ten minutes
    stet release        # writes the site to site/dist

The code is in site/src, and its styles are in site/style.css and site/plaque.css.

- rules/ is the game, stage/ works out where everything is, and drawing/ paints it. None of them has any vars or views.
- session.stet holds the game and the book, and saves them through saved_rice.stet and saved_book.stet. tabs.stet acts on other tabs' saves.
- pointer.stet and keys.stet have the handlers, and grip.stet knows which of them holds the board. play.stet adds the sounds to each turn of the game, by way of sound.stet and speaker.stet.
- app.stet has the claims about what any handler may do. The other files beside it are the views, among which buttons.stet keeps the buttons and the game from taking each other's keys.
- testing/ has the tests' shared steps and waits. Its measurements, like the spec functions and the plain numbers in claims, repeat the code's on purpose. test/footer.mjs drives Chromium itself, since a page test can't enlarge the text.

The page uses Stet's look, dialog, tooltips, list keys and icons. It leaves out the shortcuts widget, because a pull needs to know how long a key is held and when it's released. A name isn't a toast, which could cover a watcher, and a portrait isn't an avatar, which has only initials.
