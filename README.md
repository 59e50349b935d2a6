# Under the Rice

An elastic chessboard hangs across a palace courtyard, with one grain of rice on it. Each twang fills the next square with twice as much as the last. Halfway along the board the palace is buried, and the only way to see it is to throw everything into the air. The courtiers are arranging something down there.

Drag down anywhere on the picture and let go. Or hold the space bar or the down arrow, and release it. Escape drops a pull, and so does leaving the window. When the board is full, throw once more.

    stet run --watch    # serves the page
    stet prove          # proves its claims
    stet test           # runs its tests, many of them in Chromium
    stet release        # writes the site to site/dist

It's written in Stet, whose pages are experimental. It needs Node 22.15 or later.

## An open question

**Should a friend bow in a look?** The ticket on greetings calls a repeated name a greeting, which would mean a bow. But the brief says that "once buried, the courtiers move only while hidden", and the ticket doesn't lift that. So the brief is kept: friends bow only by day, and in a look they give their name and keep still.

## Meeting the courtiers

- Each of the 64 has a name, an office and a line, which follow the person in every game.
- In a look, from the split until the rice begins to fall, a press on a watcher meets them. Failing that, it meets the nearest watcher whose face is within 24 screen pixels, measured to its edge. The press can still become a pull.
- The left and right arrows move a marker among the watchers who are strangers, going round at each end, and Enter meets the marked one.
- A meeting chimes, and puts the name on the plaque. That courtier glows for the rest of the look, and wears a garland from the next. In the giant their robe is shaded too, so that strangers stand out. After the landing, the plaque adds the last newcomer's line until the next throw. While the book is empty, the buried palace's plaque says how to meet someone.
- Meeting someone again is a greeting that only repeats their name. There's no sound, glow or bow, and their line is left to the book.
- Everyone watches before the board is full, and in one of any two looks in a row once the giant is awake. In a look that begins with all 64 met, the awake giant wears a garland and knows you.

## Greeting a friend

- A friend is anyone in the guest book. By day, which is until the palace is buried, a press on one greets them, even while the rice is in the air. Failing that, it greets the nearest friend whose face is within 24 screen pixels, measured to its edge. No key greets anyone by day.
- It never picks a stranger, or anyone who has the middle of their face under the rice that fills the courtyard. The board and its heaps don't count as that rice. Someone who's bowing is picked as if they were upright.
- The friend bows, and is upright again within a second. A bow plays out even if a throw or another greeting follows it. If your system asks for less motion, there's no bow.
- The plaque adds their name, office and line until the next greeting or throw, or starting over. In a small window it spreads sideways for them, and in a short one it drops its title. If it has slid away for a throw, they show when the rice lands.
- A greeting makes no sound, so letting go of that press doesn't twang, unless it has become a pull of 5% or more. It still shakes the board.
- Greeting never changes the book, the count or a flight.

## The guest book

- Its button shows once the palace is buried, or anyone has been met. Those met are listed first. Opening it drops any pull. While it's open nothing pulls the board or meets anyone, and a flight goes on.
- Each portrait has a backdrop of its own, which is always the same.
- Each meeting is saved at once, and saving the book never touches the saved rice. An old save has an empty book, and a damaged book costs no rice.
- Tabs share the book, and each shows the others' meetings as they happen.
- "Take the grain" keeps the book, and "Start over" erases it. **A tab that's still open then empties its book too,** and doesn't bring the old one back, unless the saved book has also been damaged. It keeps its own rice, and saves that again at its next throw.

## Its rules, and what's proved

**The count is exact through all sixty-four squares.**
It's proved that each square holds twice the last, that the total is their sum, and that both are written with every digit right. It's proved that letting go leaves the count alone, that time never takes it back or skips a square, and that a flight is of the last filled square for as long as it's in the air. Putting that text on the page is only tested, by playing a whole game against doubling done digit by digit.

**A harder pull always buys a longer look.**
A pull is a whole percentage of the full stretch. It's proved that a longer hold, or a longer drag in the same window, never pulls less, and that 13 ms or 2 pixels more pulls harder, up to the full stretch. It's proved that letting go throws with just that pull, and that nothing done to the board can change a flight. It's proved that a harder pull keeps the rice overhead for strictly longer, even between different squares once the palace is buried. The proofs start from whole pixels and milliseconds. Getting those from the browser's events and frames is only tested, as is how long the palace shows on the canvas.

**Once buried, the courtiers move only while hidden.**
It's proved that nobody then hops or bows, and that their points on the stage depend only on a numbered round and on how widely the crowd is spread. It's proved that neither time, the hand nor a new window size changes either of those during a look, that the round moves on after every look, and that no courtier is drawn while the rice is down. Painting them is only tested: each courtier's outline is compared through four looks, and each is found again after the window is widened or narrowed. That the resting rice covers the palace is only tested too.

**Each time, everyone is somewhere new, and more of them are looking at you.**
It's proved that no courtier keeps a place from one round to the next, that no two share one, and that the stage is given just those courtiers and places. It's proved that each part in their arrangement that's watching goes on watching. For every look until the board is full, it's proved that more are watching than in the last, and that the plaque's words give the number of watchers who are placed on the stage. That different places are far apart is only tested, and so is that each watcher can be seen:

- Staring faces are counted from pixels in all 32 looks, in three windows. In two of those the board is pulled right down.
- It's proved that the board never sinks past its full stretch. That this keeps it and the hanging rice above every watcher's eyes is tested with generated pulls, flicks and pokes. Its cords pass behind the courtiers, and the eyes of those on the roofs are checked with it pulled to each side.
- The plaque is measured against everyone's eyes in four looks, at 117 window sizes from 320 by 280 up, with the browser's usual text size. It has its hint then, and two of those looks are measured again with a name. With larger text it can cover a face in a very short window.

**The game and its save are replaced only on your say-so.**
It's proved, for every handler and task, that the page starts over only after a yes to its question, or from the "Take the grain" button, which is offered only once a full board has been thrown. It's proved that it saves whenever the rice splits or lands, and otherwise only on starting over. It's proved that such a save is behind neither the count that's shown nor the save that it has just read, and that only the code for lifting a key or a pointer throws the rice. These proofs rest on Stet's experimental model of a page. They wouldn't catch new code in session.stet that assigns to its own var. Which events call that code is only tested, as are reading and writing the browser's storage, the notice of a failed save, reloading and two tabs. A save's range is checked when it's read, and a bad one gives a new game.

**Saving the book never touches your saved rice.**
It's proved that saving the book writes nothing to the storage except by `set_slot`, which is one line that sets the book's own slot. The proofs can't see which key a slot writes, so that line is taken on trust, as are the lines that set the slots for the rice and for muting. The compiler keeps each slot out of the others' files, and it's proved that neither save's key is passed to `Storage.set` by the other two. What would still get past is a second slot with that key, or `Storage.set_if_unchanged`, used in `set_slot`, `write_save` or `toggle_sound` itself. A test saves a book of every size, and reads the rice back each time.

**Greeting a friend never changes the book, the count or a flight.**
It's proved that a greeting by day leaves all three as they were, and uses no storage. In a look it's a second meeting, which the next rule covers. It's proved that by day a press picks only a friend whose face is clear of the drift, that greeting them begins a bow for them alone, and that nothing else begins one. It's proved that a bow ends within a second of the game's clock, and that the calm picture has none. It's proved that a press that greets plays no sound as it goes down, and that a throw clears the greeting and a poke doesn't. Which friend a press means is only tested, as are where the drift lies, painting the bow, the plaque's words and the silence on letting go.

**The book gains only someone who was looking at you when you picked them, and holds nobody twice.**
It's proved that picking a courtier adds them exactly when they're a stranger, they're watching, and the buried palace's rice is between its split and its fall. It's proved that this adds nobody else, changes nothing in the game, and is followed by a save. The book has one place for each courtier, and only the handlers for a press and a key can pick anyone. Working out who a press or the marker means is only tested, as are the name, the chime, the glow, the garlands and the book's pages. Whoever is in the saved book is taken on trust.

**Nobody leaves the book unless you say yes to "Start over".**
It's proved, for every handler and task, that the page erases the book only after a yes. It's proved that a throw and a new game keep it. It's proved that taking in the saved book keeps everyone who's in either, unless the saved one has been erased since, and that every other save is of that joint book. As above, this wouldn't catch new code in session.stet that assigns to its own var. Writing the book as text, reading it back and hearing from other tabs are only tested.

**Everyone can be met.**
It's proved that each courtier watches in a look before the one that fills the board, and in one of any two looks in a row once the giant is awake. It's proved that the plaque's words say "It knows you" just when the awake giant is in a look and they're told that the book was full at the throw. Telling them so, and the giant's garland, are only tested.

**Weight deepens the stretch and slows the wobble.**
This is proved of the spring's two settings. Its motion is only tested.

That the plaque hides none of the rice by day is only tested, on two squares at the same 117 window sizes, with a greeting and without. In the smallest of those, up to 561 by 320, a greeting can cover faces on the roofs. It's proved that no two portraits are given the same color and pattern, and that they look different is only tested. The rice's share of a look on a phone, the crowd's spacing there, the sun's fading, dropping a pull, muting, where the focus goes, the choice of notes, the count's fit on small screens and the plaque's comparisons of weight are only tested. No test hears the sound itself. It isn't proved that the page never panics, so a sum or an index that the compiler can't prove safe is checked at run time.

## Where the brief was silent

- The large number is all the rice on the board. It changes when the grains split.
- The board has a full stretch. Dragging past it pulls no harder, and no flick swings it lower. A pull under 5% only shakes it, and so does letting go while the rice is in the air.
- The palace is buried at square 32, where the looks begin. A look lasts from about 0.7 to 4.1 seconds, and waits while the tab is hidden.
- A held key is timed in whole frames.
- On an upright screen the rice takes at most a quarter of a look, and the court spreads over the rest.
- A new place in the giant counts as somewhere new.
- If the window changes during a look, the crowd waits until it's hidden to spread out or close up. Meanwhile the view backs away if it has to, to keep everyone in the picture.
- Before the burial, the plaque slides out of sight for each throw, if the window leaves the rice no room to split beside it or below it.
- During a look the plaque spreads sideways, and in a short window it drops its title, to keep clear of the roofs.
- A court can't supply new watchers for ever. They grow from 1 to 48 over the board's second half, and one last pair of eyes opens when it's full. Later throws add no rice and no watchers.
- A throw is saved as soon as its grains split. A reload before then takes it back, and a reload after that ends its look early. If the browser won't save, a notice says so, and play goes on.
- Two tabs play separately, except for the book, and the game that has got farther is the one that's kept. Starting over erases the save, but a game that's still open in another tab saves itself again at its next throw.
- If your system asks for less motion, the rice still flies, but nothing hops, wobbles or drifts.

## The code

In site/src, rules/ is the game, stage/ works out where everything is, and drawing/ paints it. None of them has any vars or views. session.stet holds the game, its save and the book, saved_book.stet has the book's save, play.stet has the handlers, and app.stet has the claims about what any handler may do. The files beside them are the views and the speaker.

The page uses Stet's look, dialog, tooltips, list keys and icons. It leaves out the shortcuts widget, because a pull needs to know how long a key is held and when it's released. A name isn't a toast, which could cover a watcher, and a portrait isn't an avatar, which has only initials.
