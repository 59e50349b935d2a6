# Under the Rice

An elastic chessboard hangs across a palace courtyard, with one grain of rice on it. Each twang fills the next square with twice as much as the last. Halfway along the board the palace is buried, and the only way to see it is to throw everything into the air. The courtiers are arranging something down there.

Drag down anywhere on the picture and let go. Or hold the space bar or the down arrow, and release it. Escape drops a pull. When the board is full, throw once more.

    stet run --watch    # serves the page
    stet prove          # proves its claims
    stet test           # runs its tests, many of them in Chromium
    stet release        # writes the site to site/dist

It's written in Stet, whose pages are experimental. It needs Node 22.15 or later.

## Its rules, and what's proved

**The count is exact through all sixty-four squares.**
It's proved that each square holds twice the last, that the total is their sum, and that time passing never takes the count back or skips a square. Writing out the digits and showing them are only tested, by playing a whole game against doubling done digit by digit.

**A harder pull always buys a longer look.**
A pull is a whole percentage of the full stretch. It's proved that a harder one keeps the rice overhead for strictly longer, even between different squares once the palace is buried, and that twanging again can't change a flight. Turning a drag or a held key into a pull is only tested, as is how long the palace shows on the canvas.

**Once buried, the courtiers move only while hidden.**
Their places are set by a numbered round. It's proved that time changes the round only when the rice is down over the palace, that it does so after every look, and that nobody hops once buried. That the drawing keeps still during a look, and that the resting rice covers it, are only tested.

**Each time, everyone is somewhere new, and more of them are looking at you.**
It's proved that no courtier keeps a place from one round to the next, and that no two share one. It's proved that each part in their arrangement that's watching goes on watching, and that another joins in for every look until the board is full. Turning places into pixels, the faces that are drawn and the number on the plaque are only tested.

**Weight deepens the stretch and slows the wobble.**
This is proved of the spring's two settings. Its motion is only tested.

The pointer and the keys, saving, muting, the choice of notes, the fit on small screens and the plaque's comparisons of weight are only tested. No test hears the sound itself.

## Where the brief was silent

- The large number is all the rice on the board. It changes when the grains split.
- The board has a full stretch, and dragging past it pulls no harder. A pull under 5% only shakes it, and so does letting go while the rice is in the air.
- The palace is buried at square 32. A look then lasts from about 0.7 to 4.1 seconds, and waits while the tab is hidden.
- A court can't supply new watchers for ever. They grow from 1 to 48 over the board's second half, and one last pair of eyes opens when it's full. Later throws add no rice and no watchers.
- The game is saved at each landing, so a reload takes back a throw that's still in the air. Two tabs play separately, and the last landing is the one that's kept.
- If your system asks for less motion, the rice still flies, but nothing hops, wobbles or drifts.

## The code

In site/src, rules/ is the game, stage/ works out where everything is, and drawing/ paints it. None of them has any vars or views. play.stet holds the state, and the files beside it are the views and the speaker.

The page uses Stet's look, dialog, tooltips and icons. It leaves out the shortcuts widget, because a pull needs to know how long a key is held and when it's released.
