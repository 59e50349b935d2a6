/* The plaque lies over the canvas, and lets a pull through.

   To see what a window gets, read "Always", and then the part for the moment of the game. Those go
   by the header's class, and only "twanging" and "greeted" can apply at once. A window is upright
   at 4 by 5 or narrower, and short at 500 pixels or less. */

/* ---------- Always ---------- */

main > header {
  --yes: ; /* It's empty on purpose. See h1. */
  position: absolute;
  top: 0;
  left: 24px;
  width: min(19rem, 30vw);
  padding: 12px 16px;
  border-bottom: 5px solid var(--coral);
  background: var(--ink);
  pointer-events: none;
}

h1 {
  margin: 0 0 4px;
  color: var(--yellow);
  font-size: 1.5rem;

  /* These two leave the title to screen readers. They're void while their variable is unset, and a
     rule turns them on by `--drop-title: var(--yes)`. */
  position: var(--drop-title) absolute;
  opacity: var(--drop-title) 0;
}

main > header p {
  font-size: 1rem;
  line-height: 1.35;
}

/* This follows the plaque's own line. It's a name, someone's office and line, or a hint. */
.postscript {
  color: var(--turquoise);
  font-size: 0.875rem;
  line-height: 1.35;
}

.gift {
  margin-top: 10px;
  border: 0;
  background: var(--yellow);
  color: var(--ink);
  font-weight: 700;
  pointer-events: auto;
}

/* A phone or a short window has smaller words. */
@media (max-width: 700px) or (max-height: 500px) {
  h1 { font-size: 1.15rem }
  main > header p { font-size: 0.875rem }
}

/* An upright window has sky to spare, so the plaque runs across it. */
@media (max-aspect-ratio: 4 / 5) {
  main > header { left: 0; width: 100% }
}

/* In a tiny window a narrow plaque would hang down over the board, so it's a thin strip. */
@media (max-width: 560px) and (max-height: 500px) and (aspect-ratio > 4 / 5) {
  main > header { --drop-title: var(--yes); left: 0; width: 100%; padding: 6px 10px }
}

/* ---------- twanging: a throw by day ---------- */

/* The plaque is hoisted out of sight if the rice has no room beside it or below it. That's in a
   window that's near square, one that's somewhat wider but not large, and a tiny one. */
@media (2 / 3 < aspect-ratio < 3 / 2)
  or ((2 / 3 < aspect-ratio < 2) and (width < 1200px))
  or ((max-width: 560px) and (max-height: 500px) and (aspect-ratio > 4 / 5)) {
  main > header.twanging { translate: 0 -100% }
}

@media (prefers-reduced-motion: no-preference) {
  main > header { transition: translate 150ms }
}

/* ---------- greeted: a friend's words by day ---------- */

.greeted .postscript { margin-top: 6px }

/* In a small window the resting plaque spreads sideways, to keep clear of the rice and the roofs. */
@media (max-width: 1000px) and (max-height: 800px) and (aspect-ratio > 4 / 5) {
  main > header.greeted:not(.twanging) { left: 0; width: max-content; max-width: 100% }
}

/* With less height, the friend's words take the title's room. */
@media (max-width: 1000px) and (max-height: 600px) {
  main > header.greeted { --drop-title: var(--yes); padding: 3px 10px }
  .greeted .postscript { margin-top: 0 }
}

/* In the very smallest windows, all of the words shrink. */
@media (max-width: 560px) and (max-height: 400px) {
  main > header.greeted :is(p, .postscript) { font-size: 0.75rem; line-height: 1.2 }
}

/* ---------- palace-hidden: the rice is at rest on the buried palace ---------- */

.palace-hidden .postscript:not(:empty) { margin-top: 6px }

/* In a short window, a narrow plaque with a postscript would run into the footer. */
@media (max-height: 500px) {
  main > header.palace-hidden { min-width: min(26rem, 100%) }
}

/* ---------- looking: a throw once the palace is buried ---------- */

/* A name or a hint goes beside the title, so that the plaque gets no taller. */
main > header.looking {
  display: grid;
  grid-template-columns: auto 1fr;
  place-items: baseline start;
  column-gap: 12px;
}

.looking > p, .looking .gift { grid-column: 1 / -1 }
.looking .postscript { grid-area: 1 / 2; justify-self: end }
.looking .name { font: 700 1.15rem / 1 var(--font-heading) }
.looking .hint { display: block; color: inherit; font-size: 0.8rem; line-height: 1.1 }

/* Unless the window is upright, the plaque spreads sideways, to keep clear of the roofs. */
@media (aspect-ratio > 4 / 5) {
  main > header.looking {
    width: max-content;
    min-width: min(19rem, 30vw);
    max-width: calc(100% - 48px);
  }
}

/* A narrow window has no room for a hint beside the title, so the hint stands in for it. */
@media (max-width: 560px) {
  .looking:has(.hint) { --drop-title: var(--yes) }
  .looking .postscript:has(.hint) { grid-area: 2 / span 2; justify-self: start }
}

/* A short window has room for only two lines above the roofs, and the title isn't one of them. */
@media (max-height: 500px) {
  main > header.looking {
    --drop-title: var(--yes);
    left: 0;
    grid-template-columns: 1fr auto;
    align-items: center;
    max-width: 100%;
    padding: 3px 10px;
  }

  .looking > p { grid-area: 1 / 1 }
  .looking .gift { grid-area: 1 / 2; margin-top: 0 }
  .looking .postscript { grid-area: 2 / span 2; justify-self: start }
}
