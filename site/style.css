@import "stet/look";

@palette { color: #0d7f86 }

:root {
  --ink: #10343f;
  --rice: #fffdf6;
  --yellow: #ffd23f;
  --coral: #ff8570;
  --turquoise: #7fe0d4;
  --font-heading: "Iowan Old Style", "Palatino Linotype", Palatino, Georgia, "DejaVu Serif", serif;
}

main {
  position: relative;
  display: grid;
  grid-template: minmax(0, 1fr) auto / minmax(0, 1fr);
  height: 100dvh;
  background: var(--ink);
  color: var(--rice);
}

main > canvas {
  width: 100%;
  height: 100%;
  outline: none;
  cursor: grab;
  touch-action: none;
  user-select: none;
}

canvas.held { cursor: grabbing }

/* The plaque lies over the canvas, and lets a pull through. */
main > header {
  position: absolute;
  top: 0;
  left: 24px;
  width: min(19rem, 30vw);
  padding: 12px 16px;
  border-bottom: 5px solid var(--coral);
  background: var(--ink);
  pointer-events: none;
}

h1 {
  margin: 0 0 4px;
  color: var(--yellow);
  font-size: 1.5rem;
}

main p { margin: 0 }

main > header p {
  font-size: 1rem;
  line-height: 1.35;
}

.greeting {
  color: var(--turquoise);
  font-size: 0.875rem;
  line-height: 1.35;
}

.buried .greeting:not(:empty), .greeted .greeting { margin-top: 6px }

/* In a look, a name or a hint goes beside the title, so that the plaque gets no taller. */
main > header.looking {
  display: grid;
  grid-template-columns: auto 1fr;
  place-items: baseline start;
  column-gap: 12px;
}

.looking > p, .looking .gift { grid-column: 1 / -1 }
.looking .greeting { grid-area: 1 / 2; justify-self: end }
.greeting .name { font: 700 1.15rem / 1 var(--font-heading) }
.greeting .hint { display: block; color: inherit; font-size: 0.8rem; line-height: 1.1 }

.gift {
  margin-top: 10px;
  border: 0;
  background: var(--yellow);
  color: var(--ink);
  font-weight: 700;
  pointer-events: auto;
}

.controls button:enabled { color: var(--rice) }

main > footer {
  display: flex;
  align-items: center;
  gap: 18px;
  min-height: 96px;
  padding: 0 24px;
}

.squares {
  display: grid;
  flex: none;
  grid-template: repeat(8, 1fr) / repeat(8, 1fr);
  width: 64px;
  aspect-ratio: 1;
  outline: 2px solid var(--yellow);
}

.squares i { background: #14b3ab }
.squares .dark-square { background: #0d7f86 }
.squares .filled { background: var(--rice) }
.squares .filled.dark-square { background: #dfd2b6 }

.tally {
  flex: 1;
  min-width: 0;
  color: var(--turquoise);
  font-variant-numeric: lining-nums tabular-nums;
}

.total { font: 1.1rem / 1.25 var(--font-heading) }

.total strong, .total::before {
  color: var(--rice);
  font-weight: 700;
  font-size: min(2.4rem, 3.2vw);
}

/* The picture has what the footer leaves, so words that change in a look mustn't size the footer.
   They lie over an unseen copy of the longest that they get. */
[data-longest] { position: relative }
[data-longest]::before { content: attr(data-longest); visibility: hidden }
.total[data-longest]::after { content: " grains"; visibility: hidden }
[data-longest] > span { position: absolute; inset: 0; align-content: center }

.controls { display: flex; align-items: center }

.book-button { border: 1px solid #0d7f86; font-variant-numeric: tabular-nums }

.book[open] {
  display: flex;
  flex-direction: column;
  gap: 0;
  width: min(62rem, 100% - 16px);
  max-width: none;
  max-height: calc(100dvh - 32px);
  padding: 0;
  overflow: hidden;
  border: 2px solid var(--yellow);
  background: var(--ink);
  color: var(--rice);
}

.book-top {
  display: flex;
  align-items: center;
  justify-content: space-between;
  margin: 0;
  padding: 10px 8px 10px 16px;
  border-bottom: 5px solid var(--coral);
}

.book :is(h2, h3) { margin: 0; color: var(--yellow) }

.book ol {
  display: grid;
  grid-template-columns: repeat(auto-fill, minmax(min(16rem, 100%), 1fr));
  gap: 16px;
  margin: 0;
  padding: 16px;
  overflow-y: auto;
  outline-offset: -2px;
}

.book li {
  display: grid;
  grid-template-columns: 64px 1fr;
  align-items: center;
  gap: 12px;
  margin: 0;
  font-size: 0.95rem;
  line-height: 1.3;
}

.book canvas { width: 64px; background: var(--rice) }
.office { color: var(--turquoise) }

.silhouette {
  height: 64px;
  background: #1d4f5c;
  clip-path: polygon(50% 10%, 90% 90%, 10% 90%);
}

/* Beside a count of twenty digits, the book's button has to fold into two lines. */
@media (max-width: 900px) {
  .book-button {
    width: 4em;
    padding: 0;
    font-size: 0.75rem;
    line-height: 1.2;
    white-space: normal;
    text-wrap: balance;
  }
}

/* An upright screen has sky to spare, so the plaque runs across it. */
@media (max-aspect-ratio: 4 / 5) {
  main > header {
    left: 0;
    width: 100%;
  }
}

@media (max-width: 700px) or (max-height: 500px) {
  h1 { font-size: 1.15rem }
  main > header p { font-size: 0.875rem }

  main > footer {
    gap: 12px;
    min-height: 64px;
    padding: 0 16px;
  }

  .squares { width: 40px }
  #square { font-size: 0.8rem }
}

/* In a tiny window a narrow plaque would hang down over the board, and a wide one fills the sky. */
@media (max-width: 560px) and (max-height: 500px) and (aspect-ratio > 4 / 5) {
  main > header { left: 0; width: 100%; padding: 6px 10px }
  main > header.twanging { translate: 0 -100% }
  h1 { position: absolute; opacity: 0 }
}

/* By day the plaque is hoisted for each throw, unless the rice has room beside it or below it. */
@media (2 / 3 < aspect-ratio < 3 / 2) or ((2 / 3 < aspect-ratio < 2) and (width < 1200px)) {
  main > header.twanging { translate: 0 -100% }
}

@media (prefers-reduced-motion: no-preference) {
  main > header { transition: translate 150ms }
}

/* During a look the plaque spreads sideways, to keep clear of the courtiers on the roofs. */
@media (aspect-ratio > 4 / 5) {
  main > header.looking {
    width: max-content;
    min-width: min(19rem, 30vw);
    max-width: calc(100% - 48px);
  }
}

/* In a small window it does so for a greeting too, and in a short one it drops its title. */
@media (aspect-ratio > 4 / 5) and (max-width: 1000px) and (max-height: 800px) {
  main > header.greeted:not(.twanging) {
    left: 0;
    width: max-content;
    max-width: 100%;
  }
}

@media (max-width: 1000px) and (max-height: 600px) {
  main > header.greeted { padding: 3px 10px }
  .greeted h1 { position: absolute; opacity: 0 }
  .greeted .greeting { margin-top: 0 }
}

@media (max-width: 560px) and (max-height: 400px) {
  main > header.greeted :is(p, .greeting) { font-size: 0.75rem; line-height: 1.2 }
}

/* A narrow window has no room for both, so there the hint stands in for the title. */
@media (max-width: 560px) {
  .looking:has(.hint) h1 { position: absolute; opacity: 0 }
  .looking .greeting:has(.hint) { grid-area: 2 / span 2; justify-self: start }
}

/* A short window has room for only two lines above them, so the title is left to screen readers. */
@media (max-height: 500px) {
  main > header.looking {
    left: 0;
    grid-template-columns: 1fr auto;
    align-items: center;
    max-width: 100%;
    padding: 3px 10px;
  }

  /* Over the buried palace, a narrow plaque with a greeting would run into the footer. */
  main > header.buried { min-width: min(26rem, 100%) }

  .looking h1 { position: absolute; opacity: 0 }
  .looking > p { grid-area: 1 / 1 }
  .looking .gift { grid-area: 1 / 2; margin-top: 0 }
  .looking .greeting { grid-area: 2 / span 2; justify-self: start }
}

/* On a phone the count has a line to itself, since it grows to twenty digits. */
@media (max-width: 560px) {
  main > footer {
    flex-wrap: wrap;
    gap: 6px 8px;
    padding: 8px 12px 12px;
  }

  .tally { display: contents }

  .total {
    order: -1;
    width: 100%;
    font-size: 3.6vw;
  }

  .total strong, .total::before { font-size: 4.8vw }
  #square { flex: 1; font-size: 2.9vw }
}
