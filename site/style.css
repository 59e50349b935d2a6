@import "stet/look";
@import "./plaque.css";

@palette { color: #0d7f86 }

:root {
  --ink: #10343f;
  --rice: #fffdf6;
  --yellow: #ffd23f;
  --coral: #ff8570;
  --turquoise: #7fe0d4;
  --font-heading: "Iowan Old Style", "Palatino Linotype", Palatino, Georgia, "DejaVu Serif", serif;
}

main {
  position: relative;
  display: grid;
  grid-template: minmax(0, 1fr) auto / minmax(0, 1fr);
  height: 100dvh;
  background: var(--ink);
  color: var(--rice);
}

main p { margin: 0 }

main > canvas {
  width: 100%;
  height: 100%;
  outline: none;
  cursor: grab;
  touch-action: none;
  user-select: none;
}

canvas.held { cursor: grabbing }

/* ---------- The footer ---------- */

main > footer {
  display: flex;
  align-items: center;
  gap: 18px;
  min-height: 96px;
  padding: 0 24px;
}

.squares {
  display: grid;
  flex: none;
  grid-template: repeat(8, 1fr) / repeat(8, 1fr);
  width: 64px;
  aspect-ratio: 1;
  outline: 2px solid var(--yellow);
}

.squares i { background: #14b3ab }
.squares .dark-square { background: #0d7f86 }
.squares .filled { background: var(--rice) }
.squares .filled.dark-square { background: #dfd2b6 }

.tally {
  flex: 1;
  min-width: 0;
  color: var(--turquoise);
  font-variant-numeric: lining-nums tabular-nums;
}

.total { font: 1.1rem / 1.25 var(--font-heading) }

.total strong, .total::before {
  color: var(--rice);
  font-weight: 700;
  font-size: min(2.4rem, 3.2vw);
}

/* The picture has what the footer leaves, so words that change in a look mustn't size the footer.
   They lie over an unseen copy of the longest that they get. */
[data-longest] { position: relative }
[data-longest]::before { content: attr(data-longest); visibility: hidden }
.total[data-longest]::after { content: " grains"; visibility: hidden }
[data-longest] > span { position: absolute; inset: 0; align-content: center }

.controls { display: flex; align-items: center }
.controls button:enabled { color: var(--rice) }

.book-button { border: 1px solid #0d7f86; font-variant-numeric: tabular-nums }

/* Beside a count of twenty digits, the book's button has to fold into two lines. */
@media (max-width: 900px) {
  .book-button {
    width: 4em;
    padding: 0;
    font-size: 0.75rem;
    line-height: 1.2;
    white-space: normal;
    text-wrap: balance;
  }
}

/* A phone or a short window has a lower footer. */
@media (max-width: 700px) or (max-height: 500px) {
  main > footer {
    gap: 12px;
    min-height: 64px;
    padding: 0 16px;
  }

  .squares { width: 40px }
  #square { font-size: 0.8rem }
}

/* On a phone the count has a line to itself, since it grows to twenty digits. */
@media (max-width: 560px) {
  main > footer {
    flex-wrap: wrap;
    gap: 6px 8px;
    padding: 8px 12px 12px;
  }

  .tally { display: contents }

  .total {
    order: -1;
    width: 100%;
    font-size: 3.6vw;
  }

  .total strong, .total::before { font-size: 4.8vw }
  #square { flex: 1; font-size: 2.9vw }
}

/* ---------- The guest book ---------- */

.book[open] {
  display: flex;
  flex-direction: column;
  gap: 0;
  width: min(62rem, 100% - 16px);
  max-width: none;
  max-height: calc(100dvh - 32px);
  padding: 0;
  overflow: hidden;
  border: 2px solid var(--yellow);
  background: var(--ink);
  color: var(--rice);
}

.book-top {
  display: flex;
  align-items: center;
  justify-content: space-between;
  margin: 0;
  padding: 10px 8px 10px 16px;
  border-bottom: 5px solid var(--coral);
}

.book :is(h2, h3) { margin: 0; color: var(--yellow) }

.book ol {
  display: grid;
  grid-template-columns: repeat(auto-fill, minmax(min(16rem, 100%), 1fr));
  gap: 16px;
  margin: 0;
  padding: 16px;
  overflow-y: auto;
  outline-offset: -2px;
}

.book li {
  display: grid;
  grid-template-columns: 64px 1fr;
  align-items: center;
  gap: 12px;
  margin: 0;
  font-size: 0.95rem;
  line-height: 1.3;
}

.book canvas { width: 64px; background: var(--rice) }
.office { color: var(--turquoise) }

.silhouette {
  height: 64px;
  background: #1d4f5c;
  clip-path: polygon(50% 10%, 90% 90%, 10% 90%);
}
