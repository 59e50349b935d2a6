#!/usr/bin/env node
// The picture keeps its size and place in a look, with the browser's text enlarged too.
import assert from "node:assert/strict"
import { withTab } from "./support/chromium.mjs"

// Runs in the page. Gives the picture's place, and whatever in the footer doesn't wholly show.
function measure() {
  const footer = document.querySelector("main > footer")
  const linesOf = element => {
    const range = document.createRange()
    range.selectNodeContents(element)
    return [...range.getClientRects()]
  }

  const parts = [
    ...[".total", "#square"].map(name => [name, linesOf(footer.querySelector(name))]),
    ...[...footer.querySelectorAll(".squares, button")].map(it => [
      it.ariaLabel ?? it.className,
      [it.getBoundingClientRect(), ...linesOf(it)],
    ]),
  ]

  // A line's box has blank space above and below its letters, so only its middle has to be clear.
  const ink = ({ left, right, top, bottom, height }) =>
    ({ left, right, top: top + height / 5, bottom: bottom - height / 5 })
  const overlap = (a, b) =>
    a.left < b.right - 1 && b.left < a.right - 1 && a.top < b.bottom && b.top < a.bottom
  const { left, top, right, bottom } = footer.getBoundingClientRect()
  const isInside = it =>
    left <= it.left && it.right <= right && top <= it.top && it.bottom <= Math.min(bottom, innerHeight)
  const hidden = parts.filter(([name, boxes]) => {
    const others = parts.filter(it => it[0] !== name).flatMap(it => it[1].map(ink))
    return boxes.map(ink).some(box => !isInside(box) || others.some(it => overlap(box, it)))
  })

  const { x, y, width, height } = document.querySelector("canvas").getBoundingClientRect()
  return {
    picture: `${width} by ${height} at ${x}, ${y}`,
    hidden: hidden.map(it => it[0]),
    total: footer.querySelector("#total").textContent,
    buttons: footer.querySelectorAll("button").length,
  }
}

async function throwWithLargeText(tab) {
  await tab.setScreen({ width: 390, height: 664, textPercent: 150, isTouch: true })
  await tab.openGame(47)
  assert.equal(await tab.run(() => getComputedStyle(document.documentElement).fontSize), "24px")
  const before = await tab.run(measure)
  for (const type of ["keyDown", "keyUp"]) {
    await tab.send("Input.dispatchKeyEvent", { type, key: "ArrowDown" })
  }

  do {
    await tab.run(() => new Promise(requestAnimationFrame))
    assert.equal((await tab.run(measure)).picture, before.picture)
  } while (await tab.run(() => document.querySelector(".looking") !== null))

  const total = "281,474,976,710,655"
  assert.deepEqual(await tab.run(measure), { picture: before.picture, hidden: [], total, buttons: 3 })
}

await withTab(async tab => {
  await throwWithLargeText(tab)
})
