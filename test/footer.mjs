#!/usr/bin/env node
// The picture keeps its size and place in a look, with the browser's text enlarged too.
import assert from "node:assert/strict"
import { withTab } from "./support/chromium.mjs"

// Runs in the page. Gives the picture's place, and whatever in the footer doesn't wholly show.
function measure() {
  const footer = document.querySelector("main > footer")
  const linesOf = element => {
    const range = document.createRange()
    range.selectNodeContents(element)
    return [...range.getClientRects()]
  }

  const parts = [
    ...[".total", "#square"].map(name => [name, linesOf(footer.querySelector(name))]),
    ...[...footer.querySelectorAll(".squares, button")].map(it => [
      it.ariaLabel ?? it.className,
      [it.getBoundingClientRect(), ...linesOf(it)],
    ]),
  ]

  // A line's box has blank space above and below its letters, so only its middle has to be clear.
  const ink = ({ left, right, top, bottom, height }) =>
    ({ left, right, top: top + height / 5, bottom: bottom - height / 5 })
  const overlap = (a, b) =>
    a.left < b.right - 1 && b.left < a.right - 1 && a.top < b.bottom && b.top < a.bottom
  const { left, top, right, bottom } = footer.getBoundingClientRect()
  const isInside = it =>
    left <= it.left && it.right <= right && top <= it.top && it.bottom <= Math.min(bottom, innerHeight)
  const hidden = parts.filter(([name, boxes]) => {
    const others = parts.filter(it => it[0] !== name).flatMap(it => it[1].map(ink))
    return boxes.map(ink).some(box => !isInside(box) || others.some(it => overlap(box, it)))
  })

  const { x, y, width, height } = document.querySelector("canvas").getBoundingClientRect()
  return {
    picture: `${width} by ${height} at ${x}, ${y}`,
    hidden: hidden.map(it => it[0]),
    total: footer.querySelector("#total").textContent,
    buttons: footer.querySelectorAll("button").length,
  }
}

async function throwWithLargeText(tab) {
  await tab.setScreen({ width: 390, height: 664, textPercent: 150, isTouch: true })
  await tab.openGame(47)
  assert.equal(await tab.run(() => getComputedStyle(document.documentElement).fontSize), "24px")
  const before = await tab.run(measure)
  for (const type of ["keyDown", "keyUp"]) {
    await tab.send("Input.dispatchKeyEvent", { type, key: "ArrowDown" })
  }

  do {
    await tab.run(() => new Promise(requestAnimationFrame))
    assert.equal((await tab.run(measure)).picture, before.picture)
  } while (await tab.run(() => document.querySelector(".looking") !== null))

  const total = "281,474,976,710,655"
  assert.deepEqual(await tab.run(measure), { picture: before.picture, hidden: [], total, buttons: 3 })
}

// Runs in the page. Shows each count that a look can, and then each label of the book's button. It
// saves them as newer games and books from a frame, which the page hears as it would another tab.
async function measureEveryLook() {
  const frame = document.head.appendChild(document.createElement("iframe"))
  const sights = []
  let wake = () => {}
  const observer = new MutationObserver(() => wake())
  observer.observe(document.body, { subtree: true, childList: true, characterData: true })
  const nextChange = () => new Promise(resolve => { wake = resolve })
  async function show(key, value, selector, text) {
    frame.contentWindow.localStorage[key] = JSON.stringify(value)
    while (!document.querySelector(selector).textContent.includes(text)) await nextChange()
    sights.push(measure())
  }

  for (let square = 32; square <= 64; square++) {
    const game = { throws: square - 1, began: ++window.saves }
    await show("progress", game, "#square", `Square ${square} of`)
  }

  for (const count of [1, 9, 10, 11, 44, 64, 0]) {
    const book = { met: [...Array(count).keys()], edition: ++window.saves }
    await show("book", book, ".book-button", `Met ${count} of`)
  }

  observer.disconnect()
  frame.remove()
  return sights
}

// These include both sides of each size at which the style sheet changes the footer.
const windows = [
  [320, 568], [332, 568], [360, 640], [390, 664], [412, 780], [480, 320], [560, 800], [561, 800],
  [568, 320], [667, 375], [700, 900], [701, 900], [768, 1024], [844, 390], [900, 700], [901, 700],
  [932, 430], [1024, 768], [1366, 768], [1920, 1080],
]

async function tryEveryScreen(tab) {
  await tab.openGame(32)
  await tab.run(`() => { window.measure = ${measure}; window.saves = 0 }`)

  // Only the layout matters here, and painting is slow.
  await tab.run(() => { window.requestAnimationFrame = () => 0 })
  const faults = []
  for (const [width, height] of windows) {
    for (const textPercent of [100, 125, 150, 200]) {
      for (const isTouch of [false, true]) {
        await tab.setScreen({ width, height, textPercent, isTouch })
        const sights = await tab.run(measureEveryLook)
        const screen = `${width} by ${height}${isTouch ? " with touch" : ""} at ${textPercent}%`
        const hidden = new Set(sights.flatMap(it => it.hidden))
        if (new Set(sights.map(it => it.picture)).size > 1) faults.push(`${screen} jumps`)
        if (hidden.size > 0) faults.push(`${screen} hides ${[...hidden].join(", ")}`)
        if (sights.some(it => it.buttons !== 3)) faults.push(`${screen} lacks a button`)
      }
    }
  }

  assert(faults.length === 0, `${faults.length} faults:\n${faults.join("\n")}`)
}

await withTab(async tab => {
  await tryEveryScreen(tab)
  await throwWithLargeText(tab)
})
