#!/usr/bin/env node
// Two fingers on the wall zoom and move the page, and the game can be played while it's zoomed.
import { deepEqual, ok } from "node:assert/strict"
import { setTimeout as sleep } from "node:timers/promises"
import { start } from "./support/chromium.mjs"

const tab = await start({ width: 390, height: 800, isTouch: true })

const view = () => tab.run(() => {
  const { scale: zoom, offsetLeft: left, width, height } = visualViewport
  return { zoom, left, width, height }
})

// Each finger goes from one point to another, all at once.
async function move(paths) {
  for (let step = 0; step <= 10; step++) {
    const touchPoints = paths.map(([from, to], id) => ({
      id, x: from.x + (to.x - from.x) * step / 10, y: from.y + (to.y - from.y) * step / 10,
    }))

    await tab.send("Input.dispatchTouchEvent", { type: step ? "touchMove" : "touchStart", touchPoints })
  }

  // Fingers that rest before they lift don't fling the page.
  await sleep(300)
  await tab.send("Input.dispatchTouchEvent", { type: "touchEnd", touchPoints: [] })
  await sleep(300)
}

async function slide(...fingers) {
  await move(await Promise.all(fingers.map(path => Promise.all(path.map(it => tab.spot(...it))))))
}

await tab.visit("/")
for (const label of ["Houses", "2"]) await tab.click(label)
await slide([[2, 3], [10, 3]])
await tab.click("Erase")

await slide([[5, 3], [3, 3]], [[6, 3], [9, 3]])
const zoomed = await view()
ok(zoomed.zoom > 1.5, `the page's zoom is ${zoomed.zoom}`)
deepEqual(await tab.texts(".length"), ["8"])

await slide([[7, 3], [5, 3]], [[7, 4], [5, 4]])
ok((await view()).left > zoomed.left + 10, "two fingers didn't move the page")
deepEqual(await tab.texts(".length"), ["8"])

await slide([[6, 3], [7, 3]])
deepEqual(await tab.texts(".length"), ["4", "3"])

// Zoomed this far, a question is wider than the screen. A swipe on it reaches the other answer.
await slide([[6, 3], [5, 3]], [[7, 3], [10, 3]])
await tab.run(() => document.querySelector(".saw").click())
await tab.drag(await tab.spot(7, 3))
await tab.waitFor("dialog")
await sleep(500)

const isYesInView = () => tab.run(() => {
  const yes = document.querySelector("dialog .danger").getBoundingClientRect()
  return yes.right <= visualViewport.offsetLeft + visualViewport.width
})

ok(!await isYesInView(), "the page isn't zoomed far enough to try this")
const { width, height } = await view()
const across = [0.9, 0.1].map(share => ({ x: width * share, y: height / 2 }))
for (let swipes = 0; swipes < 4; swipes++) await move([across])
ok(await isYesInView(), "swiping on the question didn't bring its other answer into view")
await tab.kill()
