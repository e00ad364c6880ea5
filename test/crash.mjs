#!/usr/bin/env node
// Work that the page has saved outlasts a crash, however soon the page is touched afterward.
import { deepEqual } from "node:assert/strict"
import { setTimeout as sleep } from "node:timers/promises"
import { start } from "./support/chromium.mjs"

const screen = { width: 1280, height: 760 }
const [ctrl, shift] = [2, 8]
let tab = await start(screen)

const slide = async (from, to = from) => tab.drag(await tab.spot(...from), await tab.spot(...to))

async function click(...labels) {
  for (const label of labels) {
    await tab.click(label)

    // The page drops a click that comes too soon on a control that has just appeared under it.
    await sleep(550)
  }
}

// A killed browser loses its last few seconds of localStorage, more or less. So that every run loses
// the same, this is put back to how it was after the first stroke.
const rewind = texts => tab.run(texts => { localStorage.clear(); Object.assign(localStorage, texts) }, texts)

// This runs before the page's own script. It keeps IndexedDB busy, as a slow disk would.
function holdDisk(names) {
  for (const name of names) {
    indexedDB.open(name).onsuccess = ({ target: { result: database } }) => {
      const stores = [...database.objectStoreNames]
      const store = database.transaction(stores, "readwrite").objectStore(stores[0])
      const hold = () => window.isDiskFree ? database.close() : store.count().onsuccess = hold
      hold()
    }
  }
}

async function freeDisk() {
  await tab.run(() => { window.isDiskFree = true })
  await tab.waitFor("main:not([inert])")
  await waitForDisk()
}

// A read of a database waits for the writes that were begun before it.
async function waitForDisk() {
  await sleep(500)
  await tab.run(async () => {
    const result = request => new Promise(resolve => request.onsuccess = () => resolve(request.result))
    for (const { name } of await indexedDB.databases()) {
      const database = await result(indexedDB.open(name)), [store] = database.objectStoreNames
      await result(database.transaction(store).objectStore(store).count())
      database.close()
    }
  })
}

await tab.visit("/")
await slide([3, 4], [4, 4])
await waitForDisk()
const earlier = await tab.run(() => ({ ...localStorage }))
await slide([4, 4], [8, 4])
await click("Cut")
await slide([8, 4])
await click("Make the cut", "Next house")
await slide([2, 3], [10, 3])
await waitForDisk()
await tab.kill()
tab = await start(screen)

const earlySteps = {
  "a click on the wall": () => slide([1.5, 1]),
  "muting": () => click("Mute"),
  "choosing a door": () => click("Houses", "3"),
  "a stroke": () => slide([3, 3], [8, 3]),
  "a cut": async () => {
    await click("Cut")
    await slide([1, 1])
    await click("Make the cut")
  },
  "the keyboard": async () => {
    await tab.run(() => document.querySelector("#board").focus())
    for (const [key, modifiers] of [["a", 0], ["ArrowLeft", shift], ["z", ctrl]]) {
      await tab.send("Input.dispatchKeyEvent", { type: "keyDown", key, modifiers })
    }
  },

  // These reach even a button that's out of a person's reach.
  "every button, and a yes to each question": async () => {
    for (const button of await tab.run(() => [...document.querySelectorAll("main button").keys()])) {
      await tab.run(it => document.querySelectorAll("main button")[it]?.click(), button)
      await sleep(100)
      await tab.run(() => document.querySelector("dialog .danger")?.click())
    }
  },

  // The line from A to B isn't there when this lands, so it isn't meant to rub any of that out.
  "a tap that ends once the work is back": async () => {
    await click("Houses", "2")
    const gap = await tab.spot(5.5, 3)
    await tab.mouse("mousePressed", gap)
    await freeDisk()
    await tab.mouse("mouseReleased", gap)
  },
}

for (const [name, step] of Object.entries(earlySteps)) {
  await tab.visit("/blank", "html")
  await rewind(earlier)
  const databases = await tab.run(async () => (await indexedDB.databases()).map(it => it.name))
  const source = `(${holdDisk})(${JSON.stringify(databases)})`
  const hold = await tab.send("Page.addScriptToEvaluateOnNewDocument", { source })
  await tab.visit("/", "#board")
  await tab.send("Page.removeScriptToEvaluateOnNewDocument", hold)

  // The wall is there, and the latest work isn't back yet.
  deepEqual(await tab.texts(".length"), ["1"], `${name} wasn't early`)
  await step()
  await freeDisk()

  await tab.visit("/")
  await click("Houses")
  const doors = (await tab.texts(".door small")).slice(0, 3)
  await click("2")
  deepEqual(
    { name, doors, lengths: await tab.texts(".length") },
    { name, doors: ["★★★", "To do", "To do"], lengths: ["8"] },
  )
}

await tab.kill()
