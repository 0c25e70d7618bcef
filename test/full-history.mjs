#!/usr/bin/env node
// Fills the history, and then the browser's real storage. Each `run` below is a new visit.
import assert from "node:assert/strict"
import { inBrowser, skipWithoutChromium } from "./support/chromium.mjs"
import { findButton } from "./support/controls.mjs"
import { stopFrames } from "./support/time.mjs"

skipWithoutChromium()

// This runs inside the page. It presses a button until it's greyed out or has been pressed `most`
// times, and returns the street that's saved after each press.
async function pressRepeatedly({ label, most }) {
  stopFrames()
  const button = findButton(label)
  const streets = []
  while (streets.length < most && !button.disabled) {
    button.click()
    await null
    streets.push(localStorage.street)
  }
  return streets
}

// So does this, which leaves room for just `spare` more characters.
function fillStorage(spare = 0) {
  localStorage.filler = ""
  for (let size = 2 ** 23; size >= 1; size /= 2) {
    try { localStorage.filler += "x".repeat(size) } catch {}
  }
  localStorage.filler = localStorage.filler.slice(spare)
}

const sixOf = vehicle => "120.midnight.short.2535453225657643" + `.${vehicle}-0101`.repeat(6)

// This is done with one street, and with the largest route.
const largest = "A0B0C0D0E0F0A1B1C1D1E1F1A2B2C2D2" + `~${sixOf("bubble_car").replace("120", "120-66")}`.repeat(6)
for (const route of [null, largest]) await inBrowser(async run => {
  if (route) await run("/", code => { localStorage.street = code }, route)
  const made = await run("/", pressRepeatedly, { label: "New street", most: 1005 })
  const kept = made.filter((street, i) => street !== made[i - 1]).slice(-1001)
  const undone = await run("/", pressRepeatedly, { label: "Undo", most: 2000 })
  assert.deepEqual(undone, kept.slice(0, 1000).reverse())
  assert.deepEqual(await run("/", pressRepeatedly, { label: "Redo", most: 2000 }), kept.slice(1))
})

// One street is shorter than any new one and the other longer, so either write may be refused.
for (const vehicle of ["bus", "bubble_car"]) {
  await inBrowser(async run => {
    await run("/", street => { localStorage.street = street }, sixOf(vehicle))
    const [tapped] = await run("/", pressRepeatedly, { label: "Kick, step 2", most: 1 })
    await run("/", fillStorage)
    const [replaced] = await run("/", pressRepeatedly, { label: "New street", most: 1 })
    assert.notEqual(replaced, tapped, "with no room for its history, the street wasn't saved")
    assert.deepEqual(await run("/", pressRepeatedly, { label: "Undo", most: 1 }), [])
  })
}

// With room for the new street but not for its history, the page says how long Undo will last.
for (const isFull of [true, false]) await inBrowser(async (run, openTab) => {
  const tab = await openTab("/")
  const pressOnce = label => tab.run(pressRepeatedly, { label, most: 1 })
  await pressOnce("Kick, step 2")
  const [mine] = await pressOnce("Clap, step 2")
  if (isFull) await tab.run(fillStorage, 40)
  const replaced = await pressOnce("New street")
  const toasts = await tab.run(() => [...document.querySelectorAll(".toast")].map(it => it.textContent))
  assert.deepEqual(toasts.map(text => text.includes("Undo will only last until you leave")), isFull ? [true] : [])
  assert.deepEqual(await pressOnce("Undo"), [mine])
  assert.deepEqual(await pressOnce("Redo"), replaced)
  await tab.close()
  assert.deepEqual(await run("/", () => [localStorage.street]), replaced)
  assert.deepEqual(await run("/", pressRepeatedly, { label: "Undo", most: 1 }), isFull ? [] : [mine])
})

// Make this mine needs 132 characters for the history, and then 42 for the street.
await inBrowser(async run => {
  const saved = () => [localStorage.street, localStorage.history]
  await run("/", street => { localStorage.street = street }, sixOf("bus"))
  await run("/", pressRepeatedly, { label: "Kick, step 2", most: 1 })
  const before = await run("/", saved)
  for (const spare of [0, 150, 200]) {
    await run("/", fillStorage, spare)
    await run(`/?street=${sixOf("bubble_car")}`, pressRepeatedly, { label: "Make this mine", most: 1 })
    if (spare < 174) assert.deepEqual(await run("/", saved), before)
  }
  assert.equal((await run("/", saved))[0], sixOf("bubble_car"))
  assert.deepEqual(await run("/", pressRepeatedly, { label: "Undo", most: 1 }), [before[0]])
})
console.log("1,000 steps outlasted the page, and the street was saved when they had no room.")
