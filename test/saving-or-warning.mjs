#!/usr/bin/env node
// Makes drawn changes while the room in storage comes and goes. After each, the route and its history
// have to be saved if they fit, and the page has to have warned, just once, of whichever isn't.
import assert from "node:assert/strict"
import { inBrowser, skipWithoutChromium } from "./support/chromium.mjs"
import { makeDice } from "./support/dice.mjs"
import { pause, stopFrames } from "./support/time.mjs"

skipWithoutChromium()

// This runs inside the page. It presses a button, if it can, with room for just `room` characters in
// all. It returns what's then stored, and the warnings that were shown.
async function pressWithRoom({ button, room }) {
  stopFrames()
  const setItem = window.setItem ??= Storage.prototype.setItem
  Storage.prototype.setItem = function (key, text) {
    const size = Object.values({ ...localStorage, [key]: text }).join("").length
    if (size > (room ?? Infinity) && text !== "") throw new DOMException("", "QuotaExceededError")
    setItem.call(this, key, text)
  }

  if (button === "Undo") document.body.dispatchEvent(new KeyboardEvent("keydown", { key: "z", ctrlKey: true, bubbles: true }))
  else document.querySelector(button).click()
  await null
  const toasts = [...document.querySelectorAll(".toast")]
  const warnings = toasts.map(({ textContent: text }) =>
    text.includes("won't save your street") ? "route" : text.includes("Undo will only last") ? "history" : text)
  for (const toast of toasts) toast.querySelector("button").click()
  while (document.querySelector(".toast")) await pause(0.01)
  return { route: localStorage.street, history: localStorage.history, warnings }
}

const street = kicks => "120.midnight.short.2535453225657643.scooter-aaaa.bus-0404.truck-0400.taxi-0909"
  + `.bubble_car-4929.van-${kicks.toString(16).padStart(4, "0")}`

for (const seed of [1, 2, 3]) await inBrowser(async (run, openTab) => {
  const { pick } = makeDice(seed)
  const tab = await openTab("/")

  // The model is each step's kicks and a place among them, and what the page has said isn't saved.
  let steps = [0x1111], at = 0
  const told = new Set()
  const change = dash => steps = [...steps.slice(0, at + 1), steps[at++] ^ 1 << dash]
  const text = () => [`${at} of ${steps.length}`, ...steps.map(street)].join("\n")

  // An Undo with nothing to undo has no history to lose.
  assert.deepEqual((await tab.run(pressWithRoom, { button: "Undo", room: street(0).length })).warnings, [])

  for (let count = 0; count < 60; count++) {
    const dash = pick([1, 2, 3]), isUndo = at > 0 && pick([true, false, false])
    if (isUndo) at -= 1
    else change(dash)

    const route = street(steps[at]), both = route.length + text().length
    const room = pick([route.length - 1, route.length, both - 1, both - 1, both, both + 1000])
    const found = await tab.run(pressWithRoom, { button: isUndo ? "Undo" : `#dash-5-${dash}`, room })
    const lost = room < route.length ? "route" : room < both ? "history" : null
    assert.deepEqual(found.warnings, lost && !told.has(lost) ? [lost] : [], `at change ${count}, with ${lost} lost`)
    if (lost !== "route") assert.deepEqual([found.route, found.history], [route, lost ? "" : text()])
    if (lost !== "route") told.delete("route")
    if (lost) told.add(lost)
    else told.clear()

    // Another tab finds room, and saves a history that this one takes up.
    if (count % 15 === 14) {
      steps = [0x1111, 0x1100 + count], at = 1
      await run("/", ([street, history]) => void Object.assign(localStorage, { street, history }), [street(steps[1]), text()])
      await tab.run(async history => {
        while (localStorage.history !== history) await pause(0.01)
        window.dispatchEvent(new Event("storage"))
      }, text())
      told.clear()
    }
  }
})
console.log("Whatever didn't fit in storage was warned of, once.")
