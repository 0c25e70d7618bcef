#!/usr/bin/env node
// While keys or taps keep coming, a browser that draws slowly runs frames and puts off its timers.
// This script does the same, on a clock of its own, so a slow machine changes nothing.
import assert from "node:assert/strict"
import { inBrowser, skipWithoutChromium } from "./support/chromium.mjs"
import { press } from "./support/controls.mjs"
import { makeDice } from "./support/dice.mjs"
import { listenForKicks } from "./support/kicks.mjs"
import { openStudio } from "./support/studio.mjs"

skipWithoutChromium()

// This runs inside the page. It turns the light green, and then plays each round: it moves the clock
// to `seconds`, presses any `key`, clicks any `button`, and runs just the frame or just the timers.
// It returns the kicks so far, and the leg that was on show after each round.
async function playRounds(rounds) {
  const studio = openStudio(), { setTimeout } = window

  // Frames and timers wait until a round runs them.
  const waiting = { frame: [], timers: [] }
  const settle = () => new Promise(resolve => setTimeout(resolve))
  const realFrame = new Promise(requestAnimationFrame)
  window.requestAnimationFrame = draw => -waiting.frame.push(draw)
  window.setTimeout = wake => -waiting.timers.push(wake)

  // The picture isn't looked at, and would take most of the time.
  HTMLCanvasElement.prototype.getContext = () => null
  await realFrame
  press("Turn the light green")
  await settle()
  const legs = []
  for (const round of rounds) {
    studio.seconds = round.seconds
    if (round.key) document.body.dispatchEvent(new KeyboardEvent("keydown", { bubbles: true, ...round.key }))
    if (round.button) document.querySelector(round.button).click()
    for (const run of waiting[round.runs].splice(0)) run(performance.now())
    await settle()
    legs.push(document.querySelector("[aria-current=step] b").textContent)
  }
  return { kicks: kicks.filter(time => time <= studio.seconds), legs }
}

const play = (address, rounds) => inBrowser(async (_, openTab) => {
  const tab = await openTab(address)
  await tab.run(listenForKicks)
  return tab.run(playRounds, rounds)
})

// A key is held for 5 s, at 20 frames a second.
const held = Array.from({ length: 100 }, (_, i) => ({ seconds: (i + 1) / 20, runs: "frame" }))
const beats = (count, first) => Array.from({ length: count }, (_, beat) => first + beat / 2)
assert.deepEqual((await play("/", held)).kicks, beats(9, 0.625))

// Street A has a kick on every beat, and B has one after each. Their greens last 8 s, as a red does.
const street = kicks => "120.midnight.brief.2535453225657643" + ".scooter-aaaa".repeat(5) + `.cart-${kicks}`
const route = `/?street=A0B0~${street("5555")}~${street("aaaa")}`
const score = [...beats(16, 0.625), ...beats(16, 16.875)]
const turnAt = 12.625, length = 26

const inputs = [
  {}, { key: { key: "q" } }, { key: { key: "z", ctrlKey: true } }, { key: { key: "z", ctrlKey: true, shiftKey: true } },
  { button: "#dash-0-2" }, { button: "#dash-3-9" },
]

// The page is quick or slow, and runs timers, frames or both, in stretches that change with no
// warning. No two rounds are more than a fifth of a second apart.
function drawRounds(seed) {
  const { pick } = makeDice(seed)
  const rounds = []
  for (let time = 0; time < 1000 * length;) {
    const gaps = pick([[16], [200], [16, 50, 120, 200]])
    const kinds = pick([["frame"], ["frame"], ["timers"], ["frame", "timers"]])
    for (const end = time + pick([300, 1000, 4000]); time < end;) {
      time += pick(gaps)
      rounds.push({ seconds: time / 1000, runs: pick(kinds), ...pick(inputs) })
    }
  }
  return rounds.filter(round => round.seconds <= length)
}

// Whatever the browser runs and whatever is pressed, the music is its score, and the page keeps up.
for (const seed of [1, 2, 3, 4]) {
  const rounds = drawRounds(seed), { kicks, legs } = await play(route, rounds)
  assert.deepEqual(kicks, score)
  assert.deepEqual(legs, rounds.map(round => round.seconds < turnAt ? "A" : "B"))
}
console.log("Every kick was on time while the timers were put off.")
