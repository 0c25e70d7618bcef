#!/usr/bin/env node
// While keys or taps keep coming, a browser that draws slowly runs frames and puts off its timers.
// This script does the same, on a clock of its own, so a slow machine changes nothing.
import assert from "node:assert/strict"
import { inBrowser, skipWithoutChromium } from "./support/chromium.mjs"
import { press } from "./support/controls.mjs"
import { makeDice } from "./support/dice.mjs"
import { listenForKicks } from "./support/kicks.mjs"

skipWithoutChromium()

// This runs inside the page. It turns the light green, and then takes each turn: it moves the clock
// to `seconds`, presses any `key`, clicks any `button`, and runs just the frame or just the timers.
// It returns the kicks so far, and the leg that was on show after each turn.
async function takeTurns(turns) {
  let seconds = 0
  const openedAt = Math.ceil(performance.now()), { setTimeout } = window
  const waiting = { frame: [], timers: [] }
  const settle = () => new Promise(resolve => setTimeout(resolve))
  const realFrame = new Promise(requestAnimationFrame)
  performance.now = () => openedAt + 1000 * seconds
  window.requestAnimationFrame = draw => -waiting.frame.push(draw)
  window.setTimeout = wake => -waiting.timers.push(wake)
  window.AudioContext = class extends OfflineAudioContext {
    constructor({ sampleRate }) { super(2, sampleRate, sampleRate) }
    async resume() {}
    get state() { return "running" }
    get baseLatency() { return 0 }
    get currentTime() { return seconds }
  }

  // The picture isn't looked at, and would take most of the time.
  HTMLCanvasElement.prototype.getContext = () => null
  await realFrame
  press("Turn the light green")
  await settle()
  const legs = []
  for (const turn of turns) {
    seconds = turn.seconds
    if (turn.key) document.body.dispatchEvent(new KeyboardEvent("keydown", { bubbles: true, ...turn.key }))
    if (turn.button) document.querySelector(turn.button).click()
    for (const run of waiting[turn.runs].splice(0)) run(performance.now())
    await settle()
    legs.push(document.querySelector("[aria-current=step] b").textContent)
  }
  return { kicks: kicks.filter(time => time <= seconds), legs }
}

const play = (address, turns) => inBrowser(async (_, openTab) => {
  const tab = await openTab(address)
  await tab.run(listenForKicks)
  return tab.run(takeTurns, turns)
})

// A key is held for 5 s, at 20 frames a second.
const held = Array.from({ length: 100 }, (_, i) => ({ seconds: (i + 1) / 20, runs: "frame" }))
const beats = (count, first) => Array.from({ length: count }, (_, beat) => first + beat / 2)
assert.deepEqual((await play("/", held)).kicks, beats(9, 0.625))

// Street A has a kick on every beat, and B has one after each. Their greens last 8 s, as a red does.
const street = kicks => "120.midnight.brief.2535453225657643" + ".scooter-aaaa".repeat(5) + `.cart-${kicks}`
const route = `/?street=A0B0~${street("5555")}~${street("aaaa")}`
const score = [...beats(16, 0.625), ...beats(16, 16.875)]
const turnAt = 12.625, length = 26

const inputs = [
  {}, { key: { key: "q" } }, { key: { key: "z", ctrlKey: true } }, { key: { key: "z", ctrlKey: true, shiftKey: true } },
  { button: "#dash-0-2" }, { button: "#dash-3-9" },
]

// The page is quick or slow, and runs timers, frames or both, in stretches that change with no
// warning. No two turns are more than a fifth of a second apart.
function drawTurns(seed) {
  const { pick } = makeDice(seed)
  const turns = []
  for (let time = 0; time < 1000 * length;) {
    const gaps = pick([[16], [200], [16, 50, 120, 200]])
    const kinds = pick([["frame"], ["frame"], ["timers"], ["frame", "timers"]])
    for (const end = time + pick([300, 1000, 4000]); time < end;) {
      time += pick(gaps)
      turns.push({ seconds: time / 1000, runs: pick(kinds), ...pick(inputs) })
    }
  }
  return turns.filter(turn => turn.seconds <= length)
}

// Whatever the browser runs and whatever is pressed, the music is its score, and the page keeps up.
for (const seed of [1, 2, 3, 4]) {
  const turns = drawTurns(seed), { kicks, legs } = await play(route, turns)
  assert.deepEqual(kicks, score)
  assert.deepEqual(legs, turns.map(turn => turn.seconds < turnAt ? "A" : "B"))
}
console.log("Every kick was on time while the timers were put off.")
