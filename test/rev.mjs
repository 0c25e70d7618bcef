#!/usr/bin/env node
// Changes the tempo during red's last bar, and measures where the engines' rev ends. Swing mustn't
// bend it.
import assert from "node:assert/strict"
import { runInPage, skipWithoutChromium } from "./support/chromium.mjs"
import { slide } from "./support/controls.mjs"
import { makeDice } from "./support/dice.mjs"
import { isKick } from "./support/kicks.mjs"
import { record } from "./support/studio.mjs"

skipWithoutChromium()

// This runs inside the page. Each change is a time since the rev began, and a tempo.
async function listen({ length, tempo, changes }) {
  let revStart
  const kicks = []

  // Only the rev is let through, which is known by its length, and it goes straight to the left.
  // On the right is its recording, stretched evenly over a bar at the first tempo.
  const { connect } = AudioNode.prototype, { start } = AudioBufferSourceNode.prototype
  AudioBufferSourceNode.prototype.connect = to => to
  AudioBufferSourceNode.prototype.start = function (time) {
    start.call(this, time)
    if (isKick(this)) kicks.push(time)
    if (this.buffer.duration !== 1) return
    revStart = time
    const ears = new ChannelMergerNode(this.context, { numberOfInputs: 2 })
    const even = new AudioBufferSourceNode(this.context, { buffer: this.buffer, playbackRate: tempo / 240 })
    connect.call(this, ears, 0, 0)
    connect.call(even, ears, 0, 1)
    start.call(even, time)
    ears.connect(this.context.destination)
  }

  function onRound(seconds) {
    while (seconds - revStart >= changes[0]?.[0]) slide("Tempo", changes.shift()[1])
  }

  const { left, right, rate } = await record(length, { onRound })
  const revEnd = left.findLastIndex(sample => sample !== 0) / rate
  const isEven = left.every((sample, i) => Math.abs(sample - right[i]) < 0.0001)
  return { revEnd, isEven, downbeat: kicks.find(time => time > revStart) }
}

const cases = [
  { name: "from 70 to 160", tempo: 70, changes: [[0, 160]] },
  { name: "from 160 to 70", tempo: 160, changes: [[0, 70]] },
  { name: "sliding up from 120", tempo: 120, changes: Array.from({ length: 21 }, (_, i) => [i * 0.09, 120 + i]) },
  { name: "at a steady 120", tempo: 120, changes: [] },
  { name: "at a steady 160", tempo: 160, changes: [] },
  { name: "swung at a steady 160", tempo: 160, swing: "-75", changes: [] },
  { name: "swung from 160 to 70", tempo: 160, swing: "-66", changes: [[0.2, 70]] },

  // An edit is heard a quarter of a second on, so this reaches only the ticks where the light is green.
  { name: "in the last half beat", tempo: 160, changes: [[1.05, 70]] },
]

// Then the tempo leaps about all through the bar, from once a second to every round of booking.
const { below, pick } = makeDice(1)
for (const gap of [1, 1 / 2, 1 / 4, 1 / 8, 1 / 16]) {
  const changes = Array.from({ length: 4 / gap }, (_, i) => [i * gap, pick([70, 160, 70 + below(91)])])
  cases.push({ name: `with a leap every ${gap} s`, tempo: 160, changes })
}

for (const { name, tempo, swing = "", changes } of cases) {
  const street = `${tempo}${swing}.midnight.brief.2535453225657643${".closed-0000".repeat(5)}.cart-1111`

  // That's time to pull away, play seven bars, and rev at the slowest tempo.
  const length = Math.ceil(30 * 60 / tempo + 4)
  const { revEnd, isEven, downbeat } =
    await runInPage(`/?street=${street}`, listen, { length, tempo, changes })
  const late = revEnd - downbeat
  assert(Math.abs(late) < 0.03, `${name}, the rev ended ${late.toFixed(3)} s after the downbeat`)
  assert(isEven || changes.length > 0, `${name}, the rev wasn't stretched evenly over its bar`)
}
console.log(`The rev ended on the downbeat in all ${cases.length} cases.`)
