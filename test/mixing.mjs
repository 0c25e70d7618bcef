#!/usr/bin/env node
// Measures what the mixing desk does with a crack.
import assert from "node:assert/strict"
import { runInPage, skipWithoutChromium } from "./support/chromium.mjs"
import { record } from "./support/studio.mjs"

skipWithoutChromium()

const withTaikoLane = lane =>
  `/?street=120.midnight.held.2535453225657643.closed-0000.closed-0000.${lane}` + ".closed-0000".repeat(3)

// This runs inside the page, and returns the level of each taiko as it reaches the mix.
async function measureTaikos() {
  // A roll's taikos overlap, so the recording becomes one click, and all the others fall silent. It's
  // known by its length, which only the wipers share, and they wait for red.
  const { copyToChannel } = AudioBuffer.prototype
  AudioBuffer.prototype.copyToChannel = function (_, channel) {
    if (this.duration === 0.4) copyToChannel.call(this, Float32Array.of(1), channel, 100)
  }

  // What would go into the mix comes straight out.
  const { connect } = AudioNode.prototype
  AudioNode.prototype.connect = function (to) {
    connect.call(this, to instanceof DynamicsCompressorNode ? this.context.destination : to)
    return to
  }

  const { left, right, rate } = await record(4.5)

  // Ticks are a sixteenth of a second apart, and a click may be spread over two samples.
  const sum = samples => samples.reduce((total, sample) => total + sample, 0)
  const level = tick => Math.hypot(...[left, right].map(ear =>
    sum(ear.subarray(tick * rate / 16, (tick + 1) * rate / 16))))
  return Array.from({ length: 72 }, (_, tick) => level(tick)).filter(it => it > 0)
}

const roll = await runInPage(withTaikoLane("truck-0100"), measureTaikos)
assert.equal(
  roll.map(level => Number((level / roll[0]).toFixed(3))).join(" "),
  "1 0.3 0.35 0.4 0.45 0.5 0.55 0.6 0.65 0.7 0.75 0.8",
)
console.log("Each beat of a roll reached the mix as loud as its axle plays it.")

// This runs inside the page too, with nothing changed. It returns how many times louder the left is
// than the right, over the tenth of a second from each of these times.
async function measureSides(times) {
  const { left, right, rate } = await record(5)
  const level = (ear, time) => Math.hypot(...ear.subarray(time * rate, (time + 0.1) * rate))
  return times.map(time => level(left, time) / level(right, time))
}

const [first, last] = await runInPage(withTaikoLane("cart-8001"), measureSides, [0.625, 4.375])
assert(first > 1.5, `step 1's crack was ${first.toFixed(2)} times as loud on the left`)
assert(1 / last > 1.5, `step 16's crack was ${(1 / last).toFixed(2)} times as loud on the right`)
console.log("Each crack came out on its walnut's side of the street.")
