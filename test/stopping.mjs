#!/usr/bin/env node
// Stops the traffic just before a clap that's already booked. Neither it nor its echo may be heard.
import assert from "node:assert/strict"
import { runInPage, skipWithoutChromium } from "./support/chromium.mjs"
import { peak, record } from "./support/studio.mjs"

skipWithoutChromium()

// A cart in the Clap lane, with one walnut on step 16.
const street = "120.midnight.held.2535453225657643.closed-0000.cart-8000" + ".closed-0000".repeat(4)
const clapAt = 4.375

// This runs inside the page. It returns whether the clap was booked, and the loudest sample in
// either ear over the tenth of a second before it, and from then on.
async function listen({ clapAt, stopAt }) {
  let isBooked = false
  const { start } = AudioBufferSourceNode.prototype
  AudioBufferSourceNode.prototype.start = function (time) {
    isBooked ||= time === clapAt
    start.call(this, time)
  }

  const { left, right, rate } = await record(7, { stopAt })
  const loudest = (from, to) => Math.max(...[left, right].map(ear => peak(ear.subarray(from * rate, to * rate))))
  return { isBooked, before: loudest(clapAt - 0.1, clapAt), after: loudest(clapAt, Infinity) }
}

const played = await runInPage(`/?street=${street}`, listen, { clapAt })
assert(played.isBooked && played.before < 0.1, `the clap wasn't on time: ${JSON.stringify(played)}`)
assert(played.after > 0.3, `the clap only reached ${played.after}`)

const stopped = await runInPage(`/?street=${street}`, listen, { clapAt, stopAt: 4.25 })
assert(stopped.isBooked, "the clap hadn't been booked by the stop")
assert(stopped.after < 0.005, `after the stop, the level reached ${stopped.after}`)
console.log(`The clap reached ${played.after.toFixed(2)}, and after a stop ${stopped.after.toFixed(4)}.`)
