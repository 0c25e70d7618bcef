#!/usr/bin/env node
// Plays a few walnuts through the built page, and measures the samples that come out of Web Audio.
// Each crack has to come on time and in tune, and be heard just as a wheel is drawn on its walnut.
// The script moves both clocks and renders the sound offline, so a slow machine changes nothing.
import assert from "node:assert/strict"
import { runInPage, skipWithoutChromium } from "./support/chromium.mjs"
import { press } from "./support/controls.mjs"
import { inMono, openStudio, peak } from "./support/studio.mjs"

skipWithoutChromium()

// A cart in the Kick lane, and walnuts on steps 1, 6, 11 and 16, each under a different sign.
const street = "120.midnight.held.0333373333233334" + ".closed-0000".repeat(5) + ".cart-8421"

// `earlierX` is where the wheel is two ticks before. At the first, it's still leaping off the line.
const score = [
  { seconds: 0.625, x: 0, earlierX: -38, note: "E4", hertz: 329.63 },
  { seconds: 1.875, x: 300, earlierX: 270, note: "A5", hertz: 880 },
  { seconds: 3.125, x: 600, earlierX: 570, note: "A4", hertz: 440 },
  { seconds: 4.375, x: 900, earlierX: 870, note: "D5", hertz: 587.33 },
]

// The next lap's first crack is at 4.625 s, so it has been booked by the time of the stop.
const run = { baseLatency: 1 / 32, outputLatency: 3 / 32, step: 1 / 8, stopAt: 4.5, length: 5 }

// This runs inside the page.
async function perform({ baseLatency, outputLatency, step, stopAt, length }) {
  const studio = openStudio({ length, baseLatency, outputLatency })

  // The frames are real, but each is drawn for the studio's time.
  const requestFrame = requestAnimationFrame
  window.requestAnimationFrame = draw => requestFrame(() => draw(performance.now()))

  // The points along the Kick lane's dashes that are as white as a hub, in the picture's units.
  function whitePoints() {
    const canvas = document.querySelector("canvas"), zoom = canvas.width / 1320
    const { data } = canvas.getContext("2d").getImageData(0, 544 * zoom, canvas.width, 1)
    return Array.from({ length: canvas.width }, (_, i) => i)
      .filter(i => Math.min(...data.subarray(4 * i, 4 * i + 3)) > 245)
      .map(i => (i + 0.5) / zoom - 360)
  }

  const frames = []
  press("Turn the light green")
  do {
    await studio.nextRound()
    studio.seconds += step
    await new Promise(requestFrame)
    await new Promise(requestFrame)
    frames.push({ seconds: studio.seconds, white: whitePoints() })
  } while (studio.seconds < stopAt)
  press("Stop the traffic")

  const sound = await studio.render()
  return { frames, rate: sound.rate, samples: inMono(sound) }
}

const { frames, rate, samples } = await runInPage(`/?street=${street}`, perform, run)
const between = (from, to) => samples.slice(Math.round(from * rate), Math.round(to * rate))

// The strongest frequency in the signs' range, to the nearest hertz.
function pitchOf(stretch) {
  let best = { strength: 0 }
  for (let hertz = 250; hertz < 1000; hertz++) {
    let along = 0, across = 0
    stretch.forEach((sample, i) => {
      along += sample * Math.sin(2 * Math.PI * hertz * i / rate)
      across += sample * Math.cos(2 * Math.PI * hertz * i / rate)
    })
    const strength = Math.hypot(along, across)
    if (strength > best.strength) best = { strength, hertz }
  }
  return best.hertz
}

// The middle of all that's white near a point, as the sound for this time leaves the device.
function wheelNear(x, seconds) {
  const frame = frames.find(it => it.seconds === seconds + run.baseLatency + run.outputLatency)
  const white = frame.white.filter(point => Math.abs(point - x) < 200)
  return (white[0] + white.at(-1)) / 2
}

for (const { seconds, x, earlierX, note, hertz } of score) {
  // The compressor looks 6 ms ahead, which delays everything by that much. The crows' wings
  // are heard until 80 ms before the first crack.
  const before = peak(between(seconds - 0.07, seconds))
  const after = peak(between(seconds, seconds + 0.01))
  assert(after > 0.1 && after > 5 * before, `${note} took the level from ${before} to ${after}`)

  const pitch = pitchOf(between(seconds + 0.05, Math.min(seconds + 0.3, run.stopAt)))
  const cents = 1200 * Math.log2(pitch / hertz)
  assert(Math.abs(cents) < 15, `${note} came out at ${pitch} Hz`)

  // The crack's flash is white too, so this also finds the wheel on its way there.
  for (const [time, place] of [[seconds - 0.125, earlierX], [seconds, x]]) {
    const wheel = wheelNear(place, time)
    assert(Math.abs(wheel - place) < 2, `as ${time} s was heard, the wheel was at ${wheel}`)
  }
}

const afterStop = peak(between(4.625, run.length))
assert(afterStop < 0.1, `after the stop, the level reached ${afterStop}`)
console.log(`${score.length} cracks came on time, in tune and under their wheels.`)
