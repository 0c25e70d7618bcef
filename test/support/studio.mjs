// Plays the built page through real Web Audio, on a clock that the script moves. The sound is
// rendered offline, so a slow machine changes nothing. These run inside the page.
import { press } from "./controls.mjs"
import { stopFrames } from "./time.mjs"

// Stands in for the page's AudioContext, and has that and the page's own clock go by
// `studio.seconds`. It leaves frames and timers to its caller. `length` is how many seconds can be
// rendered. With no `outputLatency`, it's like a browser that doesn't report one.
export function openStudio({ length = 1, baseLatency = 0, outputLatency } = {}) {
  let context, onClockRead = () => {}
  const studio = {
    seconds: 0,

    // The page reads the clock once in each round of booking. One that has stopped never does.
    nextRound: () => new Promise(resolve => onClockRead = resolve),

    async render() {
      const sound = await context.startRendering()
      return { rate: sound.sampleRate, left: sound.getChannelData(0), right: sound.getChannelData(1) }
    },
  }

  const openedAt = Math.ceil(performance.now())
  performance.now = () => openedAt + 1000 * studio.seconds
  window.AudioContext = class extends OfflineAudioContext {
    constructor({ sampleRate }) {
      super(2, length * sampleRate, sampleRate)
      context = Object.assign(this, { baseLatency }, outputLatency && { outputLatency })
    }
    async resume() {}
    get state() { return "running" }
    get currentTime() {
      onClockRead()
      return studio.seconds
    }
  }
  return studio
}

// Turns the light green, plays for `length` seconds as fast as it can with no picture, and returns
// the samples. It calls `onRound` with the time after each round of booking, and stops the traffic
// at `stopAt`.
export async function record(length, { onRound = () => {}, stopAt } = {}) {
  const studio = openStudio({ length }), { setTimeout } = window
  stopFrames()
  window.setTimeout = wake => setTimeout(wake, 0)
  press("Turn the light green")
  for (; studio.seconds < (stopAt ?? length); studio.seconds += 1 / 16) {
    await studio.nextRound()
    onRound(studio.seconds)
  }
  if (stopAt) press("Stop the traffic")
  return studio.render()
}

// What a single loudspeaker would play, as a plain list that can be returned from the page.
export function inMono({ left, right }) {
  return Array.from(left, (sample, i) => (sample + right[i]) / 2)
}

// This one works in a script too.
export function peak(samples) {
  return samples.reduce((most, sample) => Math.max(most, Math.abs(sample)), 0)
}
