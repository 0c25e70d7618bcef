#!/usr/bin/env node
// Plays the opening street for a minute, through green and red, while its vehicles are changed in
// every way that the page offers. It uses real Web Audio, which throws at a number that it can't
// play. The script moves the clocks, so a slow machine changes nothing.
import assert from "node:assert/strict"
import { runInPage, skipWithoutChromium } from "./support/chromium.mjs"
import { press } from "./support/controls.mjs"
import { makeDice } from "./support/dice.mjs"
import { openStudio } from "./support/studio.mjs"
import { pause } from "./support/time.mjs"

skipWithoutChromium()

// This runs inside the page.
async function meddle(length) {
  const studio = openStudio()

  // Frames are slow to draw without a GPU, so this asks for few of them.
  window.requestAnimationFrame = draw => setTimeout(() => draw(performance.now()), 500)
  window.cancelAnimationFrame = id => clearTimeout(id)

  const mixingNodes = new Set()
  const { connect } = AudioNode.prototype
  AudioNode.prototype.connect = function (to) {
    mixingNodes.add(to)
    return connect.call(this, to)
  }

  // The same edits are made on every run, and New street gets the same seeds.
  const { next, pick } = makeDice(1)
  crypto.getRandomValues = numbers => (numbers.set(numbers.map(next)), numbers)

  const all = selector => [...document.querySelectorAll(selector)]
  const vehicles = () => all(".lane-sign small").map(name => name.textContent).join()
  const isPlaying = () => document.querySelector(".go.stop") !== null

  // Returns the name of the lane or the button that it pressed.
  async function edit() {
    const way = pick(["menu", "menu", "menu", "New street", "Undo", "Redo"])
    if (way !== "menu") {
      press(way)
      return way
    }
    const sign = pick(all(".lane-sign"))
    sign.click()
    await pause(0)
    pick(all(".choice").filter(choice => choice.checkVisibility())).click()
    return sign.querySelector("b").textContent
  }

  const changes = []
  press("Turn the light green")
  do {
    // A page that has stopped playing has no next round.
    await Promise.race([studio.nextRound(), pause(5)])
    studio.seconds += 3 / 16
    const before = vehicles(), way = await edit()
    await pause(0)
    const light = document.querySelector(".caption").className.match(/light-(\w+)/)[1]
    if (vehicles() !== before) changes.push({ way, light })
  } while (studio.seconds < length && isPlaying() && !document.body.innerText.includes("went wrong"))
  const words = document.body.innerText
  return { seconds: studio.seconds, changes, isPlaying: isPlaying(), words, mixerSize: mixingNodes.size }
}

const { seconds, changes, isPlaying, words, mixerSize } = await runInPage("/", meddle, 60)
assert(!words.includes("Something went wrong."), `something went wrong after ${seconds} s`)
assert(isPlaying, `the music stopped after ${seconds} s`)

// The browser works on every node that's connected, and drags if there are too many. This leaves
// room for each sound at each of 16 dashes and 13 forces, however many notes are played.
assert(mixerSize < 1300, `the notes were mixed through ${mixerSize} nodes`)

for (const light of ["green", "red"]) {
  for (const way of ["Hi-hat", "Clap", "Taiko", "Chord", "Bass", "Kick", "New street", "Undo", "Redo"]) {
    const wasTried = changes.some(change => change.way === way && change.light === light)
    assert(wasTried, `${way} changed no vehicle on ${light}`)
  }
}
console.log(`The music played for ${seconds} s, through ${changes.length} changes of vehicle.`)
