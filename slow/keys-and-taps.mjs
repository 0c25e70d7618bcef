#!/usr/bin/env node
// Holds keys down, taps and scrolls as the music plays in real time, with real input events, and reads
// back when each kick sounds. Without a GPU the page draws slowly, and Chromium then runs nothing but
// input and frames. It needs the machine to itself, so the gate doesn't run it.
import assert from "node:assert/strict"
import { inBrowser } from "../test/support/chromium.mjs"
import { findButton, press } from "../test/support/controls.mjs"
import { listenForKicks } from "../test/support/kicks.mjs"
import { pause } from "../test/support/time.mjs"

const laptop = { width: 1280, height: 800, mobile: false }, phone = { width: 390, height: 844 }

// Like a keyboard or a finger, this doesn't wait for the page.
async function repeat(seconds, perSecond, act) {
  const began = performance.now(), acts = []
  for (let count = 1; count <= seconds * perSecond; count++) {
    acts.push(act())
    await pause(count / perSecond - (performance.now() - began) / 1000)
  }
  await Promise.all(acts)
}

const rightArrow = { key: "ArrowRight", code: "ArrowRight", windowsVirtualKeyCode: 39 }
const letter = key => ({ key, code: `Key${key.toUpperCase()}`, windowsVirtualKeyCode: key.charCodeAt(0) - 32 })

async function hold(tab, key, seconds) {
  const send = (type, autoRepeat) => tab.send("Input.dispatchKeyEvent", { type, autoRepeat, ...key })
  await Promise.all([send("rawKeyDown", false), repeat(seconds, 30, () => send("rawKeyDown", true))])
  await send("keyUp", false)
}

const choose = (tab, selector, value) => tab.run(([selector, value]) => {
  const control = document.querySelector(selector)
  control.focus()
  control.value = value
  for (const name of ["input", "change"]) control.dispatchEvent(new Event(name, { bubbles: true }))
}, [selector, value])

async function playToDownbeat(tab) {
  await tab.run(press, "Turn the light green")
  while (!await tab.run(() => kicks.length > 0 && kicks[0] <= speaker.currentTime)) await pause(0.02)
}

// Lets `perform` play the opening street on a held green. From the first kick to the end, each gap
// between two kicks has to be from `shortest` to `longest`.
function check(name, screen, [shortest, longest], perform) {
  return inBrowser(async (_, openTab) => {
    const tab = await openTab("/", screen)
    await tab.run(listenForKicks)
    await choose(tab, ".settings > :last-child select", "held")
    await perform(tab)
    await pause(2)
    const [kicks, end] = await tab.run(() => [kicks, speaker.currentTime])
    const gaps = kicks.slice(1).map((time, i) => time - kicks[i])
    const report = `${name}: ${kicks.length} kicks, from ${Math.min(...gaps).toFixed(3)} to ${Math.max(...gaps).toFixed(3)} s apart.`
    assert(gaps.every(gap => shortest <= gap && gap <= longest) && end - kicks.at(-1) < longest, report)
    console.log(report)
  })
}

const steady = [0.499, 0.501]

await check("The right arrow held on Tempo", laptop, [0.374, 0.86], async tab => {
  await choose(tab, "[aria-label=Tempo]", 70)
  await playToDownbeat(tab)
  await hold(tab, rightArrow, 3)
  assert.equal(await tab.run(() => document.activeElement.value), "160")

  // The tempo only rises, so a missing kick would show as a longer gap.
  await pause(1)
  const kicks = await tab.run(() => kicks)
  assert(kicks.slice(2).every((time, i) => time - kicks[i + 1] <= kicks[i + 1] - kicks[i] + 0.001), `${kicks}`)
})

await check("Q held, and then Ctrl+Z", laptop, steady, async tab => {
  for (let count = 0; count < 6; count++) await tab.run(press, "Hi-hat, step 1")
  await playToDownbeat(tab)
  await hold(tab, letter("q"), 5)
  await hold(tab, { ...letter("z"), modifiers: 2 }, 5)
  assert(await tab.run(() => findButton("Undo").disabled))
})

await check("Six taps a second on a slow phone", phone, steady, async tab => {
  await tab.send("Emulation.setTouchEmulationEnabled", { enabled: true })
  await tab.send("Emulation.setCPUThrottlingRate", { rate: 3 })
  await playToDownbeat(tab)
  await pause(5)
  const { x, y, width, height } = await tab.run(() => document.querySelector("#dash-0-2").getBoundingClientRect().toJSON())
  await repeat(6, 6, () => Promise.all([
    tab.send("Input.dispatchTouchEvent", { type: "touchStart", touchPoints: [{ x: x + width / 2, y: y + height / 2 }] }),
    tab.send("Input.dispatchTouchEvent", { type: "touchEnd", touchPoints: [] }),
  ]))
  await pause(0.5)
  assert.match(await tab.run(() => localStorage.history), /^37 of 38/)
})

await check("G held from the start", laptop, steady, async tab => {
  await hold(tab, letter("g"), 6)
  assert(await tab.run(() => kicks.length) >= 8, "the music waited for the key to be let go")
})

await check("A swipe down from each slider", phone, steady, async tab => {
  await tab.send("Emulation.setTouchEmulationEnabled", { enabled: true })
  await playToDownbeat(tab)
  for (const slider of ["Tempo", "Volume"]) {
    const { x, y, scrolled } = await tab.run(async label => {
      scrollTo(0, document.body.scrollHeight)
      for (let count = 0; count < 2; count++) await new Promise(requestAnimationFrame)
      const { x, y, height } = document.querySelector(`[aria-label=${label}]`).getBoundingClientRect()
      return { x: x + 4, y: y + height / 2, scrolled: scrollY }
    }, slider)
    let down = 0
    await tab.send("Input.dispatchTouchEvent", { type: "touchStart", touchPoints: [{ x, y }] })
    await repeat(1, 20, () => tab.send("Input.dispatchTouchEvent", { type: "touchMove", touchPoints: [{ x, y: y + (down += 10) }] }))
    await tab.send("Input.dispatchTouchEvent", { type: "touchEnd", touchPoints: [] })
    await pause(1)
    assert(await tab.run(() => scrollY) < scrolled - 100, "the page didn't scroll")
  }
  assert.deepEqual(await tab.run(() => [...document.querySelectorAll(".settings b")].map(it => it.textContent)), ["120 bpm", "85%"])
})
