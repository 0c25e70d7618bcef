#!/usr/bin/env node
// Checks the layouts in a browser that has container style queries, and in one that ignores them.
// A page test can't take them away.
import assert from "node:assert/strict"
import { test } from "node:test"
import { inBrowser, skipWithoutChromium } from "./support/chromium.mjs"
import { findButton } from "./support/controls.mjs"
import { stopFrames } from "./support/time.mjs"

skipWithoutChromium()

// This runs inside the page. To an older browser, style() is a function that it has never heard of.
function ignoreStyleQueries() {
  for (const sheet of document.querySelectorAll("style")) {
    sheet.textContent = sheet.textContent.replace(/@container[^{]*/g, query => query.replaceAll("style(", "unheard-of("))
  }
}

// This runs inside the page.
function measure() {
  const box = element => element.getBoundingClientRect().toJSON()
  const boxes = selector => [...document.querySelectorAll(selector)].map(box)
  const tempo = document.querySelector("[aria-label=Tempo]")
  return {
    screen: { width: innerWidth, height: innerHeight },
    pageWidth: document.documentElement.scrollWidth,
    street: boxes("canvas")[0],
    dashes: boxes(".dashes button"),
    tools: ["New street", "Sweep up", "Undo", "Redo", "Share", "Help"].map(findButton).map(box),
    start: box(findButton("Turn the light green")),
    callRed: box(findButton("Call red")),
    tempo: box(tempo),
    tempoColumn: box(tempo.closest("label")),
  }
}

// This runs inside the page.
function measureEverything() {
  return [...document.querySelectorAll("main, main *")].map(element => {
    const { x, y, width, height } = element.getBoundingClientRect()
    return `${element.localName} ${element.classList}: ${width} by ${height} at ${x}, ${y}`
  })
}

// Gives the window this size, with the page at its top, and measures it.
async function resize(tab, width, height) {
  await tab.send("Emulation.setDeviceMetricsOverride", { width, height, deviceScaleFactor: 1, mobile: false })
  await tab.run(() => scrollTo(0, 0))
  const page = await tab.run(measure)
  assert.deepEqual(page.screen, { width, height })
  return page
}

// Presses an arrow on a dash, and says where the focus went, and which way that is on the screen.
async function pressArrow(tab, dash, arrow) {
  await tab.run(label => findButton(label).focus(), dash)
  for (const type of ["keyDown", "keyUp"]) await tab.send("Input.dispatchKeyEvent", { type, key: `Arrow${arrow}` })
  return tab.run(label => {
    const [from, to] = [findButton(label), document.activeElement].map(it => it.getBoundingClientRect())
    const way = (moved, back, on) => moved < 0 ? back : moved > 0 ? on : ""
    return [document.activeElement.ariaLabel, way(to.x - from.x, "Left", "Right") + way(to.y - from.y, "Up", "Down")]
  }, dash)
}

function isInSight(box, { screen }) {
  return box.width > 0 && box.left >= 0 && box.top >= 0 && box.right <= screen.width && box.bottom <= screen.height
}

function isAtBottom(box, page) {
  return isInSight(box, page) && box.bottom >= page.screen.height - 12
}

// Names the layout by where the street and the start button are.
function layoutOf(page) {
  const { street, start } = page
  if (street.height > street.width) return isAtBottom(start, page) ? "upright" : "mixed"
  if (start.left >= street.right) return "sideways"
  return start.top >= street.bottom ? "neither" : "mixed"
}

// README.md's rule.
function layoutFor(width, height) {
  if (width >= 480 && height <= 500) return "sideways"
  return width <= 700 ? "upright" : "neither"
}

// These lie on both sides of every limit in the sheets, and far from them all.
const widths = [320, 479, 480, 620, 621, 700, 701, 1280, 3840]
const heights = [260, 310, 311, 500, 501, 2160]

const cases = {
  async "an upright phone has the street down its screen, and its buttons in sight"(tab) {
    const page = await resize(tab, 390, 844)
    assert.deepEqual([page.dashes[0].width, page.dashes[0].height].map(Math.round), [37, 33])
    assert.equal(layoutOf(page), "upright")
    assert.equal(page.pageWidth, 390)
    assert(page.tools.every(tool => isInSight(tool, page)))
    assert(isAtBottom(page.start, page) && isAtBottom(page.callRed, page))

    await tab.run(() => scrollTo(0, document.body.scrollHeight))
    const scrolled = await tab.run(measure)
    assert(scrolled.street.top < page.street.top)
    assert.deepEqual([scrolled.start, scrolled.callRed], [page.start, page.callRed])
  },

  async "on an upright phone, the right arrow changes lanes and the down arrow steps along one"(tab) {
    await resize(tab, 390, 844)
    assert.deepEqual(await pressArrow(tab, "Hi-hat, step 1", "Right"), ["Clap, step 1", "Right"])
    assert.deepEqual(await pressArrow(tab, "Clap, step 1", "Down"), ["Clap, step 2", "Down"])
  },

  async "a phone on its side has every dash and the start button on its first screen"(tab) {
    for (const [width, height] of [[568, 320], [667, 375], [844, 390]]) {
      const page = await resize(tab, width, height)
      assert.equal(page.dashes.filter(dash => isInSight(dash, page)).length, 96)
      assert(isInSight(page.start, page), `at ${width} by ${height}, the start button is out of sight`)
      assert.equal(page.pageWidth, width)
    }
  },

  async "the layout changes at its limits"(tab) {
    for (const [width, height, layout] of [
      [479, 400, "upright"], [600, 501, "upright"], [700, 900, "upright"],
      [480, 400, "sideways"], [600, 500, "sideways"], [701, 900, "neither"],
    ]) {
      assert.deepEqual([width, height, layoutOf(await resize(tab, width, height))], [width, height, layout])
    }
  },

  async "on a laptop, Tempo ends short of its column"(tab) {
    const { tempo, tempoColumn } = await resize(tab, 1280, 800)
    assert.deepEqual([tempo.width, tempoColumn.right - tempo.right].map(Math.round), [176, 16])
  },
}

await inBrowser(async (_, openTab) => {
  async function open(address, hasStyleQueries) {
    const tab = await openTab(address)
    await tab.run(stopFrames)
    await tab.send("Emulation.setScrollbarsHidden", { hidden: true })
    if (!hasStyleQueries) await tab.run(ignoreStyleQueries)
    return tab
  }

  for (const hasStyleQueries of [true, false]) {
    const tab = await open("/", hasStyleQueries)
    for (const [title, check] of Object.entries(cases)) {
      await test(`${hasStyleQueries ? "with" : "without"} style queries, ${title}`, () => check(tab))
    }
    await tab.close()
  }

  // A link to a route of two legs shows every part of the page, including the notice.
  const street = "120.midnight.short.2535453225657643" + ".bus-0101".repeat(6)
  const link = `/?street=A0B0~${street}~${street}`
  const [newer, older] = [await open(link, true), await open(link, false)]
  for (const [width, height] of widths.flatMap(width => heights.map(height => [width, height]))) {
    await test(`at ${width} by ${height}, both browsers have the right layout, and the arrows go as they point`, async () => {
      const boxes = []
      for (const tab of [newer, older]) {
        await tab.send("Page.bringToFront")
        assert.equal(layoutOf(await resize(tab, width, height)), layoutFor(width, height))
        boxes.push(await tab.run(measureEverything))
        for (const arrow of ["Left", "Right", "Up", "Down"]) {
          const [, way] = await pressArrow(tab, "Taiko, step 4", arrow)
          assert.equal(way, arrow)
        }
      }
      assert.deepEqual(boxes[1], boxes[0])
    })
  }
})
