#!/usr/bin/env node
// Reads the page's own style sheets, for two mistakes that a new Chromium wouldn't show.
import assert from "node:assert/strict"
import { readdirSync, readFileSync } from "node:fs"
import { test } from "node:test"

const sheets = ["style.css", ...readdirSync("site/src", { recursive: true }).map(name => `src/${name}`)]
  .filter(path => path.endsWith(".css"))
  .map(path => ({ path, text: readFileSync(`site/${path}`, "utf8").replace(/\/\*.*?\*\//gs, "") }))

// Lists each match of `pattern` that isn't one of those allowed, with the sheet that it's in.
function strangers(pattern, allowed) {
  return sheets.flatMap(({ path, text }) => {
    const found = new Set(text.match(pattern)?.map(match => match.replace(/\s+/g, " ").trim()))
    return [...found].filter(match => !allowed.includes(match)).map(match => `${path}: ${match}`)
  })
}

// Links are opened on old phones, which skip what they don't know. So a name that's added here is a
// new need, unless every browser that has all of these has that one too.
const needs = {
  "at-rules": [/@[a-z-]+/g, `
    @container @import @keyframes @media @palette`],
  "functions": [/(?<![\w:-])[a-z][\w-]*(?=\()/g, `
    calc color-mix max min minmax radial-gradient repeat var`],
  "pseudo-classes and pseudo-elements": [/(?<=:)[a-z-]+/g, `
    after before empty enabled first-child focus-visible global has hover last-child root`],
  "units": [/(?<=[\s(,-][\d.]*\d)[a-z]+\b/g, `
    cqi dvh em fr px rem s vw`],
  "properties and query features": [/(?<=[\s;{(])-?[a-z][a-z-]*(?=: )/g, `
    -webkit-tap-highlight-color align-content align-items all animation aspect-ratio background
    background-color background-image border border-color border-radius box-shadow color column-gap
    container-type content cursor display fill flex flex-direction flex-shrink flex-wrap font font-size
    font-weight gap grid-column grid-template grid-template-columns grid-template-rows height hover
    inline-size inset inset-block inset-block-start inset-inline inset-inline-start justify-content
    line-height margin margin-inline margin-top max-height max-inline-size max-width min-height
    min-width order outline overflow padding padding-block padding-bottom padding-inline
    padding-inline-end place-content position scroll-padding-bottom stroke stroke-linecap
    stroke-linejoin stroke-width text-align text-shadow touch-action white-space width writing-mode
    z-index`],
}

for (const [kind, [pattern, names]] of Object.entries(needs)) {
  test(`the sheets need no new ${kind}`, () => assert.deepEqual(strangers(pattern, names.trim().split(/\s+/)), []))
}

// A media query can't be given a name, so each sheet spells out the ones that it needs.
const windows = {
  upright: "@media (max-width: 479px), (max-width: 700px) and (min-height: 501px)",
  sideways: "@media (min-width: 480px) and (max-height: 500px)",
  smallSideways: "@media (min-width: 480px) and (max-width: 700px) and (max-height: 500px)",
  smallestSideways:
    "@media (min-width: 480px) and (max-width: 620px) and (max-height: 500px), (min-width: 480px) and (max-height: 310px)",
  wide: "@media (min-width: 701px)",
}

test("every sheet has the same limits between the layouts", () => {
  assert.deepEqual(strangers(/@media[^{]*(width|height|orientation|aspect-ratio)[^{]*/g, Object.values(windows)), [])
})
