#!/usr/bin/env node
// If the browser refuses the clipboard, Share puts the link in the address. A page test can't refuse it.
import assert from "node:assert/strict"
import { inBrowser, skipWithoutChromium } from "./support/chromium.mjs"
import { press } from "./support/controls.mjs"
import { pause } from "./support/time.mjs"

skipWithoutChromium()

// This runs inside the page.
async function share() {
  navigator.clipboard.writeText = () => Promise.reject(new DOMException("", "NotAllowedError"))
  press("Share")
  while (!document.querySelector(".toast")) await pause(0.01)

  // A toast's second line is the button that closes it.
  const toasts = [...document.querySelectorAll(".toast")].map(toast => toast.innerText.split("\n")[0])
  return { toasts, address: location.pathname + location.search }
}

const street = "120.midnight.short.2535453225657643" + ".bus-0101".repeat(6)
await inBrowser(async run => {
  for (const code of [street, `A0B0~${street}~${street}`]) {
    await run("/", code => { localStorage.street = code }, code)
    assert.deepEqual(await run("/", share), {
      toasts: ["The link is in the address bar, ready to copy."],
      address: `/?street=${code}`,
    })
  }
})
console.log("With the clipboard refused, the link went into the address.")
