// Serves the built site on the loopback address, and drives Chromium over its debugging pipe.
import { spawn, spawnSync } from "node:child_process"
import { once } from "node:events"
import { writeFileSync } from "node:fs"
import { mkdtemp, readFile, rm } from "node:fs/promises"
import { createServer } from "node:http"
import { tmpdir } from "node:os"
import { join } from "node:path"
import * as controls from "./controls.mjs"
import * as dice from "./dice.mjs"
import * as kicks from "./kicks.mjs"
import * as studio from "./studio.mjs"
import * as time from "./time.mjs"

// A function is sent to the page as text, so it can't reach the rest of its script. Every page is
// given these helpers under their own names, so that it can call the ones that its script imports.
const helpers = Object.values({ ...controls, ...dice, ...kicks, ...studio, ...time }).join("\n")

const chromium = [process.env.CHROME, process.env.CHROME_PATH, "chromium", "google-chrome"]
  .find(name => name && spawnSync(name, ["--version"]).status === 0)

export function skipWithoutChromium() {
  if (chromium) return
  writeFileSync(process.env.SKIP_FILE, "There's no Chromium on this machine.")
  process.exit(0)
}

function serve(folder) {
  return createServer(async (request, response) => {
    const { pathname } = new URL(request.url, "http://127.0.0.1")
    const body = await readFile(join(folder, pathname === "/" ? "index.html" : pathname))
      .catch(() => null)
    const type = pathname.endsWith("js") ? "text/javascript" : "text/html"
    response.writeHead(body ? 200 : 404, { "content-type": type }).end(body)
  }).listen(0, "127.0.0.1")
}

// Returns a function that sends one command and waits for its answer.
function connect(browser) {
  const waiting = []
  let unread = ""
  browser.stdio[4].on("data", chunk => {
    const messages = (unread + chunk).split("\0")
    unread = messages.pop()
    for (const message of messages.map(text => JSON.parse(text))) waiting[message.id]?.(message)
  })

  return async (method, params, sessionId) => {
    const id = waiting.length
    browser.stdio[3].write(JSON.stringify({ id, method, params, sessionId }) + "\0")
    const { result, error } = await new Promise(resolve => waiting.push(resolve))
    const failure = error ?? result.exceptionDetails
    if (failure) throw new Error(JSON.stringify(failure))
    return result
  }
}

// Opens the page, runs `visit(argument)` inside it as if a person had just pressed something, and
// returns what that returns. `screen` can give the window a width and a height.
export function runInPage(address, visit, argument, screen) {
  return inBrowser(run => run(address, visit, argument, screen))
}

// Gives `session` a function like runInPage, whose pages all share one browser's storage. Its second
// argument opens a tab that stays open, and takes DevTools commands too.
export async function inBrowser(session) {
  const server = serve(process.env.SITE)
  const profile = await mkdtemp(join(tmpdir(), "walnuts-"))
  const browser = spawn(
    chromium,
    ["--headless", "--no-sandbox", "--disable-gpu", "--mute-audio", "--window-size=1280,900",
      "--remote-debugging-pipe", `--user-data-dir=${profile}`],
    { stdio: ["ignore", "ignore", "ignore", "pipe", "pipe"], timeout: 180_000 },
  )
  const exited = once(browser, "exit").then(() => server.close())
  const send = connect(browser)

  async function openTab(address, screen) {
    const { targetId } = await send("Target.createTarget", { url: "about:blank" })
    const { sessionId } = await send("Target.attachToTarget", { targetId, flatten: true })
    const options = { awaitPromise: true, returnByValue: true, userGesture: true }
    const tab = {
      send: (method, params) => send(method, params, sessionId),
      async run(visit, argument) {
        const expression = `(${visit})(${JSON.stringify(argument)})`
        return (await tab.send("Runtime.evaluate", { expression, ...options })).result.value
      },
      close: () => send("Target.closeTarget", { targetId }),
    }

    if (screen) await tab.send("Emulation.setDeviceMetricsOverride", { deviceScaleFactor: 1, mobile: true, ...screen })
    await tab.send("Page.navigate", { url: `http://127.0.0.1:${server.address().port}${address}` })
    while (!await tab.run(() => document.querySelector("canvas") !== null));
    await tab.send("Runtime.evaluate", { expression: helpers })
    return tab
  }

  async function openAndRun(address, visit, argument, screen) {
    const tab = await openTab(address, screen)
    const answer = await tab.run(visit, argument)
    await tab.close()
    return answer
  }

  try {
    return await session(openAndRun, openTab)
  } finally {
    browser.kill()
    await exited
    await rm(profile, { recursive: true, maxRetries: 10 })
  }
}
