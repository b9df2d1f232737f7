// Drives Chromium for a script, since a scene can only read a canvas's pixels.
import assert from "node:assert/strict"
import { spawn } from "node:child_process"
import { once } from "node:events"
import { mkdtempSync, rmSync, writeFileSync } from "node:fs"
import { tmpdir } from "node:os"
import { join } from "node:path"
import { setTimeout as sleep } from "node:timers/promises"

const { CHROME_PATH = "chromium", SKIP_FILE, URL: site } = process.env

// Runs `work` with a tab that's 1,280 pixels wide and has this cookie. With no Chromium, the script
// is skipped.
export async function withTab(cookie, work) {
  // It opens only this app, and its sandbox won't start in most containers.
  const profile = mkdtempSync(join(tmpdir(), "chromium-"))
  const flags = ["--headless", "--no-sandbox", "--remote-debugging-pipe"]
  const options = { stdio: ["ignore", "ignore", "ignore", "pipe", "pipe"], timeout: 300_000 }
  const browser = spawn(CHROME_PATH, [...flags, `--user-data-dir=${profile}`], options)
  const closed = new Promise(resolve => browser.on("close", resolve))
  const hasStarted = await once(browser, "spawn").then(() => true, () => false)
  const send = sender(browser, closed)
  try {
    if (!hasStarted) return writeFileSync(SKIP_FILE, "Chromium isn't installed")
    const { targetId } = await send("Target.createTarget", { url: "about:blank" })
    const { sessionId } = await send("Target.attachToTarget", { targetId, flatten: true })
    const inTab = (method, params) => send(method, params, sessionId)
    const size = { width: 1_280, height: 800, deviceScaleFactor: 1, mobile: false }
    await inTab("Emulation.setDeviceMetricsOverride", size)
    for (const [name, value] of cookie.split("; ").map(pair => pair.split("="))) {
      await inTab("Network.setCookie", { name, value, url: site })
    }

    await work(tab(inTab))
  } finally {
    if (hasStarted) send("Browser.close").catch(() => {})
    await closed
    rmSync(profile, { recursive: true, force: true, maxRetries: 10 })
  }
}

// Each message is JSON that ends in a zero byte.
function sender(browser, closed) {
  const waiting = []
  let unread = ""
  browser.stdio[4].setEncoding("utf8").on("data", text => {
    const messages = (unread + text).split("\0")
    unread = messages.pop()
    for (const message of messages.map(it => JSON.parse(it))) waiting[message.id]?.(message)
  })

  return async (method, params, sessionId) => {
    const answered = new Promise(resolve => waiting.push(resolve))
    const id = waiting.length - 1
    browser.stdio[3].write(`${JSON.stringify({ id, method, params, sessionId })}\0`)
    const reply = await Promise.race([answered, closed])
    assert(reply?.result, `${method}: ${reply?.error?.message ?? "Chromium has closed"}`)
    return reply.result
  }
}

function tab(send) {
  // Calls a function in the page.
  async function run(code, ...args) {
    const expression = `(${code})(...${JSON.stringify(args)})`
    const options = { awaitPromise: true, returnByValue: true }
    const reply = await send("Runtime.evaluate", { expression, ...options })
    assert(!reply.exceptionDetails, reply.exceptionDetails?.exception?.description)
    return reply.result.value
  }

  // Waits for the element, and scrolls to it. Its box is in whole pixels from the page's corner.
  async function box(selector) {
    for (let tries = 0; tries < 600; tries++) {
      const found = await run(wanted => {
        const element = document.querySelector(wanted)
        if (!element || document.readyState !== "complete") return null
        element.scrollIntoView({ block: "center", behavior: "instant" })
        const { left, top, right, bottom } = element.getBoundingClientRect()
        const [x, y] = [left + scrollX, top + scrollY].map(Math.round)
        const [width, height] = [right + scrollX - x, bottom + scrollY - y].map(Math.round)
        return { x, y, width, height }
      }, selector)

      if (found) return found
      await sleep(100)
    }

    assert.fail(`the page never showed ${selector}`)
  }

  // Gives rows of [red, green, blue], from the top down.
  async function pixels(clip) {
    const { data } = await send("Page.captureScreenshot", { clip: { ...clip, scale: 1 } })
    return run(async png => {
      const bytes = Uint8Array.from(atob(png), it => it.charCodeAt(0))
      const picture = await createImageBitmap(new Blob([bytes]))
      const pen = new OffscreenCanvas(picture.width, picture.height).getContext("2d")
      pen.drawImage(picture, 0, 0)
      return Array.from({ length: picture.height }, (_, y) => {
        const row = pen.getImageData(0, y, picture.width, 1).data
        return Array.from({ length: picture.width }, (_, x) => [...row.slice(4 * x, 4 * x + 3)])
      })
    }, data)
  }

  const visit = path => send("Page.navigate", { url: new URL(path, site).href })
  return { visit, box, pixels }
}
