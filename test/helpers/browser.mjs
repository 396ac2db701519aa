// Drives one tab of Chromium, for what a scene can't show: the pixels under forced colors, and what
// the browser itself remembers.
import assert from "node:assert/strict"
import { spawn } from "node:child_process"
import { once } from "node:events"
import { mkdtempSync, rmSync, writeFileSync } from "node:fs"
import { setTimeout as sleep } from "node:timers/promises"
import { password } from "./server.mjs"

// Skips the script if there's no Chromium.
export async function withTab(work) {
  const profile = mkdtempSync("profile-")
  const browser = spawn(
    process.env.CHROME_PATH ?? "chromium",
    // It opens only our own pages, and its sandbox doesn't start in a container.
    ["--headless", "--no-sandbox", "--remote-debugging-pipe", `--user-data-dir=${profile}`],
    { stdio: ["ignore", "ignore", "ignore", "pipe", "pipe"], timeout: 300_000 },
  )

  try {
    await once(browser, "spawn")
  } catch (error) {
    if (error.code !== "ENOENT") throw error
    return writeFileSync(process.env.SKIP_FILE, "Chromium isn't installed.")
  }

  const [exited, send] = [once(browser, "exit"), connect(browser.stdio[3], browser.stdio[4])]
  try {
    const { targetId } = await send("Target.createTarget", { url: "about:blank" })
    const { sessionId } = await send("Target.attachToTarget", { targetId, flatten: true })
    await work(new Tab((method, params) => send(method, params, sessionId)))
  } finally {
    send("Browser.close")
    await exited
    rmSync(profile, { recursive: true, maxRetries: 10 })
  }
}

// Returns a function that sends a command of the DevTools protocol, and gives its result.
function connect(input, output) {
  const waiting = new Map()
  let [lastId, unread] = [0, ""]
  output.setEncoding("utf8").on("data", text => {
    const messages = (unread + text).split("\0")
    unread = messages.pop()
    for (const reply of messages.map(it => JSON.parse(it))) waiting.get(reply.id)?.(reply)
  })

  return (method, params, sessionId) => new Promise((resolve, reject) => {
    waiting.set(++lastId, ({ result, error }) => {
      error ? reject(new Error(`${method}: ${error.message}`)) : resolve(result)
    })
    input.write(JSON.stringify({ id: lastId, method, params, sessionId }) + "\0")
  })
}

class Tab {
  constructor(send) { this.send = send }

  // Calls `code` in the page.
  async run(code, ...args) {
    const expression = `(${code})(...${JSON.stringify(args)})`
    const reply =
      await this.send("Runtime.evaluate", { expression, awaitPromise: true, returnByValue: true })
    assert.ok(!reply.exceptionDetails, reply.exceptionDetails?.exception.description)
    return reply.result.value
  }

  // A call fails while one page is replacing another, so this tries again then too.
  async until(code, ...args) {
    let failure
    for (const deadline = Date.now() + 30_000; Date.now() < deadline; await sleep(25)) {
      if (await this.run(code, ...args).catch(error => void (failure = error))) return
    }
    const shown = await this.run(() => `${location}\n${document.body.innerText}`)
    assert.fail(`${code} never held of ${JSON.stringify(args)} ${failure ?? ""}\n${shown}`)
  }

  async visit(path) {
    await this.send("Page.navigate", { url: process.env.URL + path })
    await this.until(() => document.readyState === "complete" && !!document.querySelector("h1"))
  }

  async signIn(email) {
    await this.send("Network.clearBrowserCookies")
    await this.visit("/sign-in")
    await this.type("[name=email]", email)
    await this.type("[name=password]", password)
    await this.click("form button")
    await this.until(() => !!document.querySelector(".account-menu"))
  }

  async click(selector, text = "") {
    await this.until((selector, text) => {
      const target = [...document.querySelectorAll(selector)]
        .find(it => it.checkVisibility({ visibilityProperty: true }) && it.innerText.includes(text))
      target?.focus()
      target?.click()
      return !!target
    }, selector, text)
  }

  async type(selector, text) {
    await this.click(selector)
    await this.send("Input.insertText", { text })
  }

  // Gives each match's place in the document, and its text or its label.
  async boxes(selector) {
    return this.run(selector => [...document.querySelectorAll(selector)].map(it => {
      const { x, y, width, height } = it.getBoundingClientRect()
      return { x: x + scrollX, y: y + scrollY, width, height, text: it.ariaLabel ?? it.textContent }
    }), selector)
  }

  // Returns a function that gives the red, green and blue at a point in or just beside `box`.
  async pixels(box) {
    await this.until(() => document.getAnimations().every(it => it.playState !== "running"))
    const [x, y, scale] = [Math.floor(box.x) - 4, Math.floor(box.y) - 4, 4]
    const clip = { x, y, width: Math.ceil(box.width) + 9, height: Math.ceil(box.height) + 9, scale }
    const { data } = await this.send("Page.captureScreenshot", { clip })
    const { width, bytes } = await this.run(async png => {
      const file = new Blob([Uint8Array.from(atob(png), it => it.charCodeAt(0))])
      const picture = await createImageBitmap(file)
      const pen = new OffscreenCanvas(picture.width, picture.height).getContext("2d")
      pen.drawImage(picture, 0, 0)
      const { data, width } = pen.getImageData(0, 0, picture.width, picture.height)
      return { width, bytes: new TextDecoder("utf-16le").decode(Uint16Array.from(data)) }
    }, data)

    return (left, top) => {
      const at = 4 * (Math.floor((top - y) * scale) * width + Math.floor((left - x) * scale))
      return [0, 1, 2].map(channel => bytes.charCodeAt(at + channel))
    }
  }
}
