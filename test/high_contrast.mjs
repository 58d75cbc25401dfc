#!/usr/bin/env node
// Looks at the built site's pixels with forced colors on. A page test can't turn those on, so this
// drives Chromium itself.
import assert from "node:assert/strict"
import { spawn } from "node:child_process"
import { once } from "node:events"
import fs from "node:fs"
import http from "node:http"
import os from "node:os"
import path from "node:path"
import { setTimeout as sleep } from "node:timers/promises"

const types = { ".html": "text/html", ".js": "text/javascript", ".css": "text/css" }
const server = http.createServer((request, response) => {
  const file = path.join(process.env.SITE, request.url === "/" ? "index.html" : request.url)
  if (!fs.existsSync(file)) return response.writeHead(404).end()
  response.writeHead(200, { "content-type": types[path.extname(file)] ?? "text/plain" })
  response.end(fs.readFileSync(file))
})

await once(server.listen(0, "127.0.0.1"), "listening")

// Chromium won't start as root with its sandbox on. It opens nothing but this site.
const profile = fs.mkdtempSync(path.join(os.tmpdir(), "wreck-"))
const chromium = spawn(
  process.env.CHROME ?? process.env.CHROME_PATH ?? "chromium",
  ["--headless", "--remote-debugging-pipe", `--user-data-dir=${profile}`]
    .concat(process.getuid() === 0 ? ["--no-sandbox"] : []),
  { stdio: ["ignore", "ignore", "ignore", "pipe", "pipe"], timeout: 500_000 },
)

const replies = []
let unread = ""
chromium.stdio[4].on("data", (bytes) => {
  const messages = (unread + bytes).split("\0")
  unread = messages.pop()
  for (const message of messages.map((text) => JSON.parse(text))) replies[message.id]?.(message)
})

async function call(method, params, sessionId) {
  const reply = await new Promise((resolve) => {
    const id = replies.push(resolve) - 1
    chromium.stdio[3].write(JSON.stringify({ id, method, params, sessionId }) + "\0")
  })

  assert.ifError(reply.error)
  return reply.result
}

class Tab {
  static async open(scheme) {
    const { browserContextId } = await call("Target.createBrowserContext")
    const { targetId } = await call("Target.createTarget", { url: "about:blank", browserContextId })
    const tab = new Tab()
    tab.session = (await call("Target.attachToTarget", { targetId, flatten: true })).sessionId
    await tab.call("Emulation.setDeviceMetricsOverride", {
      width: 1366, height: 900, deviceScaleFactor: 1, mobile: false,
    })

    await tab.call("Emulation.setEmulatedMedia", {
      features: [
        { name: "forced-colors", value: "active" },
        { name: "prefers-color-scheme", value: scheme },
        { name: "prefers-reduced-motion", value: "reduce" },
      ],
    })

    await tab.call("Page.navigate", { url: `http://127.0.0.1:${server.address().port}/` })
    await tab.waitFor("5 breaths left")
    return tab
  }

  call(method, params) { return call(method, params, this.session) }

  // Runs a function in the page.
  async run(work, ...args) {
    const reply = await this.call("Runtime.evaluate", {
      expression: `(${work})(...${JSON.stringify(args)})`, returnByValue: true, awaitPromise: true,
    })

    assert.ifError(reply.exceptionDetails)
    return reply.result.value
  }

  async waitFor(words) {
    while (!(await this.run((text) => document.body?.innerText.includes(text), words))) await sleep(50)
  }

  boxes(selector) {
    return this.run((all) => [...document.querySelectorAll(all)].map((element) => ({
      ...element.getBoundingClientRect().toJSON(),
      name: element.outerHTML.slice(0, 60),
    })), selector)
  }

  click(selector) { return this.run((one) => document.querySelector(one).click(), selector) }

  close() { return this.call("Page.close") }

  async puff(x, y, size) {
    await this.run((value) => {
      Object.assign(document.querySelector("#size"), { value })
        .dispatchEvent(new Event("input", { bubbles: true }))
    }, size)

    const [sea] = await this.boxes("canvas")
    const place = { x: sea.x + x * sea.width / 900, y: sea.y + y * sea.width / 900 }
    for (const type of ["mousePressed", "mouseReleased"]) {
      await this.call("Input.dispatchMouseEvent", { type, ...place, button: "left", clickCount: 1 })
    }
  }

  // Gives a function from a place in the window to its brightness, from 0 to 255.
  async picture() {
    await sleep(300)
    const { data } = await this.call("Page.captureScreenshot", { optimizeForSpeed: true })
    const grays = Buffer.from(await this.run(async (png) => {
      const bytes = Uint8Array.from(atob(png), (letter) => letter.charCodeAt(0))
      const pen = new OffscreenCanvas(1366, 900).getContext("2d")
      pen.drawImage(await createImageBitmap(new Blob([bytes])), 0, 0)
      const rgba = pen.getImageData(0, 0, 1366, 900).data
      let text = ""
      for (let i = 0; i < rgba.length; i += 4) {
        text += String.fromCharCode(0.3 * rgba[i] + 0.6 * rgba[i + 1] + 0.1 * rgba[i + 2])
      }

      return btoa(text)
    }, data), "base64")

    return (x, y) => grays[Math.floor(y) * 1366 + Math.floor(x)]
  }
}

function standsOut(one, other) { return Math.abs(one - other) > 60 }

// Whether a line runs along the box's top, and stands out from what's above it.
function hasTopEdge(gray, box) {
  const x = box.x + box.width / 2
  return [-1, 0, 1].some((down) => standsOut(gray(x, box.y + down), gray(x, box.y - 3)))
}

async function pearls(tab, gray, selector) {
  return (await tab.boxes(`${selector} .pearl`)).map((box) => {
    const x = box.x + box.width / 2
    if (standsOut(gray(x, box.y + box.height / 2), gray(x, box.bottom + 2))) return "disc"
    return hasTopEdge(gray, box) ? "ring" : "nothing"
  })
}

function differs(one, other, box) {
  for (let y = box.y; y < box.bottom; y++) {
    for (let x = box.x; x < box.right; x++) if (standsOut(one(x, y), other(x, y))) return true
  }

  return false
}

// Each of these is a state that's shown by looks, and the attribute that has it.
const states = [[".pearl.won", "class"], [".afloat", "class"], ["[aria-current=true]", "aria-current"]]

// Takes a picture with that attribute changed, and then puts it back.
async function pictureWith(tab, selector, attribute, value) {
  await tab.run((all, name, text) => {
    const changed = [...document.querySelectorAll(all)].map((it) => [it, it.getAttribute(name)])
    for (const [it, was] of changed) it.setAttribute(name, text ?? was.replace(/won|afloat|true/, ""))
    window.putBack = () => changed.forEach(([it, was]) => it.setAttribute(name, was ?? ""))
  }, selector, attribute, value)

  const gray = await tab.picture()
  await tab.run(() => window.putBack())
  return gray
}

// Gives whatever can't be seen: a button's outline, a shape that has no words, or a state.
async function unseen(tab, within) {
  // The ring round the focused button isn't its outline.
  await tab.run(() => document.activeElement.blur())
  const gray = await tab.picture()
  const lost = (await tab.boxes(`${within} button`)).filter((box) => !hasTopEdge(gray, box))
  const shapes = `${within} :is(div, span, i, li):empty`
  for (const [selector, attribute, value] of [[shapes, "style", "visibility: hidden"], ...states]) {
    const boxes = await tab.boxes(`${within} :is(${selector})`)
    if (boxes.length === 0) continue
    const without = await pictureWith(tab, selector, attribute, value)
    lost.push(...boxes.filter((box) => box.width * box.height > 0 && !differs(gray, without, box)))
  }

  return lost.map((box) => box.name)
}

async function checkEverythingShows(scheme) {
  const tab = await Tab.open(scheme)
  await tab.puff(370, 600, 7)
  await tab.waitFor("Her stern needs")
  assert.deepEqual(await unseen(tab, "main"), [], `${scheme}, in a dive`)
  await tab.puff(480, 600, 5)
  await tab.waitFor("is afloat!")
  assert.deepEqual(await unseen(tab, "main"), [], `${scheme}, after a win`)
  await tab.click(".outcome button")
  for (const left of ["4 breaths", "3 breaths", "2 breaths", "1 breath", "Out of breath"]) {
    await sleep(600)
    await tab.puff(370, 600, 1)
    await tab.waitFor(left)
  }

  assert.deepEqual(await unseen(tab, "main"), [], `${scheme}, out of breath`)
  await tab.click("[aria-label='How to play']")
  await tab.run(() => document.querySelector(".help").scrollBy(0, 2000))
  assert.deepEqual(await unseen(tab, ".help"), [], `${scheme}, in the help`)
  await tab.close()
}

async function checkPearlsAndGauges(scheme) {
  const tab = await Tab.open(scheme)
  await tab.puff(370, 600, 7)
  await tab.waitFor("Her stern needs")
  await tab.puff(480, 600, 5)
  await tab.waitFor("is afloat!")
  let gray = await tab.picture()
  for (const place of [".outcome", ".progress .goals"]) {
    assert.deepEqual(await pearls(tab, gray, place), ["disc", "disc", "disc"], `${scheme} ${place}`)
  }

  // A mark is taller than its bar.
  const [tanks, marks] = [await tab.boxes(".tank"), await tab.boxes(".tank .load")]
  for (const [end, tank] of tanks.entries()) {
    const [middle, mark] = [tank.y + tank.height / 2, marks[end]]
    assert(standsOut(gray(tank.x + 10, middle), gray(tank.right - 10, middle)), `${scheme} bar`)
    assert(standsOut(gray(mark.x + 1, mark.y + 1), gray(mark.x + 9, mark.y + 1)), `${scheme} mark`)
  }

  await tab.click(".outcome .primary")
  await tab.waitFor("5 breaths left")
  gray = await tab.picture()
  for (const [button, shape] of [[1, "disc"], [2, "ring"]]) {
    const seen = await pearls(tab, gray, `.chart button:nth-child(${button})`)
    assert.deepEqual(seen, [shape, shape, shape], `${scheme} button ${button}`)
  }

  assert(hasTopEdge(gray, (await tab.boxes("#puff"))[0]), `${scheme} Puff`)
  await tab.close()
}

try {
  await Promise.all(["light", "dark"].map(async (scheme) => {
    await checkEverythingShows(scheme)
    await checkPearlsAndGauges(scheme)
  }))
} finally {
  await call("Browser.close")
  await once(chromium, "exit")
  server.close()
  fs.rmSync(profile, { recursive: true, force: true, maxRetries: 5 })
}
