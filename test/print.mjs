#!/usr/bin/env node
// Saves long summaries as PDFs, and checks that each week of the chart is whole on one page. A page
// test can't, since it isn't split into sheets of paper. Each part of each week is painted in a
// color of its own, which moves nothing, and then each page of the PDF is searched for those colors.
import assert from "node:assert/strict"
import { spawn } from "node:child_process"
import { once } from "node:events"
import fs from "node:fs"
import http from "node:http"
import os from "node:os"
import path from "node:path"
import zlib from "node:zlib"

const papers = {
  "US Letter": { paperWidth: 8.5, paperHeight: 11 },
  A4: { paperWidth: 8.27, paperHeight: 11.69 },
}

const parts = [".bar", ".value", ".goal", ".week", ".incomplete"]
const now = Date.parse("2027-03-01T09:00Z")

const half = { first_night: "2026-02-02", goal: "half", words: "" }

// Ana is home on the nights of the weeks up to now, and Bo reports an hour each Wednesday morning.
// Neither is there on the nights that `isAway` picks, counting from 0.
function street(weeks, promises = [half], isAway = () => false) {
  const entries = {}
  const add = (neighbor, start, minutes, noise) => {
    const [id, end] = [`${neighbor} ${start}`, start + minutes]
    entries[id] = { id, neighbor, start, end, noise, words: "", entered: end }
  }

  for (let night = 0; night < weeks * 7; night++) {
    if (isAway(night)) continue
    const tenPm = now / 60_000 + 13 * 60 + (night - weeks * 7) * 1440
    add("Ana", tenPm, 540, null)
    if (night % 7 == 1) add("Bo", tenPm + 420, 60, "engine")
  }

  const quiet_hours = { start: 600, end: 1140 }
  return { stet_version: 2, name: "Mill Lane", quiet_hours, promises, diary: { entries, turns: {} } }
}

async function main(browser) {
  for (const count of [104, 85]) {
    const weeks = await check(browser, `${count} weeks`, street(count))
    assert.deepEqual(weeks.map(week => week.number), Array(count).fill("60"))
    assert.equal(new Set(weeks.map(week => week.height)).size, 1)
  }

  // Page breaks land elsewhere with each length, promise and mix of incomplete and unheard weeks.
  let seed = 1
  const below = limit => (seed = (seed * 48271) % 2147483647) % limit
  for (let round = 0; round < 12; round++) {
    const count = 10 + round * 20 + below(20)
    const promises = Array.from({ length: 1 + below(2) }, () => ({
      first_night: new Date(now - below(count * 7) * 86_400_000).toISOString().slice(0, 10),
      goal: ["stop", "quarter", "half"][below(3)],
      words: "We'll do better.\n".repeat(below(12)),
    }))

    const [odds, holiday] = [[3, 30, 300][below(3)], 1 + below(count * 7)]
    const isAway = night => below(odds) == 0 || (holiday <= night && night < holiday + 20)
    await check(browser, `round ${round}, of ${count} weeks,`, street(count, promises, isAway))
  }
}

async function check(browser, title, diary) {
  const tab = await browser.open("/share")
  await tab.run(merge, JSON.stringify(diary))
  const weeks = await tab.run(paintWeeks, parts)
  for (const [paper, size] of Object.entries(papers)) {
    const pdf = await tab.send("Page.printToPDF", size)
    const pages = colorsByPage(Buffer.from(pdf.data, "base64"))
    const split = weeks.filter(week => {
      const touched = pages.filter(page => week.colors.some(color => page.has(color)))
      return touched.length != 1 || !week.colors.every(color => touched[0].has(color))
    })

    if (split.length > 0) {
      console.log(`${title} on ${paper}: these aren't whole: ${split.map(week => week.date).join(", ")}`)
      process.exitCode = 1
    }
  }

  await tab.close()
  return weeks
}

// These two run in the page, where `found` waits for an element.
async function merge(text) {
  const files = new DataTransfer()
  files.items.add(new File([text], "diary.json", { type: "application/json" }))
  const input = await found("input[type=file]")
  input.files = files.files
  input.dispatchEvent(new Event("change", { bubbles: true }))
  ;(await found("dialog button.primary")).click()
  await found("main:not(:has(dialog))")
}

async function paintWeeks(parts) {
  document.querySelector("nav a[href='/summary']").click()
  await found(".weeks")
  return [...document.querySelectorAll(".weeks li")].map((week, at) => ({
    date: week.querySelector(".week").textContent,
    number: week.querySelector(".value").textContent,
    height: week.querySelector(".bar").offsetHeight,
    colors: parts.flatMap((selector, part) => {
      const element = week.querySelector(selector)
      if (!element?.offsetHeight) return []  // A bar of 0 minutes draws nothing.
      const color = [part + 1, 200 + (at >> 8), at & 255].join()
      element.style[{ ".bar": "background", ".goal": "borderColor" }[selector] ?? "color"] = `rgb(${color})`
      return [color]
    }),
  }))
}

function colorsByPage(pdf) {
  const text = pdf.toString("latin1")
  return [...text.matchAll(/\/Type \/Page\n.*?\/Contents (\d+) 0 R/gs)].map(([, number]) => {
    const start = text.indexOf("stream\n", text.indexOf(`\n${number} 0 obj`)) + "stream\n".length
    const drawing = zlib.inflateSync(pdf.subarray(start, text.indexOf("\nendstream", start)))
    const colors = [...drawing.toString("latin1").matchAll(/([\d.]+) ([\d.]+) ([\d.]+) rg/gi)]
    return new Set(colors.map(color => color.slice(1).map(share => Math.round(share * 255)).join()))
  })
}

function serve(site) {
  const types = { ".html": "text/html", ".js": "text/javascript", ".css": "text/css" }
  return http.createServer((request, response) => {
    const asked = path.join(site, new URL(request.url, "http://site").pathname)
    const file = fs.existsSync(asked) && path.extname(asked) ? asked : path.join(site, "index.html")
    response.setHeader("content-type", types[path.extname(file)] ?? "application/octet-stream")
    response.end(fs.readFileSync(file))
  })
}

// Talks to Chromium over its DevTools pipe. Each tab has storage of its own, and a stopped clock.
function drive(chromium, origin) {
  const waiting = new Map()
  let unread = "", lastId = 0
  chromium.stdio[4].setEncoding("utf8").on("data", chunk => {
    const messages = chunk.split("\0")
    messages[0] = unread + messages[0]
    unread = messages.pop()
    for (const message of messages.map(text => JSON.parse(text))) waiting.get(message.id)?.(message)
  })

  async function send(method, params, sessionId) {
    const id = ++lastId
    chromium.stdio[3].write(JSON.stringify({ id, method, params, sessionId }) + "\0")
    const { result, error } = await new Promise(resolve => waiting.set(id, resolve))
    assert.ifError(error ?? result.exceptionDetails)
    return result
  }

  async function open(address) {
    const context = await send("Target.createBrowserContext")
    const target = await send("Target.createTarget", { url: "about:blank", ...context })
    const { sessionId } = await send("Target.attachToTarget", { ...target, flatten: true })
    const tab = {
      send: (method, params) => send(method, params, sessionId),
      close: () => send("Target.disposeBrowserContext", context),
      run: async (steps, value) => {
        const expression = `(${steps})(${JSON.stringify(value)})`
        const options = { expression, awaitPromise: true, returnByValue: true }
        return (await tab.send("Runtime.evaluate", options)).result.value
      },
    }

    await tab.send("Page.enable")
    await tab.send("Emulation.setTimezoneOverride", { timezoneId: "UTC" })
    await tab.send("Page.addScriptToEvaluateOnNewDocument", {
      source: `Date.now = () => ${now}
        async function found(selector) {
          for (let tries = 0; !document.querySelector(selector); tries++) {
            if (tries == 3000) throw Error("no " + selector + " in: " + document.body.innerText)
            await new Promise(go => setTimeout(go, 20))
          }

          return document.querySelector(selector)
        }`,
    })

    await tab.send("Page.navigate", { url: origin + address })
    return tab
  }

  return { send, open }
}

const server = serve(process.env.SITE).listen(0, "127.0.0.1")
await once(server, "listening")
const profile = fs.mkdtempSync(path.join(os.tmpdir(), "print-"))
const chromium = spawn(
  process.env.CHROME_PATH ?? process.env.CHROME ?? "chromium",
  [
    "--headless",
    "--lang=en-US",
    "--remote-debugging-pipe",
    `--user-data-dir=${profile}`,
    // Chromium won't start as root without this, and it only ever opens our own page.
    ...(process.getuid() == 0 ? ["--no-sandbox"] : []),
  ],
  { stdio: ["ignore", "ignore", "ignore", "pipe", "pipe"], timeout: 300_000 },
)

// If Chromium ends early, node then exits with an error, since main never finishes.
const ended = once(chromium, "exit").finally(() => {
  server.close().closeAllConnections()
  fs.rmSync(profile, { recursive: true, force: true, maxRetries: 10 })
})

const browser = drive(chromium, `http://127.0.0.1:${server.address().port}`)
try {
  await main(browser)
} finally {
  browser.send("Browser.close")
  await ended
}
