#!/usr/bin/env node
// When Chromium refuses to open its storage, the page mustn't offer the sample for editing, since
// that would be saved over the real book. A page test can't make a read fail, so this is a script.
import { spawn } from "node:child_process"
import fs from "node:fs"
import http from "node:http"
import os from "node:os"
import path from "node:path"

const site = process.env.SITE
const types = { ".js": "text/javascript", ".css": "text/css", ".html": "text/html" }
const server = http.createServer((request, response) => {
  const wanted = path.join(site, new URL(request.url, "http://site").pathname)
  const file = fs.existsSync(wanted) && path.extname(wanted) ? wanted : path.join(site, "index.html")
  response.setHeader("content-type", types[path.extname(file)] ?? "application/octet-stream")
  response.end(fs.readFileSync(file))
})
await new Promise(ready => server.listen(0, "127.0.0.1", ready))

// Chromium reads commands from its fourth descriptor and answers on its fifth.
const profile = fs.mkdtempSync(path.join(os.tmpdir(), "permission-book-"))
const flags = ["--headless", "--no-sandbox", "--remote-debugging-pipe", `--user-data-dir=${profile}`]
const chromium = spawn(process.env.CHROME_PATH ?? "chromium", flags, {
  stdio: ["ignore", "ignore", "ignore", "pipe", "pipe"],
})
const has_closed = new Promise(closed => chromium.on("close", closed))
const waiting = []
let unread = ""
chromium.stdio[4].setEncoding("utf8").on("data", text => {
  const messages = (unread + text).split("\0")
  unread = messages.pop()
  for (const message of messages.map(one => JSON.parse(one))) waiting[message.id]?.(message.result)
})

const call = (method, params, sessionId) => new Promise(answer => {
  const id = waiting.push(answer) - 1
  chromium.stdio[3].write(JSON.stringify({ id, method, params, sessionId }) + "\0")
})

async function open_settings(prelude = "") {
  const { targetId } = await call("Target.createTarget", { url: "about:blank" })
  const { sessionId } = await call("Target.attachToTarget", { targetId, flatten: true })
  await call("Page.enable", {}, sessionId)
  await call("Page.addScriptToEvaluateOnNewDocument", { source: prelude }, sessionId)
  await call("Page.navigate", { url: `http://127.0.0.1:${server.address().port}/settings` }, sessionId)

  async function until(expression) {
    for (let tries = 0; tries < 300; tries++) {
      if ((await call("Runtime.evaluate", { expression }, sessionId))?.result.value) return
      await new Promise(later => setTimeout(later, 100))
    }

    throw new Error(`This never became true: ${expression}`)
  }

  return {
    run: code => until(`(${code}), true`),
    shows: text => until(`document.body?.innerText.includes("${text}")`),
    click: label => until(`[...document.querySelectorAll("button")]
      .some(button => button.innerText.trim() == "${label}" && (button.click(), true))`),
  }
}

try {
  const first = await open_settings()
  await first.click("Start an empty book")
  await first.click("Replace the book")

  // A second tab only sees the book once it's on disk.
  await (await open_settings()).shows("Our charity")

  const refused = await open_settings(
    `IDBFactory.prototype.open = () => { throw new DOMException("refused", "UnknownError") }`,
  )
  await refused.shows("The saved book can’t be read")
  await refused.click("Start an empty book")
  await refused.click("Replace the book")
  await refused.shows("This browser couldn’t save the book")
  await (await open_settings()).shows("Our charity")

  // A tab that couldn't read another's save has an old book, which it mustn't save over the new.
  const stale = await open_settings(`
    const begin = IDBDatabase.prototype.transaction
    IDBDatabase.prototype.transaction = function (...parts) {
      if (window.refuses) throw new DOMException("refused", "UnknownError")
      return begin.apply(this, parts)
    }`)
  await stale.shows("Our charity")
  await stale.run("window.refuses = true")
  const writer = await open_settings()
  await writer.shows("Your charity")
  await writer.run(`document.querySelector("input").select(), document.execCommand("insertText", false, "Renamed")`)
  await writer.click("Save")
  await (await open_settings()).shows("Renamed")
  await stale.shows("The saved book can’t be read")
} finally {
  call("Browser.close")
  await has_closed
  server.close()
  fs.rmSync(profile, { recursive: true, force: true, maxRetries: 10 })
}
