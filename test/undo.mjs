#!/usr/bin/env node
// Replaces a club with the largest one, on a slowed processor, and presses Undo ten seconds after
// the page responds again. A page test can't, since its clock stops while the page works.
import assert from "node:assert/strict"
import { spawn } from "node:child_process"
import fs from "node:fs"
import http from "node:http"
import path from "node:path"
import os from "node:os"

// This runs in the page, and returns the members that it's left with.
async function replaceAndUndo() {
  const frame = () => new Promise(done => requestAnimationFrame(() => setTimeout(done)))
  const texts = selector => [...document.querySelectorAll(selector)].map(found => found.textContent)
  const button = label =>
    [...document.querySelectorAll("button")].find(found => found.textContent.trim() === label)
  const until = async condition => { do await frame(); while (!condition()) }
  const press = async label => {
    await until(() => button(label))
    button(label).click()
  }
  const plant = async (opener, text) => {
    await press(opener)
    await until(() => document.querySelector("textarea"))
    document.querySelector("textarea").value = text
    document.querySelector("textarea").dispatchEvent(new Event("input", { bubbles: true }))
    await press("Grow the tree")
  }

  await plant("Paste your ratings", "Name,Dune,Emma\nAda,5,3\nBea,4,4")
  await press("Turn the table around")
  const places = [...Array(200).keys()]
  const lines = places.map(member => [member, ...places.map(book => (member * book) % 11 % 5 + 1)])
  await plant("Edit your ratings", [["Name", ...places], ...lines].join("\n"))
  await until(() => texts(".spine").length === 200)
  await new Promise(done => setTimeout(done, 10_000))
  if (!button("Undo")) return "Undo has gone"
  button("Undo").click()
  await until(() => texts(".spine").length === 2)
  return texts(".member").join(" ")
}

const types = { ".html": "text/html", ".js": "text/javascript", ".css": "text/css" }
const server = http.createServer((request, response) => {
  const file = path.join(process.env.SITE, request.url === "/" ? "index.html" : request.url)
  if (!fs.existsSync(file)) return response.writeHead(404).end()
  response.writeHead(200, { "content-type": types[path.extname(file)] ?? "text/plain" })
  response.end(fs.readFileSync(file))
})
await new Promise(done => server.listen(0, "127.0.0.1", done))

// Chromium has no sandbox for root, and it stops when its pipe closes.
const profile = fs.mkdtempSync(path.join(os.tmpdir(), "undo-"))
const flags = ["--headless", "--remote-debugging-pipe", `--user-data-dir=${profile}`]
if (process.getuid() === 0) flags.push("--no-sandbox")
const chromium = spawn(process.env.CHROME_PATH ?? "chromium", flags, {
  stdio: ["ignore", "ignore", "ignore", "pipe", "pipe"],
})
setTimeout(() => assert.fail("The page didn't finish in five minutes."), 300_000).unref()

// Each is a reply's number or an event's name, with what to call when it comes.
const awaited = new Map()
const next = key => new Promise(done => awaited.set(key, done))
let unread = "", sessionId, id = 0
chromium.stdio[4].setEncoding("utf8").on("data", text => {
  const messages = (unread + text).split("\0")
  unread = messages.pop()
  for (const message of messages.map(text => JSON.parse(text))) {
    awaited.get(message.id ?? message.method)?.(message)
  }
})

async function send(method, params) {
  chromium.stdio[3].write(JSON.stringify({ id: ++id, method, params, sessionId }) + "\0")
  const reply = await next(id)
  assert.ifError(reply.error ?? reply.result.exceptionDetails)
  return reply.result
}

const { targetId } = await send("Target.createTarget", { url: "about:blank" })
sessionId = (await send("Target.attachToTarget", { targetId, flatten: true })).sessionId
await send("Page.enable")
await Promise.all([
  next("Page.loadEventFired"),
  send("Page.navigate", { url: `http://127.0.0.1:${server.address().port}/` }),
])
await send("Emulation.setCPUThrottlingRate", { rate: 4 })
const { result } =
  await send("Runtime.evaluate", { expression: `(${replaceAndUndo})()`, awaitPromise: true })

await new Promise(done => chromium.on("exit", done).kill())
server.close()
fs.rmSync(profile, { recursive: true, maxRetries: 10 })
assert.equal(result.value, "Ada Bea")
