#!/usr/bin/env node
// Times the built page in Chromium, with thousands of cases that one change breaks. CASES says how
// many. It counts the time for which the tab is busy, since other work on the machine affects that
// less than the clock's.
import assert from "node:assert"
import { spawn } from "node:child_process"
import { once } from "node:events"
import { writeFileSync } from "node:fs"
import { setTimeout as sleep } from "node:timers/promises"

const { PROGRAM, URL, CASES = "2000", CHROME_PATH = "chromium", SKIP_FILE } = process.env
const ADMIN = { email: "admin@example.com", password: "a-password" }
const ACTIONS = ["Take payment", "Refund", "Send reminder"]
const RULE = "/rules/one?state=Past%20due&event=Customer%20cancels"

// ## The server

const settings = { ...process.env, ADMIN_EMAIL: ADMIN.email, ADMIN_PASSWORD: ADMIN.password }
const server = spawn(PROGRAM, { env: settings, stdio: "ignore" })
let cookie = ""

async function call(name, values = {}) {
  const reply = await fetch(`${URL}/_calls/${name}`, {
    method: "POST",
    headers: { "content-type": "application/json", origin: URL, "idempotency-key": crypto.randomUUID(), cookie },
    body: JSON.stringify(values),
  })
  const text = await reply.text()
  assert(reply.ok, `${name}: ${text}`)
  cookie ||= reply.headers.getSetCookie().map(line => line.split(";")[0]).join("; ")
  return JSON.parse(text || "null")
}

// ## The browser, which is driven by its DevTools protocol

const flags = ["--headless", "--no-sandbox", "--remote-debugging-pipe", "--user-data-dir=profile"]
const browser = spawn(CHROME_PATH, [...flags, "--window-size=1280,900"], {
  stdio: ["ignore", "ignore", "ignore", "pipe", "pipe"],
})
process.on("exit", () => { server.kill(); browser.kill() })
browser.on("error", () => { writeFileSync(SKIP_FILE, "Chromium didn't start."); process.exit() })

const answers = []
let unread = "", sessionId
browser.stdio[4].setEncoding("utf8").on("data", text => {
  const messages = (unread + text).split("\0")
  unread = messages.pop()
  for (const { id, result } of messages.map(message => JSON.parse(message))) answers[id - 1]?.(result)
})

function send(method, params = {}) {
  return new Promise(answer => {
    browser.stdio[3].write(JSON.stringify({ id: answers.push(answer), method, params, sessionId }) + "\0")
  })
}

async function evaluate(expression) {
  return (await send("Runtime.evaluate", { expression, returnByValue: true, awaitPromise: true }))?.result.value
}

async function until(isDone, what) {
  const deadline = Date.now() + 180_000
  while (!await isDone()) {
    assert(Date.now() < deadline, `Gave up waiting for ${what}.`)
    await sleep(100)
  }
}

const find = (selector, text = "") =>
  `[...document.querySelectorAll("${selector}")].find(it => it.textContent.includes("${text}"))`

// Waits until there's such an element, and it has been painted.
async function shows(selector, text) {
  await until(() => evaluate(`!!${find(selector, text)}`), `${selector} ${text}`)
  await evaluate("new Promise(done => requestAnimationFrame(() => setTimeout(done)))")
}

const press = (selector, text) => evaluate(`${find(selector, text)}.click()`)

async function busySeconds() {
  return (await send("Performance.getMetrics")).metrics.find(it => it.name == "TaskDuration").value
}

async function timed(steps) {
  await sleep(500)
  const before = await busySeconds()
  await steps()
  return await busySeconds() - before
}

// A slow moment can spoil a measurement, so there are three tries.
async function expectAtMostTwice(what, measure, measureUsual) {
  for (let tries = 0; tries < 3; tries++) {
    const [seconds, usual] = [await measure(), await measureUsual()]
    console.log(`${what}: ${seconds.toFixed(1)} s, against ${usual.toFixed(1)} s`)
    if (seconds <= 2 * usual) return
  }
  assert.fail(`${what} takes over twice as long as it should.`)
}

// ## The screens

async function visit(address, selector, text) {
  await send("Page.navigate", { url: URL + address })
  await shows(selector, text)
}

async function fillInForm(proposal = "") {
  await visit(`${RULE}&proposal=${proposal}`, ".choices")
  await press(".choices label", "Leaving")
  for (const action of ACTIONS) await press(".choices label", action)
  await shows("[aria-busy=false] .difference:first-of-type .unkept", ACTIONS.at(-1))
}

async function showsProposal() {
  await shows("#edited-rules + section .impact .danger", CASES)
  assert.equal(await evaluate(`document.querySelectorAll(".difference").length`), CASES)
}

async function fromForm(button, proposal) {
  await fillInForm(proposal)
  return timed(async () => { await press("button", button); await showsProposal() })
}

// The newest proposal is listed first.
async function fromLink() {
  await visit("/changes", "main a")
  return timed(async () => { await press("main a"); await showsProposal() })
}

function openOtherProposal() {
  const trigger = { state: "Leaving", event: "Retries run out" }
  return call("proposals/open", { trigger, outcome: { next: "Paused" }, summary: { title: "Mine" } })
}

await until(() => fetch(`${URL}/healthz`).catch(() => false), "the server")
await call("account/sign_in", ADMIN)
await call("example/load")
const promises = ACTIONS.map(action => ({ action, frequency: { exactly: 0 } }))
const script = { start: "Past due", events: ["Customer cancels"], expected: "Canceled", promises }
for (let number = 0; number < CASES; number++) await call("cases/add", { details: { title: `Case ${number}`, script } })

const { targetId } = await send("Target.createTarget", { url: "about:blank" })
sessionId = (await send("Target.attachToTarget", { targetId, flatten: true })).sessionId
await send("Performance.enable", { timeDomain: "threadTicks" })
for (const [name, value] of cookie.split("; ").map(pair => pair.split("="))) {
  await send("Network.setCookie", { name, value, url: URL })
}

await expectAtMostTwice("Propose this", () => fromForm("Propose this"), fromLink)
await expectAtMostTwice(
  "Add to the proposal",
  async () => fromForm("Add to the proposal", await openOtherProposal()),
  fromLink,
)

// Going straight from one long screen to another shouldn't take much longer than going by way of a
// short one. These are the screens that draw something for every case, apart from the rule's form.
const id = (await call("proposals/list"))[0].id
const { changes, differences } = (await call("changes/review", { id })).replayed.impact
const cases = differences.map(({ case: { id, script }, before, after }) => ({
  id, expected: script.expected, promises: script.promises,
  before: before.ending, after: after.ending, totals_before: before.totals, totals_after: after.totals,
}))
await call("proposals/save", { id, seen: { changes, cases } })

const longScreens = [["/", "#unsettled"], [`/changes/${id}`, "#edited-rules"], [RULE, "#visitors"]]
const shortScreen = ["/account", "input[type=password]"]

// The logo's link stands in for any link between those screens.
async function follow(start, ...rest) {
  await visit(...start)
  return timed(async () => {
    for (const [address, selector] of rest) {
      await evaluate(`document.querySelector(".brand").href = "${address}"`)
      await press(".brand")
      await shows(selector)
    }
  })
}

for (const [i, from] of longScreens.entries()) {
  const to = longScreens[(i + 1) % longScreens.length]
  await expectAtMostTwice(`From ${from[1]} to ${to[1]}`, () => follow(from, to), () => follow(from, shortScreen, to))
}

send("Browser.close")
await once(browser, "exit")
process.exit()
