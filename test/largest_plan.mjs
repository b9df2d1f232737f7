#!/usr/bin/env node
// Plans and sends the largest season that's promised, on the built server: 30 shades, and 2,000
// requests that each accept them all. REQUESTS and OTHER_SHADES try other sizes by hand.
import assert from "node:assert/strict"
import { spawn } from "node:child_process"
import { randomUUID } from "node:crypto"
import { setTimeout as sleep } from "node:timers/promises"

const { PROGRAM, PORT, REQUESTS = 2_000, OTHER_SHADES = 29 } = process.env
const password = "a-long-password"

// It prints each mail, which is how the labels get their links.
const env = { PORT, SMTP: "log", ADMIN_EMAIL: "admin@example.com", ADMIN_PASSWORD: password }
const server = spawn(PROGRAM, { env, timeout: 300_000 })
let printed = ""
for (const stream of [server.stdout, server.stderr]) stream.on("data", text => (printed += text))

async function printedSoon(pattern) {
  for (let tries = 0; tries < 6_000; tries++) {
    const found = printed.match(pattern)
    if (found) return found
    await sleep(10)
  }

  assert.fail(`the server never printed ${pattern}:\n${printed.slice(-2_000)}`)
}

async function post(cookie, path, args) {
  const reply = await fetch(`http://127.0.0.1:${PORT}/_calls/${path}`, {
    method: "POST",
    headers: { cookie, "content-type": "application/json", "idempotency-key": randomUUID() },
    body: JSON.stringify(args),
  })

  const text = await reply.text()
  assert.equal(reply.status, 200, `${path}: ${text}`)
  const cookies = reply.headers.getSetCookie().map(it => it.split(";")[0])
  return { value: JSON.parse(text), cookie: cookies.join("; ") }
}

const call = async (...args) => (await post(...args)).value
const signIn = async email => (await post("", "account/sign_in", { email, password })).cookie

async function invited(mill, name) {
  const email = `${name}@example.com`
  printed = ""
  await call(mill, "people/invite", { name, email, role: "designer" })
  const [, code] = await printedSoon(/reset#([\w.-]+)[^\w.-]/)
  await call("", "reset/set_password", { code, password })
  return signIn(email)
}

async function timed(what, work) {
  const start = performance.now()
  const value = await work()
  const took = Math.round(performance.now() - start)
  console.log(`${what} took ${took} ms`)
  assert(took < 2_000, `${what} took over two seconds`)
  return value
}

let seed = 1
const below = limit => (seed = (seed * 48_271) % 2_147_483_647) % limit

try {
  await printedSoon(/ready/)
  const mill = await signIn("admin@example.com")
  const shades = []
  for (let at = 0; at < 30; at++) {
    const shade = { name: `Shade ${at}`, color: "#aabbcc", minimum: 600 + below(1_000) }
    shades.push(await call(mill, "shades/add", shade))
  }

  for (let posted = 0; posted < REQUESTS; posted += 25) {
    const label = await invited(mill, `label${posted}`)
    await Promise.all(Array.from({ length: 25 }, () => {
      const rest = [...shades]
      const pick = () => rest.splice(below(rest.length), 1)[0]
      const [favorite, ...alternatives] = Array.from({ length: 1 + Number(OTHER_SHADES) }, pick)
      const details = { purpose: "Scarves", kilos: 4 + below(17), favorite, alternatives }
      return call(label, "requests/post", { details })
    }))
  }

  const workOut = () => call(mill, "plan/work_out", { left_out: [] })
  const plan = await timed("Planning", workOut)
  assert.deepEqual(await workOut(), plan)

  const terms = plan.vats.map(vat => ({ shade_id: vat.shade.id, terms: "w".repeat(500) }))
  await timed("Sending", () => call(mill, "plan/send", { seen: plan.proposals, terms, days: 7 }))
  const lots = (await call(mill, "batches/list", {})).reverse()
  assert.deepEqual(lots.map(lot => lot.shade.id), plan.vats.map(vat => vat.shade.id))
  assert.equal((await workOut()).set_aside, REQUESTS - plan.left_over.length)
} finally {
  server.kill()
}
