// Starts the built server for a script, and calls it as the page would.
import assert from "node:assert/strict"
import { spawn } from "node:child_process"
import { randomUUID } from "node:crypto"
import { setTimeout as sleep } from "node:timers/promises"

const { PROGRAM, PORT } = process.env
const password = "a-long-password"

// It prints each mail, which is how the labels get their links.
const env = { PORT, SMTP: "log", ADMIN_EMAIL: "admin@example.com", ADMIN_PASSWORD: password }
const server = spawn(PROGRAM, { env, timeout: 300_000 })
let printed = ""
for (const stream of [server.stdout, server.stderr]) stream.on("data", text => (printed += text))

async function printedSoon(pattern) {
  for (let tries = 0; tries < 6_000; tries++) {
    const found = printed.match(pattern)
    if (found) return found
    await sleep(10)
  }

  assert.fail(`the server never printed ${pattern}:\n${printed.slice(-2_000)}`)
}

async function post(cookie, path, args) {
  const reply = await fetch(`http://127.0.0.1:${PORT}/_calls/${path}`, {
    method: "POST",
    headers: { cookie, "content-type": "application/json", "idempotency-key": randomUUID() },
    body: JSON.stringify(args),
  })

  const text = await reply.text()
  assert.equal(reply.status, 200, `${path}: ${text}`)
  const cookies = reply.headers.getSetCookie().map(it => it.split(";")[0])
  return { value: JSON.parse(text), cookie: cookies.join("; ") }
}

export const call = async (...args) => (await post(...args)).value
const signIn = async email => (await post("", "account/sign_in", { email, password })).cookie

export async function invited(mill, name) {
  const email = `${name}@example.com`
  printed = ""
  await call(mill, "people/invite", { name, email, role: "designer" })
  const [, code] = await printedSoon(/reset#([\w.-]+)[^\w.-]/)
  await call("", "reset/set_password", { code, password })
  return signIn(email)
}

// Runs `work` with the admin's cookie, and then stops the server.
export async function withMill(work) {
  try {
    await printedSoon(/ready/)
    await work(await signIn("admin@example.com"))
  } finally {
    server.kill()
  }
}

// Every run draws the same numbers.
let seed = 1
export const below = limit => (seed = (seed * 48_271) % 2_147_483_647) % limit
