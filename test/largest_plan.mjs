#!/usr/bin/env node
// Plans and sends the largest season that's promised, on the built server: 30 shades, and 2,000
// requests that each accept them all. REQUESTS and OTHER_SHADES try other sizes by hand.
import assert from "node:assert/strict"
import { below, call, invited, withMill } from "./built_server.mjs"

const { REQUESTS = 2_000, OTHER_SHADES = 29 } = process.env

async function timed(what, work) {
  const start = performance.now()
  const value = await work()
  const took = Math.round(performance.now() - start)
  console.log(`${what} took ${took} ms`)
  assert(took < 2_000, `${what} took over two seconds`)
  return value
}

await withMill(async mill => {
  const shades = []
  for (let at = 0; at < 30; at++) {
    const shade = { name: `Shade ${at}`, color: "#aabbcc", minimum: 600 + below(1_000) }
    shades.push(await call(mill, "shades/add", shade))
  }

  for (let posted = 0; posted < REQUESTS; posted += 25) {
    const label = await invited(mill, `label${posted}`)
    await Promise.all(Array.from({ length: 25 }, () => {
      const rest = [...shades]
      const pick = () => rest.splice(below(rest.length), 1)[0]
      const [favorite, ...alternatives] = Array.from({ length: 1 + Number(OTHER_SHADES) }, pick)
      const details = { purpose: "Scarves", kilos: 4 + below(17), favorite, alternatives }
      return call(label, "requests/post", { details })
    }))
  }

  const workOut = () => call(mill, "plan/work_out", { left_out: [] })
  const plan = await timed("Planning", workOut)
  assert.deepEqual(await workOut(), plan)

  const terms = plan.vats.map(vat => ({ shade_id: vat.shade.id, terms: "w".repeat(500) }))
  await timed("Sending", () => call(mill, "plan/send", { seen: plan.proposals, terms, days: 7 }))
  const lots = (await call(mill, "batches/list", {})).reverse()
  assert.deepEqual(lots.map(lot => lot.shade.id), plan.vats.map(vat => vat.shade.id))
  assert.equal((await workOut()).set_aside, REQUESTS - plan.left_over.length)
})
