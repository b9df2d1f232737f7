#!/usr/bin/env node
// Reads the pixels of crowded vats in Chromium, on each screen that draws one.
import assert from "node:assert/strict"
import { call, invited, withMill } from "./built_server.mjs"
import { withTab } from "./chromium.mjs"

const navy = [0x1f, 0x2a, 0x44]
const isNear = (color, pixel) => color.every((part, at) => Math.abs(part - pixel[at]) <= 8)
const shareOf = (color, pixels) => pixels.filter(it => isNear(color, it)).length / pixels.length
const times = (count, kilos) => Array(count).fill(kilos)

// Gives a vat's rows of pixels from the bottom up, and how many of them are below its line.
async function drawing(tab, within) {
  const line = await tab.box(`${within} .vat .line`)
  const inside = await tab.box(`${within} .vat .dye`)
  const rows = (await tab.pixels(inside)).reverse()
  return { rows, line: inside.y + inside.height - line.y - line.height, lineWidth: line.height }
}

await withMill(mill => withTab(mill, async tab => {
  const addShade = (name, minimum) => call(mill, "shades/add", { name, color: "#1f2a44", minimum })

  // Nobody can fill this shade, so the plan leaves each request in its other one.
  const elsewhere = await addShade("Elsewhere", 5_000)

  let label, posted = 0
  async function post(kilos, favorite, alternatives) {
    if (posted++ % 25 === 0) label = await invited(mill, `label${posted}`)
    const details = { purpose: "Scarves", kilos, favorite, alternatives }
    return { label, kilos, id: await call(label, "requests/post", { details }) }
  }

  // Lists a navy shade, with a request for each weight in `favorites` and in `accepting`.
  async function vat(name, minimum, favorites, accepting = []) {
    const [id, requests] = [await addShade(name, minimum), []]
    for (const kilos of favorites) requests.push(await post(kilos, id, []))
    for (const kilos of accepting) requests.push(await post(kilos, elsewhere, [id]))
    return { id, name, requests }
  }

  // Invites all of its requests, and has the first `count` commit.
  async function batchOf({ id, requests }, count) {
    const invitation = { shade_id: id, group: requests.map(it => it.id), days: 7, terms: "" }
    const batch_id = await call(mill, "planning/invite", invitation)
    for (const { label, kilos, id } of requests.slice(0, count)) {
      await call(label, "answers/commit", { seen: { batch_id, request_id: id, kilos, answer: "waiting" } })
    }

    return batch_id
  }

  const screens = ({ id, name }) => [
    ["/", `[href="/vats/${id}"]`],
    [`/vats/${id}`, "aside"],
    ["/plan", `section[aria-label="${name}"]`],
  ]

  async function expectFullOfNavy(name, path, within) {
    await tab.visit(path)
    const { rows, line, lineWidth } = await drawing(tab, within)
    const share = shareOf(navy, rows.slice(0, line).flat())
    assert(share >= 0.75, `${name} is ${Math.round(share * 100)}% navy below its line, at ${path}`)
    assert.equal(shareOf(navy, rows.slice(line + lineWidth).flat()), 0, `${name} is overfull, at ${path}`)
  }

  for (const [count, kilos] of [[80, 5], [40, 10], [400, 1]]) {
    const full = await vat(`Navy of ${count}`, 400, times(count, kilos))
    for (const [path, within] of screens(full)) await expectFullOfNavy(full.name, path, within)
    await expectFullOfNavy(full.name, `/batches/${await batchOf(full, count)}`, "aside")
  }

  // The legend's "Favorite" is solid, and its "Would accept" has the shade in four parts of seven.
  const mixed = await vat("Navy in halves", 400, times(40, 5), times(40, 5))
  await tab.visit("/")
  const { rows, line } = await drawing(tab, screens(mixed)[0][1])
  assert(shareOf(navy, rows.slice(0, line / 2).flat()) >= 0.75, "the lower half isn't solid")
  for (const row of rows.slice(line / 2 + 1, line - 1)) {
    assert(0.4 < shareOf(navy, row) && shareOf(navy, row) < 0.7, "the upper half isn't striped")
  }
}))
