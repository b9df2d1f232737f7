#!/usr/bin/env node
// Reads the pixels of crowded vats in Chromium, on each screen that draws one.
import assert from "node:assert/strict"
import { below, call, invited, withMill } from "./built_server.mjs"
import { withTab } from "./chromium.mjs"

const navy = [0x1f, 0x2a, 0x44]
const isNear = (color, pixel) => color.every((part, at) => Math.abs(part - pixel[at]) <= 8)
const shareOf = (color, pixels) => pixels.filter(it => isNear(color, it)).length / pixels.length
const sum = weights => weights.reduce((total, kilos) => total + kilos, 0)
const times = (count, kilos) => Array(count).fill(kilos)

// Gives a vat's rows of pixels from the bottom up, and how many of them are below its line.
async function drawing(tab, within) {
  const line = await tab.box(`${within} .vat .line`)
  const inside = await tab.box(`${within} .vat .dye`)
  const rows = (await tab.pixels(inside)).reverse()
  return { rows, line: inside.y + inside.height - line.y - line.height, lineWidth: line.height }
}

// The middle of a row is clear of the vat's rounded corners. The legend's "Would accept" has the
// shade in four parts of seven.
function lookOf(row, emptyColor) {
  const middle = row.slice(row.length * 0.3, row.length * 0.7)
  if (shareOf(navy, middle) === 1) return "solid"
  if (shareOf(navy, middle) > 0.4 && shareOf(navy, middle) < 0.7) return "striped"
  if (shareOf(emptyColor, middle) === 1) return "empty"
  return middle.every(([red, , blue]) => red < emptyColor[0] - 30 && blue > red) ? "faint" : "other"
}

// `kilos` has the weight that should have each look, from the bottom up. The line gives the scale.
// Two rows at each edge may be off, and a quarter of the dye may go to the lines between requests.
function expectAgreement({ rows, line, lineWidth }, minimum, kilos, where) {
  const emptyColor = rows.at(-1)[rows[0].length >> 1]
  const isOnLine = y => y >= line && y < line + lineWidth
  let bottom = 0
  for (const [look, weight] of [...Object.entries(kilos), ["empty", Infinity]]) {
    const top = bottom + (weight * line) / minimum
    const band = rows.filter((_, y) => y >= bottom + 2 && y < top - 2 && !isOnLine(y))
    const right = band.filter(row => lookOf(row, emptyColor) === look).length
    const needed = look === "empty" ? band.length : Math.floor(band.length * 0.75)
    assert(right >= needed, `${right} of ${band.length} rows are ${look} in ${where}`)
    bottom = top
  }
}

await withMill(mill => withTab(mill, async tab => {
  const addShade = (name, minimum) => call(mill, "shades/add", { name, color: "#1f2a44", minimum })

  // Nobody can fill this shade, so the plan leaves each request in its other one.
  const elsewhere = await addShade("Elsewhere", 5_000)

  let label, posted = 0
  async function post(kilos, favorite, alternatives) {
    if (posted++ % 25 === 0) label = await invited(mill, `label${posted}`)
    const details = { purpose: "Scarves", kilos, favorite, alternatives }
    return { label, kilos, id: await call(label, "requests/post", { details }) }
  }

  // Lists a navy shade, with a request for each weight in `favorites` and in `accepting`.
  async function vat(name, minimum, favorites, accepting = []) {
    const [id, requests] = [await addShade(name, minimum), []]
    for (const kilos of favorites) requests.push(await post(kilos, id, []))
    for (const kilos of accepting) requests.push(await post(kilos, elsewhere, [id]))
    return { id, name, requests }
  }

  // Invites all of its requests, and has the first `count` commit.
  async function batchOf({ id, requests }, count) {
    const invitation = { shade_id: id, group: requests.map(it => it.id), days: 7, terms: "" }
    const batch_id = await call(mill, "planning/invite", invitation)
    for (const { label, kilos, id } of requests.slice(0, count)) {
      const seen = { batch_id, request_id: id, kilos, answer: "waiting" }
      await call(label, "answers/commit", { seen })
    }

    return batch_id
  }

  const screens = ({ id, name }) => [
    ["/", `[href="/vats/${id}"]`],
    [`/vats/${id}`, "aside"],
    ["/plan", `section[aria-label="${name}"]`],
  ]

  async function expectFullOfNavy(name, path, within) {
    await tab.visit(path)
    const { rows, line, lineWidth } = await drawing(tab, within)
    const share = shareOf(navy, rows.slice(0, line).flat())
    assert(share >= 0.75, `${name} is ${Math.round(share * 100)}% navy below its line, at ${path}`)
    const above = rows.slice(line + lineWidth).flat()
    assert.equal(shareOf(navy, above), 0, `${name} is overfull, at ${path}`)
  }

  for (const [count, kilos] of [[80, 5], [40, 10], [400, 1]]) {
    const full = await vat(`Navy of ${count}`, 400, times(count, kilos))
    for (const [path, within] of screens(full)) await expectFullOfNavy(full.name, path, within)
    await expectFullOfNavy(full.name, `/batches/${await batchOf(full, count)}`, "aside")
  }

  // Looks at a vat on each screen, and then at its batch once some have committed.
  async function expectTrueDrawings(name, minimum, favorites, accepting) {
    const made = await vat(name, minimum, favorites, accepting)
    const all = [...favorites, ...accepting]
    const fills = sum(all) >= minimum
    async function look(path, within, kilos) {
      await tab.visit(path)
      expectAgreement(await drawing(tab, within), minimum, kilos, `${name}, at ${path}`)
    }

    for (const [path, within] of screens(made).filter(([path]) => fills || path !== "/plan")) {
      await look(path, within, { solid: sum(favorites), striped: sum(accepting) })
    }

    if (!fills) return
    const count = below(all.length + 1)
    const kilos = { solid: sum(all.slice(0, count)), faint: sum(all.slice(count)) }
    await look(`/batches/${await batchOf(made, count)}`, "aside", kilos)
  }

  await expectTrueDrawings("Navy in halves", 400, times(40, 5), times(40, 5))

  // Most requests are small, and now and then one is large. A vat is from half full to overfull.
  const drawn = count => Array.from({ length: count }, () => 1 + below(below(10) === 0 ? 60 : 6))
  for (const count of [1, 2, 5, 9, 14, 20, 35, 60, 150, 300]) {
    const liking = below(count + 1)
    const [favorites, accepting] = [drawn(liking), drawn(count - liking)]
    const minimum = Math.ceil(sum([...favorites, ...accepting]) * [0.6, 0.9, 1, 2][below(4)])
    await expectTrueDrawings(`Navy of ${liking} in ${count}`, minimum, favorites, accepting)
  }
}))
