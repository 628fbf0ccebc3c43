#!/usr/bin/env node
// Pinches a phone's page. A page test can't see a zoom, move two fingers as one, or flick them.
import assert from "node:assert/strict"
import { setTimeout as sleep } from "node:timers/promises"
import { fresh, launch } from "./chromium.mjs"

const tab = await launch()
const { touch } = tab
const zoom = () => tab.read(`visualViewport.scale`)

async function pointOn(selector, share) {
  const { x, y, width, height } = await tab.box(selector)
  return { x: x + width * share, y: y + height / 2 }
}

const onRope = (strand, cut) => pointOn(`.strand:nth-child(${strand}) .rope`, cut / 20)

// The fingers land together, each moves 50 pixels outward, and they lift together.
async function spread(left, right) {
  const fingers = by => [{ ...left, x: left.x - by, id: 1 }, { ...right, x: right.x + by, id: 2 }]
  await touch("touchStart", fingers(0))
  for (let by = 10; by <= 50; by += 10) await touch("touchMove", fingers(by))
  await touch("touchEnd")
}

async function expectUntouched(what) {
  await sleep(600)
  assert.equal(await tab.bench(), fresh, what)
  const traces = ".held, .take-back :enabled, .cut, .preview, #next-chance"
  assert.equal(await tab.read(`document.querySelectorAll("${traces}").length`), 0, what)
}

await tab.openOnPhone(390, 844)
for (const tool of ["Twist", "Trim", "Split"]) {
  await tab.choose(tool)
  await spread(await onRope(2, 7), await onRope(2, 13))
  await expectUntouched(tool)
  assert.equal(await zoom(), 1, tool)
}

// Two fingers sweep across the page, and lift while they're moving. The second lands after `lead`
// of the first one's steps. The times are given, so that they're as fast on a slow machine.
async function flick(points, [dx, dy], lead) {
  const start = Date.now() / 1000 - 0.07
  const fingers = (step, count) =>
    points.slice(0, count).map(({ x, y }, id) => ({ x: x + dx * step, y: y + dy * step, id }))
  await touch("touchStart", fingers(0, 1), start)
  for (let step = 0; step < 6; step++) {
    if (step === lead) await touch("touchStart", fingers(step, 2), start + step * 0.01)
    await touch("touchMove", fingers(step + 1, step < lead ? 1 : 2), start + (step + 1) * 0.01)
  }
  await touch("touchEnd", [], start + 0.07)
}

// A browser may carry such a flick on unseen, and take the next tap as only stopping it.
const [rope, sameRope, chart] = [await onRope(2, 7), await onRope(2, 13), await pointOn(".plot", 0.5)]
const [right, up] = [[20, 0], [0, -20]]
const flicks = [[rope, sameRope], [rope, chart], [chart, rope]]
  .flatMap(points => [[points, right, 0], [points, up, 0]])
  .concat([[[rope, sameRope], right, 3], [[rope, chart], right, 3]])
for (const how of flicks) {
  const what = JSON.stringify(how)
  await flick(...how)
  await touch("touchStart", [await onRope(1, 8)])
  await touch("touchEnd")
  await sleep(600)
  assert.equal(await tab.bench(), "d8* d12* d20 d20 d20 d20, 2 splits left", what)
  assert.equal(await tab.read(`scrollY`), 0, what)
  await tab.read(`document.querySelector(".take-back button").click()`)
  await expectUntouched(what)
}

// One finger on a rope is enough to stop a zoom.
await spread(await pointOn(".plot", 0.35), await onRope(2, 13))
assert.equal(await zoom(), 1)

await spread(await pointOn(".plot", 0.35), await pointOn(".plot", 0.65))
await expectUntouched("on the chart")
assert.ok((await zoom()) > 1.2, "a pinch on the chart zooms")
await tab.kill()
