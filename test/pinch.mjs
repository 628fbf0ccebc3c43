#!/usr/bin/env node
// Pinches a phone's page. A page test can't see a zoom, move two fingers as one, or flick them.
import assert from "node:assert/strict"
import { setTimeout as sleep } from "node:timers/promises"
import { launch } from "./chromium.mjs"

const tab = await launch()
const touch = (type, touchPoints = [], timestamp) =>
  tab.send("Input.dispatchTouchEvent", { type, touchPoints, timestamp })
const zoom = () => tab.read(`visualViewport.scale`)

async function pointOn(selector, share) {
  const { x, y, width, height } = await tab.box(selector)
  return { x: x + width * share, y: y + height / 2 }
}

const onRope = (strand, cut) => pointOn(`.strand:nth-child(${strand}) .rope`, cut / 20)

// The fingers land together, each moves 50 pixels outward, and they lift together.
async function spread(left, right) {
  const fingers = by => [{ ...left, x: left.x - by, id: 1 }, { ...right, x: right.x + by, id: 2 }]
  await touch("touchStart", fingers(0))
  for (let by = 10; by <= 50; by += 10) await touch("touchMove", fingers(by))
  await touch("touchEnd")
}

async function expectUntouched(what) {
  await sleep(600)
  assert.equal(await tab.bench(), "d20* d20 d20 d20 d20, 3 splits left", what)
  const traces = ".held, .take-back :enabled, .cut, .preview, #next-chance"
  assert.equal(await tab.read(`document.querySelectorAll("${traces}").length`), 0, what)
}

await tab.openOnPhone(390, 844)
for (const tool of ["Twist", "Trim", "Split"]) {
  await tab.choose(tool)
  await spread(await onRope(2, 7), await onRope(2, 13))
  await expectUntouched(tool)
  assert.equal(await zoom(), 1, tool)
}

// Two fingers sweep across the page, and lift while they're moving. The times are given, so that
// they're as fast on a slow machine.
async function flick(first, second, [dx, dy]) {
  const start = Date.now() / 1000 - 0.06
  const fingers = step => [first, second].map(({ x, y }, id) => ({ x: x + dx * step, y: y + dy * step, id }))
  await touch("touchStart", fingers(0).slice(0, 1), start)
  await touch("touchStart", fingers(0), start + 0.01)
  for (let step = 1; step <= 4; step++) await touch("touchMove", fingers(step), start + 0.01 + step * 0.01)
  await touch("touchEnd", [], start + 0.06)
}

// A browser may carry such a flick on unseen, and take the next tap as only stopping it.
const [rope, sameRope, chart] = [await onRope(2, 7), await onRope(2, 13), await pointOn(".plot", 0.5)]
for (const fingers of [[rope, sameRope], [rope, chart], [chart, rope]]) {
  for (const way of [[20, 0], [0, -20]]) {
    const what = JSON.stringify({ fingers, way })
    await flick(...fingers, way)
    await touch("touchStart", [await onRope(1, 8)])
    await touch("touchEnd")
    await sleep(600)
    assert.equal(await tab.bench(), "d8* d12* d20 d20 d20 d20, 2 splits left", what)
    assert.equal(await tab.read(`scrollY`), 0, what)
    await tab.read(`document.querySelector(".take-back button").click()`)
    await expectUntouched(what)
  }
}

// One finger on a rope is enough to stop a zoom.
await spread(await pointOn(".plot", 0.35), await onRope(2, 13))
assert.equal(await zoom(), 1)

await spread(await pointOn(".plot", 0.35), await pointOn(".plot", 0.65))
await expectUntouched("on the chart")
assert.ok((await zoom()) > 1.2, "a pinch on the chart zooms")
await tab.kill()
