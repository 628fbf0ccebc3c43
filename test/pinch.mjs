#!/usr/bin/env node
// Pinches a phone's page. A page test can't see a zoom, or land and lift two fingers as one.
import assert from "node:assert/strict"
import { setTimeout as sleep } from "node:timers/promises"
import { launch } from "./chromium.mjs"

const tab = await launch()
const touch = (type, touchPoints = []) => tab.send("Input.dispatchTouchEvent", { type, touchPoints })
const zoom = () => tab.read(`visualViewport.scale`)

async function pointOn(selector, share) {
  const { x, y, width, height } = await tab.box(selector)
  return { x: x + width * share, y: y + height / 2 }
}

const onRope = (strand, cut) => pointOn(`.strand:nth-child(${strand}) .rope`, cut / 20)

// The fingers land together, each moves 50 pixels outward, and they lift together.
async function spread(left, right) {
  const fingers = by => [{ ...left, x: left.x - by, id: 1 }, { ...right, x: right.x + by, id: 2 }]
  await touch("touchStart", fingers(0))
  for (let by = 10; by <= 50; by += 10) await touch("touchMove", fingers(by))
  await touch("touchEnd")
}

async function expectUntouched(what) {
  await sleep(600)
  assert.equal(await tab.bench(), "d20* d20 d20 d20 d20, 3 splits left", what)
  const traces = ".held, .take-back :enabled, .cut, .preview, #next-chance"
  assert.equal(await tab.read(`document.querySelectorAll("${traces}").length`), 0, what)
}

await tab.openOnPhone(390, 844)
for (const tool of ["Twist", "Trim", "Split"]) {
  await tab.choose(tool)
  await spread(await onRope(2, 7), await onRope(2, 13))
  await expectUntouched(tool)
  assert.equal(await zoom(), 1, tool)
}

// One finger on a rope is enough to stop the zoom, and the next tap counts at once.
await spread(await pointOn(".plot", 0.35), await onRope(2, 13))
assert.equal(await zoom(), 1)
await touch("touchStart", [await onRope(1, 8)])
await touch("touchEnd")
await sleep(600)
assert.equal(await tab.bench(), "d8* d12* d20 d20 d20 d20, 2 splits left")
await tab.read(`document.querySelector(".take-back button").click()`)

await spread(await pointOn(".plot", 0.35), await pointOn(".plot", 0.65))
await expectUntouched("on the chart")
assert.ok((await zoom()) > 1.2, "a pinch on the chart zooms")
await tab.kill()
