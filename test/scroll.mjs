#!/usr/bin/env node
// Flicks a phone's page, and stops it with a finger on a rope. A page test's page never glides.
import assert from "node:assert/strict"
import { setTimeout as sleep } from "node:timers/promises"
import { fresh, launch } from "./chromium.mjs"

const tab = await launch()
const { touch } = tab

// The times are given, so that the flick is as fast on a slow machine.
async function flick() {
  const start = Date.now() / 1000 - 0.05
  await touch("touchStart", [{ x: 200, y: 450 }], start)
  for (let step = 1; step <= 4; step++) {
    await touch("touchMove", [{ x: 200, y: 450 - 50 * step }], start + step * 0.01)
  }
  await touch("touchEnd", [], start + 0.05)
}

async function press(point, { slide = 0, hold = 0 }) {
  await touch("touchStart", [point])
  for (let step = 1; slide && step <= 4; step++) {
    await touch("touchMove", [{ x: point.x + (slide * step) / 4, y: point.y }])
  }
  await sleep(hold)
  await touch("touchEnd")
}

// A tap straight after this doesn't wait for its click, but one after a flick has to again.
async function pinchRope() {
  await tab.read(`scrollTo(0, 200)`)
  await sleep(300)
  const { x, y } = await tab.box(".strand:first-child .rope")
  await touch("touchStart", [1, 2].map(id => ({ x: x + 80 * id, y: y + 22, id })))
  await touch("touchEnd")
  await tab.read(`scrollTo(0, 0)`)
  await sleep(300)
}

await tab.openOnPhone(390, 664)

// With room below, the page can't come to its end before the finger lands.
await tab.read(`
  document.body.style.paddingBottom = "2000px"
  addEventListener("pointerdown", event => landedOn = event.target.className, true)
  addEventListener("scrollend", () => stoppedBy ??= landedOn)`)

// A finger can't be aimed exactly at a moving page, so this tries until one has stopped it on a rope.
async function stopScroll(tool, finger) {
  for (let tries = 0; tries < 20; tries++) {
    await tab.choose(tool)
    await tab.read(`document.querySelector(".take-back button:last-child").click(); scrollTo(0, 0)`)
    await sleep(300)
    if (finger.afterPinch) await pinchRope()
    await tab.read(`landedOn = stoppedBy = null`)
    await flick()
    await tab.read(`new Promise(done => {
      const deadline = performance.now() + 2000
      const look = () => scrollY > 260 || performance.now() > deadline ? done() : requestAnimationFrame(look)
      look()
    })`)
    const rope = await tab.box(".strand:nth-child(2) .rope")
    await press({ x: rope.x + rope.width * 0.4, y: Math.max(rope.y, 0) }, finger)
    await sleep(400)
    if ((await tab.read(`stoppedBy`)) === "plain rope") return
  }
  assert.fail("no finger stopped the page on a rope")
}

// However the finger then wobbles, slides or rests, all that it meant was to stop the page.
const fingers = [
  {}, { slide: 5 }, { slide: 12 }, { slide: 60 }, { hold: 100 }, { hold: 600 }, { afterPinch: true },
]
for (const tool of ["Split", "Trim", "Twist"]) {
  for (const finger of fingers) {
    await stopScroll(tool, finger)
    const what = `${tool}, ${JSON.stringify(finger)}`
    assert.equal(await tab.bench(), fresh, what)
    assert.ok(await tab.read(`!document.querySelector(".held, .take-back :enabled")`), what)
  }
}

await tab.choose("Split")
await sleep(600)
const rope = await tab.box(".strand:first-child .rope")
await press({ x: rope.x + rope.width * 0.2, y: rope.y + 22 }, { slide: rope.width * 0.2 })
await sleep(400)
assert.equal(await tab.bench(), "d8* d12* d20 d20 d20 d20, 2 splits left")
assert.equal(await tab.read(`document.querySelector("#chance").textContent`), "62.5%")
await tab.kill()
