#!/usr/bin/env node
// Kills the browser after three rolls, and presses R as soon as the page is drawn again.
import assert from "node:assert/strict"
import { setTimeout as sleep } from "node:timers/promises"
import { launch } from "./chromium.mjs"

let tab = await launch()
const click = selector => tab.read(`document.querySelector("${selector}")?.click()`)
const texts = selector =>
  tab.read(`[...document.querySelectorAll("${selector}")].map(it => it.textContent)`)

async function until(condition) {
  for (let tries = 0; tries < 200 && !(await condition()); tries++) await sleep(100)
}

await tab.open()
await sleep(2000)
await click(".strand:nth-child(2) .die")
await click(".strand:nth-child(2) .die")

// The browser writes that day to disk meanwhile, and is then slow to write another.
await sleep(8000)
for (let needle = 0; needle < 3; needle++) {
  await click(".strand:first-child:not(.picked) .die")
  await click(".bench .primary")
  await until(() => tab.read(`!!document.querySelector(".tray button:enabled")`))
  await click(".tray button")
  await click(".bench:has(.first-roll) footer button")
}

const rolls = (await texts(".slot small")).slice(0, 4)
assert.equal(rolls[3], "On offer")
await sleep(2000)
await tab.kill()

// Only a real press shows the fault, and a script's click doesn't.
tab = await launch()
await tab.send("Emulation.setCPUThrottlingRate", { rate: 4 })
await tab.open()
await tab.send("Input.dispatchKeyEvent", { type: "keyDown", key: "r", code: "KeyR", text: "r" })

async function expectDarning(when) {
  await until(async () => (await texts(".slot small"))[3] === "On offer")
  assert.deepEqual((await texts(".slot small")).slice(0, 4), rolls, when)
  assert.equal(await tab.bench(), "d20 d20, 12 splits left", when)
}

await expectDarning("after the press")
await tab.open()
await expectDarning("after a reload")
await tab.kill()
