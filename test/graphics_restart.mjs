#!/usr/bin/env node
// A page test can't take a 2D canvas away, so this crashes Chromium's graphics process.
import assert from "node:assert/strict"
import { test } from "node:test"
import { setTimeout as sleep } from "node:timers/promises"
import { newPlayer, send } from "./support/chromium.mjs"

// Every canvas's pixels, once they've stopped changing.
async function picture(player) {
  for (let last, tries = 0; tries < 100; tries++) {
    await player.settle()
    const pixels = await player.run(() => [...document.querySelectorAll("canvas")].map(it => it.toDataURL()).join())
    if (pixels === last) return pixels
    last = pixels
    await sleep(300)
  }
  throw Error("A canvas never stopped changing.")
}

async function expectSameAfterRestart(player) {
  const state = async () => [await player.figures(), await player.stored("journal")]
  const [before, stateBefore] = [await picture(player), await state()]
  await player.run(() => {
    window.blank = new Set(document.querySelectorAll("canvas"))
    addEventListener("contextrestored", event => blank.delete(event.target), { capture: true })
  })

  send("Browser.crashGpuProcess")
  await player.until(() => blank.size === 0)
  assert.ok((await picture(player)) === before, "A canvas isn't as it was.")
  assert.deepEqual(await state(), stateBefore)
}

test("the board is painted again after the graphics restart", async t => {
  const player = await newPlayer(t)
  await player.markMirrors()
  assert.equal(await player.figures(), "5|46%|0")
  await expectSameAfterRestart(player)
})

// Every canvas on the page counts, whatever it shows.
const screens = {
  "a hidden theory": player => player.tap("Hide my theory"),
  "a test": player => player.tap("Test mark 1"),
  "a hint's outline": player => player.tap("Hint (−1 ★)"),
  async "a theory with clashes"(player) {
    await player.tap("Half turn")
    await player.touch(8, 4)
  },
  "a restored floor": player => player.digTheRest(),
  async "the gallery"(player) {
    await player.digTheRest()
    await player.tap("Floors")
  },
}

for (const [name, reach] of Object.entries(screens)) {
  test(`${name} comes back just as it was`, async t => {
    const player = await newPlayer(t)
    await player.markMirrors()
    await reach(player)
    await expectSameAfterRestart(player)
  })
}
