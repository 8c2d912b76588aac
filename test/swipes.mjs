#!/usr/bin/env node
// Swipes that a page test can't make: on a board that stays zoomed in or is coasting, and in a
// browser that leaves the finger to the page.
import assert from "node:assert/strict"
import { test } from "node:test"
import { newPlayer } from "./support/chromium.mjs"

test("with Dig, a drag pans a board that's zoomed in, and only a tap lifts a slab", async t => {
  const player = await newPlayer(t)
  await player.send("Emulation.setPageScaleFactor", { pageScaleFactor: 2 })
  await player.touch(2.5, 12.5, [[0, -5]])
  assert.equal(await player.figures(), "4|26%|0")

  await player.touch(8.5, 12.5, [[-20, 0], [-30, 0], [-40, 0]])
  assert.equal(await player.figures(), "4|26%|0")
  assert.ok(await player.run(() => visualViewport.offsetLeft > 0))
})

for (const zoom of [1, 2]) {
  test(`at a zoom of ${zoom}, a swipe lifts nothing even if the browser doesn't scroll`, async t => {
    const player = await newPlayer(t)
    await player.send("Emulation.setPageScaleFactor", { pageScaleFactor: zoom })
    await player.run(() => { document.body.style.touchAction = "none" })
    for (const stop of [[20, 0], [-20, 0], [0, 20], [0, -20], [12, -16]]) {
      await player.touch(2.5, 12.5, [stop])
      await player.touch(2.5, 12.5, [stop, [0, 0]])
      assert.equal(await player.figures(), "5|20%|0", `after straying by ${stop}`)
    }

    await player.touch(2.5, 12.5, [[3, 4]])
    assert.equal(await player.figures(), "4|26%|0")
  })
}

// A coasting page goes on for a frame or two after a finger lands. A real fling would be a race.
test("a finger that stops the page as it coasts lifts nothing", async t => {
  const player = await newPlayer(t)
  for (const top of [10, -2]) {
    await player.finger("touchStart", await player.pointAt(2.5, 12.5))
    await player.run(top => scrollBy({ top }), top)
    await player.finger("touchEnd")
    assert.equal(await player.figures(), "5|20%|0")
  }

  await player.touch(2.5, 12.5)
  assert.equal(await player.figures(), "4|26%|0")
})
