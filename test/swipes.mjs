#!/usr/bin/env node
// A page test's pinch ends as its fingers lift, so a board that stays zoomed in is tested here.
import assert from "node:assert/strict"
import { test } from "node:test"
import { newPlayer } from "./support/chromium.mjs"

test("with Dig, a drag pans a board that's zoomed in, and only a tap lifts a slab", async t => {
  const player = await newPlayer(t)
  await player.send("Emulation.setPageScaleFactor", { pageScaleFactor: 2 })
  await player.touch(2.5, 12.5, [[0, -5]])
  assert.equal(await player.figures(), "4|26%|0")

  await player.touch(8.5, 12.5, [[-20, 0], [-30, 0], [-40, 0]])
  assert.equal(await player.figures(), "4|26%|0")
  assert.ok(await player.run(() => visualViewport.offsetLeft > 0))
})
