#!/usr/bin/env node
// A browser stores any UTF-16 units, but a page test can only give it whole characters.
import assert from "node:assert/strict"
import { test } from "node:test"
import { newPlayer } from "./support/chromium.mjs"

const notice = "Some of your saved progress couldn't be read."
const badScore = `{"entries":{"pond":{"best":\ud800},"atrium":{"best":3}}}`

async function playerWithSave(t, text) {
  const player = await newPlayer(t)
  await player.store(text)
  await player.load()
  return player
}

function shows(player, words) { return player.run(it => document.body.innerText.includes(it), words) }

// What the gallery says of The Doorstep, The Atrium and The Fishpond.
async function gallery(player) {
  await player.tap("Floors")
  return player.text(".gallery li:nth-child(-n + 3) small")
}

test("half a surrogate pair costs one floor, and a win after it is saved", async t => {
  const player = await playerWithSave(t, badScore)
  assert.ok(await shows(player, notice))
  await player.restoreDoorstep()
  assert.ok(!(await shows(player, "couldn't be saved")))

  await player.load()
  assert.ok(await shows(player, "Floor restored") && !(await shows(player, notice)))
  assert.equal(await gallery(player), "★★★|★★★|Buried")
  assert.equal(await player.stored("journal.unread"), badScore.toWellFormed())
})

test("OK ends its notice for good", async t => {
  const player = await playerWithSave(t, badScore)
  await player.tap("OK")
  await player.load()
  assert.ok(!(await shows(player, notice)))
  assert.equal(await gallery(player), "Buried|★★★|Buried")
})

test("in a field that isn't read, it costs nothing", async t => {
  const player = await playerWithSave(t, `{"entries":{"atrium":{"best":3}},"note":"\ud800"}`)
  await player.dig(0, 0)
  await player.load()
  assert.equal(await player.figures(), "4|26%|0")
  assert.equal(await gallery(player), "Being dug|★★★|Buried")
})
