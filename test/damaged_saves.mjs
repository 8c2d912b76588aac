#!/usr/bin/env node
// A browser stores any UTF-16 units, but a page test can only give it whole characters.
import assert from "node:assert/strict"
import { test } from "node:test"
import { newPlayer } from "./support/chromium.mjs"

const notice = "Some of your saved progress couldn't be read."
const badScore = `{"entries":{"pond":{"best":\ud800},"atrium":{"best":3}}}`
const unknownField = `{"entries":{"atrium":{"best":3}},"note":"\ud800"}`

async function playerWithSave(t, text) {
  const player = await newPlayer(t)
  await player.store(text)
  await player.load()
  return player
}

function shows(player, words) { return player.run(it => document.body.innerText.includes(it), words) }

// What the gallery says of The Doorstep, The Atrium and The Fishpond.
async function gallery(player) {
  await player.tap("Floors")
  return player.text(".gallery li:nth-child(-n + 3) small")
}

test("half a surrogate pair costs one floor, and a win after it is saved", async t => {
  const player = await playerWithSave(t, badScore)
  assert.ok(await shows(player, notice))
  await player.markMirrors()
  await player.digTheRest()
  assert.ok(!(await shows(player, "couldn't be saved")))

  await player.load()
  assert.ok(await shows(player, "Floor restored") && !(await shows(player, notice)))
  assert.equal(await gallery(player), "★★★|★★★|Buried")
  assert.equal(await player.stored("journal.unread"), badScore.toWellFormed())
})

test("OK ends its notice for good", async t => {
  const player = await playerWithSave(t, badScore)
  await player.tap("OK")
  await player.load()
  assert.ok(!(await shows(player, notice)))
  assert.equal(await gallery(player), "Buried|★★★|Buried")
})

test("in a field that isn't read, it costs nothing", async t => {
  const player = await playerWithSave(t, unknownField)
  await player.dig(0, 0)
  await player.load()
  assert.equal(await player.figures(), "4|26%|0")
  assert.equal(await gallery(player), "Being dug|★★★|Buried")
})

test("whatever is put into a save, and wherever, the next move is saved with the other floors", async t => {
  const junks = ["\ud800", "\udfff", "\udc00\ud800", "😀\ud83d", "\ufffd", "\ufeff", "\uffff", "\0", "\\ud800"]
  const sound = `{"note":"abc","entries":{"pond":{"best":1},"atrium":{"best":3}}}`
  const places = ["{", "bc", "ntries", "ond", "1}", `"atrium`].map(it => sound.indexOf(it))
  const player = await newPlayer(t)
  for (const [row, junk] of junks.entries()) {
    for (const [column, at] of [...places, sound.length].entries()) {
      const text = sound.slice(0, at) + junk + sound.slice(at)

      // Half of the time, the page only finds the damage as it moves.
      const isThereAtFirst = (row + column) % 2 === 0
      await player.store(isThereAtFirst ? text : sound)
      await player.load()
      await player.store(text)
      await player.touch(2.5, 2.5)

      const saved = await player.stored("journal")
      assert.notEqual(saved, text, `Nothing was saved over ${JSON.stringify(text)}`)
      const { doorstep, atrium } = JSON.parse(saved).entries
      assert.deepEqual([doorstep.lifted, atrium.best], [[{ column: 0, row: 0 }], 3])
    }
  }
})

for (const [key, text] of [["journal.unread", badScore], ["journal.replaced", unknownField]]) {
  test(`the copy under ${key} doesn't take the room that the move needs`, async t => {
    const player = await playerWithSave(t, text)
    await player.dig(0, 0)
    assert.equal(await player.stored(key), text.toWellFormed())
    const afterTheMove = await player.stored("journal")

    // This leaves just enough room for that text.
    await player.run(key => {
      localStorage.removeItem(key)
      localStorage.filler = ""
      for (let size = 2 ** 23; size >= 1; size /= 2) {
        try { localStorage.filler += "x".repeat(size) } catch {}
      }
    }, key)
    await player.store(text)
    await player.load()
    await player.dig(0, 0)
    assert.equal(await player.stored("journal"), afterTheMove)
    assert.ok(!(await shows(player, "couldn't be saved")))
  })
}
