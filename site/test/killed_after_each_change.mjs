#!/usr/bin/env node
// Whatever has changed the yard, a browser that's killed 3 s later opens with that very yard.
import assert from "node:assert/strict"
import { setTimeout as sleep } from "node:timers/promises"
import { Browser, becomesTrue, newProfile, serve } from "./support/chromium.mjs"

// Each ends with a different one of the ways to change the yard.
const changes = [
  ["Iron ore", "Leave it waiting"],
  ["One spacer more"],
  ["Correct this train", "Take out empty van 820", "Save"],
  ["Strike off hopper 901", "Strike it off"],
  ["Put it back"],
  ["Weedkiller", "Couple it in gap 10"],
  ["One spacer more", "Place it: empty van 820", "Couple it in gap 12", "Undo"],
  ["New shift", "Start it"],
]

const parts = ".ledger .count, .siding output, .scene .wagon:not(.late), .waiting-list :is(td, .offer)"
const shown = async tab => (await tab.texts(parts)).join("|")

const [address, profile] = [await serve(), newProfile()]
let browser = new Browser(profile)
let tab = await browser.open(address)
for (const steps of changes) {
  const before = await shown(tab)
  await tab.press(...steps)
  await sleep(3000)
  const after = await shown(tab)
  assert.notEqual(after, before)
  await browser.kill()

  browser = new Browser(profile)
  tab = await browser.open(address)
  await becomesTrue(2000, async () => (await shown(tab)) === after)
  assert.equal(await shown(tab), after, `"${steps.at(-1)}" was lost`)
}

await browser.quit()
