#!/usr/bin/env node
// A coupling that's 3 s old outlasts a killed browser.
import assert from "node:assert/strict"
import { setTimeout as sleep } from "node:timers/promises"
import { Browser, becomesTrue, newProfile, serve } from "./support/chromium.mjs"

const [address, profile] = [await serve(), newProfile()]
let browser = new Browser(profile)
let tab = await browser.open(address)
await tab.press("Iron ore", "Leave it waiting")
await sleep(12_000)
await tab.press("Petrol", "Couple it in gap 11")
await sleep(3000)
await browser.kill()

browser = new Browser(profile)
tab = await browser.open(address)
await becomesTrue(2000, async () => (await tab.texts(".scene .wagon")).length === 11)
assert.deepEqual(await tab.texts(".ledger .count"), ["11 wagons coupled"])
assert.equal((await tab.texts(".scene .wagon")).at(-1), "902 H")
assert.deepEqual(await tab.texts(".waiting-list td[data-label=Number]"), ["901"])
await tab.press("Petrol")
assert.deepEqual(await tab.texts("#prompt"), ["It must wait. The 06:10 can't take it."])
await browser.quit()
