#!/usr/bin/env node
// A browser that's killed just after an older version's yard was moved forgets the move, and makes
// it again. That mustn't cost a change that had been made since.
import assert from "node:assert/strict"
import { setTimeout as sleep } from "node:timers/promises"
import { Browser, newProfile, serve } from "./support/chromium.mjs"

const bare = { wagons: [] }
const oldYard = JSON.stringify({ morning: bare, noon: bare, evening: bare, spacers: 0 })
const counts = tab => tab.texts(".ledger .count, .siding output")

const [address, profile] = [await serve(), newProfile()]
let browser = new Browser(profile)
let tab = await browser.open(address)
await tab.run(text => localStorage.setItem("yard", text), oldYard)
await browser.quit()

browser = new Browser(profile)
tab = await browser.open(address)
await tab.press("One spacer more")
await sleep(3000)
await browser.kill()

browser = new Browser(profile)
tab = await browser.open(address)
await sleep(2000)
assert.deepEqual(await counts(tab), ["0 wagons coupled", "1 spacer on hand"])
await browser.quit()
