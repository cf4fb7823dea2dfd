#!/usr/bin/env node
// The buttons of the waiting list and the draft are in sight, whatever the browser's font.
import assert from "node:assert/strict"
import { Browser, newProfile, serve } from "./support/chromium.mjs"

const fonts = [9, 12, 14, 16, 24]
const widths = [360, 600, 769, 820, 1024, 1280, 1920]

// This runs in the page. A button is out of sight if it passes the side of the window, or of any box
// that scrolls or cuts it off.
async function look() {
  await new Promise(resolve => requestAnimationFrame(() => requestAnimationFrame(resolve)))
  const buttons = [...document.querySelectorAll(":is(.draft, .waiting-list) :is(tbody, footer, .offer) button")]
  const hidden = buttons.filter(button => {
    const { left, right, width } = button.getBoundingClientRect()
    for (let box = button.parentElement; box; box = box.parentElement) {
      if (getComputedStyle(box).overflowX === "visible" && box !== document.documentElement) continue
      const start = box.getBoundingClientRect().left + box.clientLeft
      if (left < start - 0.5 || right > start + box.clientWidth + 0.5) return true
    }
    return width === 0
  })
  return {
    font: parseFloat(getComputedStyle(document.documentElement).fontSize),
    count: buttons.length,
    hidden: hidden.map(button => button.ariaLabel ?? button.textContent),
  }
}

const browser = new Browser(newProfile())
const tab = await browser.open(await serve())
await tab.press("Iron ore", "Leave it waiting", "Weedkiller", "Leave it waiting")
await tab.press("Strike off hopper 901", "Strike it off", "Correct this train")

const faults = []
for (const font of fonts) {
  await tab.send("Page.setFontSizes", { fontSizes: { standard: font } })
  for (const width of widths) {
    await tab.send("Emulation.setDeviceMetricsOverride", { width, height: 900, deviceScaleFactor: 1, mobile: false })
    const seen = await tab.run(look)
    assert.deepEqual([seen.font, seen.count], [font, 28])
    if (seen.hidden.length > 0) faults.push(`a ${font} px font, ${width} px wide, hides ${seen.hidden.at(-1)}`)
  }
}

assert.deepEqual(faults, [])
await browser.quit()
