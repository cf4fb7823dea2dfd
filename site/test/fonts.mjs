#!/usr/bin/env node
// The buttons of the waiting list and the draft are in sight, whatever the browser's font.
import assert from "node:assert/strict"
import { readFileSync } from "node:fs"
import { Browser, newProfile, serve } from "./support/chromium.mjs"

const fonts = Array.from({ length: 16 }, (_, at) => 9 + at)

const listed = readFileSync(new URL("support/widths.txt", import.meta.url), "utf8").replace(/#.*/g, "").trim().split(/\s+/)

// The page isn't meant to fit a window under 360 px.
function widthsFor(font) {
  return listed
    .flatMap(it => (it.endsWith("rem") ? [-1, 0, 1].map(side => parseInt(it) * font + side) : parseInt(it)))
    .filter(width => width >= 360)
}

// This runs in the page. A button is out of sight if it passes the side of the window, or of any box
// that scrolls or cuts it off.
async function look() {
  await new Promise(resolve => requestAnimationFrame(() => requestAnimationFrame(resolve)))
  const buttons = [...document.querySelectorAll(":is(.draft, .waiting-list) :is(tbody, footer, .offer) button")]
  const hidden = buttons.filter(button => {
    const { left, right, width } = button.getBoundingClientRect()
    for (let box = button.parentElement; box; box = box.parentElement) {
      if (getComputedStyle(box).overflowX === "visible" && box !== document.documentElement) continue
      const start = box.getBoundingClientRect().left + box.clientLeft
      if (left < start - 0.5 || right > start + box.clientWidth + 0.5) return true
    }
    return width === 0
  })
  return {
    font: parseFloat(getComputedStyle(document.documentElement).fontSize),
    count: buttons.length,
    hidden: hidden.map(button => button.ariaLabel ?? button.textContent),
  }
}

const browser = new Browser(newProfile())
const tab = await browser.open(await serve())
await tab.press("Iron ore", "Leave it waiting", "Weedkiller", "Leave it waiting")
await tab.press("Strike off hopper 901", "Strike it off")

// This one has the longest word that each column can hold.
await tab.press("Liquid", "Yes", "Yes", "Not sure", "Yes")
await tab.run(() => document.querySelector(".weighbridge input").focus())
await tab.send("Input.insertText", { text: "88.888" })
await tab.press("Next", "Working", "Saltmarsh", "Leave it waiting", "Correct this train")

const faults = []

// A touch screen has larger buttons.
for (const pointer of ["mouse", "finger"]) {
  await tab.send("Emulation.setTouchEmulationEnabled", { enabled: pointer === "finger" })
  for (const font of fonts) {
    await tab.send("Page.setFontSizes", { fontSizes: { standard: font } })
    for (const width of widthsFor(font)) {
      await tab.send("Emulation.setDeviceMetricsOverride", { width, height: 900, deviceScaleFactor: 1, mobile: false })
      const seen = await tab.run(look)
      assert.deepEqual([seen.font, seen.count], [font, 30])
      if (seen.hidden.length > 0) faults.push(`${pointer}, ${font} px font, ${width} px wide: ${seen.hidden.at(-1)}`)
    }
  }
}

assert.deepEqual(faults, [])
await browser.quit()
