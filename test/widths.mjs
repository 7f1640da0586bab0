#!/usr/bin/env node
// Looks for words that are cut off. A page test's browser draws no scroll bar, which takes up room.
import { check, withFreshBrowser } from "./support/chromium.mjs"

async function widthsThatCutOff(window, selector, widths) {
  const faults = []
  for (const width of widths) {
    const size = { width, height: 900, deviceScaleFactor: 1, mobile: false }
    await window.command("Emulation.setDeviceMetricsOverride", size)
    const fits = await window.read(`{
      const boxes = [...document.querySelectorAll("${selector}")]
      boxes.length > 0 && boxes.every((box) => box.scrollWidth <= box.clientWidth)
    }`)
    if (!fits) faults.push(`${selector} is cut off at ${width}`)
  }

  return faults
}

await check(() =>
  withFreshBrowser(async (openWindow) => {
    const window = await openWindow()
    await window.click("[data-worker=dev] button")
    await window.click(".top-bar .ghost:last-child")
    return await widthsThatCutOff(window, ".comparison .data-table", [961])
  }),
)
