#!/usr/bin/env node
// Looks for words that are cut off, at every width from 360 pixels up. It's a script because a page
// test's browser draws no scroll bar, which takes up room.
import { check, withFreshBrowser } from "./support/chromium.mjs"

// The page stops growing at 1536 pixels, and its scroll bar takes 15 more.
const widths = Array.from({ length: 1200 }, (_, at) => 360 + at)

// Each card is as wide at one station as at another, so this covers every job.
const showLongestWords = `{
  const reasons = ["Bench backed up", "Refunds overdue", "Posted by you", "Packing next"]
  document.querySelectorAll(".in-hand").forEach((card, at) => {
    card.querySelector("b").lastChild.data = "Espadrille 40"
    card.querySelector("small").textContent = reasons[at]
  })
}`

async function widthsThatCutOff(window, selector) {
  const faults = []
  for (const width of widths) {
    const size = { width, height: 900, deviceScaleFactor: 1, mobile: false }
    await window.command("Emulation.setDeviceMetricsOverride", size)
    const fits = await window.read(`{
      const boxes = [...document.querySelectorAll("${selector}")]
      boxes.length > 0 && boxes.every((box) => box.scrollWidth <= box.clientWidth)
    }`)
    if (!fits) faults.push(`${selector} is cut off at ${width}`)
  }

  return faults
}

await check(() =>
  withFreshBrowser(async (openWindow) => {
    const window = await openWindow()
    await window.read(showLongestWords)
    const cards = await widthsThatCutOff(window, ".token")
    await window.click("[data-worker=dev] button")
    await window.click(".top-bar .ghost:last-child")
    const tables = await widthsThatCutOff(window, ".comparison :is(.data-table, th, td)")
    return [...cards, ...tables]
  }),
)
