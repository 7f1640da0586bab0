#!/usr/bin/env node
// Holds the mouse's right button down on "Pick cage 2", which mustn't count as a press. It's a
// script because a page test can only hold the left one.
import { setTimeout as sleep } from "node:timers/promises"
import { check, withFreshBrowser } from "./support/chromium.mjs"

// A step takes half a second, but a busy machine can be much slower.
async function clockRunsOn(window) {
  const time = () => window.read(`document.querySelector("time").textContent`)
  const before = await time()
  for (let tries = 0; tries < 200 && (await time()) === before; tries++) await sleep(100)
  return (await time()) !== before
}

await check(() =>
  withFreshBrowser(async (openWindow) => {
    const window = await openWindow()
    await window.click("#play")
    const press = await window.pressOn("#pick-2", "right")
    const ranOn = await clockRunsOn(window)
    await press.letGo()
    await clockRunsOn(window)

    const isPicked = await window.read(`!!document.querySelector("[id^=pick][aria-pressed=true]")`)
    const { entries } = JSON.parse(await window.read("localStorage.season"))
    const faults = []
    if (!ranOn) faults.push("the clock waited for the right button")
    if (isPicked) faults.push("a cage was picked")
    if (entries.length > 0) faults.push("an override was saved")
    return faults
  }),
)
