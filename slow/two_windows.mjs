#!/usr/bin/env node
// Lends Dev in one window while another plays at 16×, in a real Chromium that's slowed four times.
// Page tests can't make two windows truly race. Run `stet build`, and then this, from the top folder.
import { setTimeout as sleep } from "node:timers/promises"
import { check, withFreshBrowser } from "../test/support/chromium.mjs"

const tries = 25

const shownIn = (window) =>
  window.read(`[...document.querySelectorAll("time, #play, [data-worker=dev] button")]
    .map((element) => element.textContent).join(" | ")`)

async function faultsOfLendingAfter(delay, openWindow) {
  const [first, second] = [await openWindow(), await openWindow()]
  for (const window of [first, second]) {
    await window.command("Emulation.setCPUThrottlingRate", { rate: 4 })
  }

  await first.click(".segmented :last-child")
  await first.click("#play")
  await sleep(delay)
  await second.click("[data-worker=dev] button")
  await sleep(2000)

  const reloaded = await openWindow()
  const shown = await Promise.all([first, second, reloaded].map(shownIn))
  const { entries } = JSON.parse(await reloaded.read("localStorage.season"))
  const agree = new Set(shown).size === 1 && shown[0].endsWith("Play | Call back")
  return agree && entries.length === 1 ? [] : [`${shown.join(", ")}, ${entries.length} saved`]
}

await check(async () => {
  const faults = []
  for (let at = 0; at < tries; at++) {
    faults.push(...(await withFreshBrowser((open) => faultsOfLendingAfter(1000 + 7 * at, open))))
  }

  return faults
})
