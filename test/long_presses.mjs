#!/usr/bin/env node
// Presses on a door while the page is busy. Page tests can't stall a page or delay an event, so this
// runs in real time. Each answer depends only on the events' own times.
import assert from "node:assert/strict"
import { sleep, withChromium } from "./lib/chromium.mjs"

const fourthDoor = [335, 642]

await withChromium(async open => {
  const tab = await open(390, 800)
  const stall = ms => tab.run(`for (const end = Date.now() + ${ms}; Date.now() < end;);`)
  const sleepUntil = time => sleep(time - Date.now())
  const pins = () => tab.run(`[...document.querySelectorAll(".pin")].map(pin => pin.ariaLabel[5]).join("")`)

  async function startPaused() {
    await tab.press("l")
    await tab.run(`document.querySelector("#nights tbody button").focus()`)
    for (const key of ["Enter", "p"]) await tab.press(key)
  }

  // Gives the pinned doors, a bar, and the queue from the lit door on, which it finds by pinning.
  async function doors() {
    await tab.run(`new Promise(caughtUp => requestAnimationFrame(() => setTimeout(caughtUp)))`)
    const pinned = await pins()
    for (let count = pinned.length; count < 7; count++) await tab.press("h")
    const seven = await pins(), last = [..."12345678"].find(door => !seven.includes(door))
    return `${pinned}|${seven.slice(pinned.length)}${last}`
  }

  async function stallAsFingerLands() {
    await startPaused()
    const stalled = stall(320)
    await sleep(20)
    const landed = Date.now(), down = tab.finger("down", fourthDoor, landed)
    await sleepUntil(landed + 600)
    await Promise.all([stalled, down, tab.finger("up", fourthDoor, landed + 600)])
    return doors()
  }

  async function stallAsFingerLifts() {
    await startPaused()
    const landed = Date.now()
    await tab.finger("down", fourthDoor, landed)
    await sleepUntil(landed + 200)
    const stalled = stall(500)
    await sleepUntil(landed + 300)
    await Promise.all([stalled, tab.finger("up", fourthDoor, landed + 300)])
    return doors()
  }

  assert.deepEqual([await stallAsFingerLands(), await stallAsFingerLifts()], ["4|1235678", "|41235678"])
})
