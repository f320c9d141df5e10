#!/usr/bin/env node
// Presses on a door while the page is busy. Page tests can't stall a page or delay an event, so this
// runs in real time. Each answer depends only on the events' own times.
import assert from "node:assert/strict"
import { sleep, withChromium } from "./lib/chromium.mjs"

const fourthDoor = [335, 642], lane = [200, 300], fartherLane = [200, 250]

await withChromium(async open => {
  const tab = await open(390, 800)
  const stall = ms => tab.run(`for (const end = Date.now() + ${ms}; Date.now() < end;);`)
  const sleepUntil = time => sleep(time - Date.now())
  const pins = () => tab.run(`[...document.querySelectorAll(".pin")].map(pin => pin.ariaLabel[5]).join("")`)

  async function startPaused() {
    await tab.press("l")
    await tab.run(`document.querySelector("#nights tbody button").focus()`)
    for (const key of ["Enter", "p"]) await tab.press(key)
  }

  // Gives the pinned doors, a bar, and the queue from the lit door on, which it finds by pinning.
  async function doors() {
    await tab.catchUp()
    const pinned = await pins()
    for (let count = pinned.length; count < 7; count++) await tab.press("h")
    const seven = await pins(), last = [..."12345678"].find(door => !seven.includes(door))
    return `${pinned}|${seven.slice(pinned.length)}${last}`
  }

  async function stallAsFingerLands() {
    await startPaused()
    const stalled = stall(320)
    await sleep(20)
    const landed = Date.now(), down = tab.finger("down", fourthDoor, landed)
    await sleepUntil(landed + 600)
    await Promise.all([stalled, down, tab.finger("up", fourthDoor, landed + 600)])
    return doors()
  }

  async function stallAsFingerLifts() {
    await startPaused()
    const landed = Date.now()
    await tab.finger("down", fourthDoor, landed)
    await sleepUntil(landed + 200)
    const stalled = stall(500)
    await sleepUntil(landed + 300)
    await Promise.all([stalled, tab.finger("up", fourthDoor, landed + 300)])
    return doors()
  }

  assert.deepEqual([await stallAsFingerLands(), await stallAsFingerLifts()], ["4|1235678", "|41235678"])

  // Each way that a press on door 4 can end.
  const endings = {
    lift: time => tab.finger("up", fourthDoor, time),
    cancel: time => tab.finger("cancel", fourthDoor, time),
    escape: async time => {
      await tab.press("Escape", time)
      await tab.finger("up", fourthDoor, time + 200)
    },
    // A stalled page is given both of these moves as one event, which has the later time.
    slide: async time => {
      const stalled = stall(100)
      await sleep(20)
      await Promise.all([stalled, tab.finger("move", lane, time), tab.finger("move", fartherLane, time + 200)])
      await tab.finger("up", fartherLane, time + 200)
    },
  }

  // How the doors stand after some pins, and then after a short press or a long one.
  const starts = [
    { pinCount: 0, before: "|12345678", short: "|41235678", long: "4|1235678" },
    { pinCount: 5, before: "12345|678", short: "1235|4678", long: "1235|6784" },
  ]

  const wrong = []
  for (const start of starts) {
    for (const [ending, end] of Object.entries(endings)) {
      for (const length of [490, 510]) {
        for (const heardLate of ["start", "end"]) {
          await startPaused()
          for (let count = 0; count < start.pinCount; count++) await tab.press("h")
          const landed = Date.now() - (heardLate === "start" ? 750 : 0)
          await tab.finger("down", fourthDoor, landed)
          await sleepUntil(landed + 750)
          await end(landed + length)
          const right = length >= 500 ? start.long : ending === "lift" ? start.short : start.before
          const seen = await doors()
          if (seen !== right) wrong.push(`${ending} at ${length} ms, ${heardLate} heard late: ${seen}, not ${right}`)
        }
      }
    }
  }

  assert.deepEqual(wrong, [])
})
