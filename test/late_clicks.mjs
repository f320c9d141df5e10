#!/usr/bin/env node
// A busy page hears of a press late, and by then a dialog may have opened or closed. Page tests can't
// delay an event, so this runs in real time. Each answer depends only on the events' own times.
import assert from "node:assert/strict"
import { sleep, withChromium } from "./lib/chromium.mjs"

await withChromium(async open => {
  const tab = await open(390, 800)
  const isListOpen = () => tab.run(`document.querySelector("#nights") !== null`)
  const sparks = () => tab.run(`document.querySelectorAll("header dd")[3].textContent`)

  await tab.press("l")
  await sleep(500)
  const play = await tab.run(`{
    const box = document.querySelector("#nights tbody button").getBoundingClientRect();
    [box.x + box.width / 2, box.y + box.height / 2]
  }`)

  for (const name of ["finger", "mouse"]) {
    const click = async time => {
      await tab[name]("down", play, time)
      await tab[name]("up", play, time + 50)
      await sleep(200)
      await tab.catchUp()
    }

    await tab.press("Escape")
    await sleep(200)
    const beforeList = Date.now() - 100
    await tab.press("l")
    await sleep(500)
    await click(beforeList)
    assert.ok(await isListOpen(), `a ${name}'s press that began before the list appeared closed it`)

    const first = Date.now() - 50
    await click(first)
    await tab.until(`!document.querySelector("#nights")`)
    await tab.press("p")
    await sleep(700)
    await click(first + 500)
    assert.equal(await sparks(), "10 of 20", `a ${name}'s second click, heard late, was paid for`)
    await click(first + 600)
    assert.notEqual(await sparks(), "10 of 20", `a ${name}'s press after half a second did nothing`)
    await tab.press("l")
  }
})
