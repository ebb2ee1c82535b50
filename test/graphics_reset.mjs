#!/usr/bin/env node
// The whole picture comes back by itself when the browser's graphics are reset. A page test can't
// reset a 2D canvas, so this restarts a real Chromium's GPU process.
import assert from "node:assert/strict"
import { writeFileSync } from "node:fs"
import { becomesTrue, chromium, openTab, sleep, until, withChromium } from "./support/chromium.mjs"

function skip(reason) { writeFileSync(process.env.SKIP_FILE, reason) }

// Reading a canvas itself would take it off the GPU.
async function screenshot(tab) { return (await tab.send("Page.captureScreenshot")).data }

// Fewer than one pixel in 2,000 differs by enough to see.
const looksSame = (tab, one, other) => tab.run(async (...pictures) => {
  const [a, b] = await Promise.all(pictures.map(async picture => {
    const bitmap = await createImageBitmap(new Blob([Uint8Array.from(atob(picture), it => it.charCodeAt())]))
    const pen = new OffscreenCanvas(bitmap.width, bitmap.height).getContext("2d", { willReadFrequently: true })
    pen.drawImage(bitmap, 0, 0)
    return pen.getImageData(0, 0, bitmap.width, bitmap.height).data
  }))

  let differing = 0
  for (let i = 0; i < a.length; i += 4) {
    if ([0, 1, 2].some(channel => Math.abs(a[i + channel] - b[i + channel]) > 16)) differing++
  }

  return differing < a.length / 4 / 2000
}, one, other)

async function pictureAtRest(tab) {
  let picture = await screenshot(tab)
  await until(async () => {
    const earlier = picture
    await tab.run(async () => { for (let i = 0; i < 3; i++) await new Promise(requestAnimationFrame) })
    await sleep(300)
    picture = await screenshot(tab)
    return picture === earlier
  }, "the picture never came to rest")
  return picture
}

if (!chromium) skip("There's no Chromium.")
else await withChromium(process.env.SITE, async (send, address) => {
  const tab = await openTab(send, address, 700, 520)
  const { gpu } = await send("SystemInfo.getInfo")
  if (gpu.featureStatus["2d_canvas"] !== "enabled") return skip("This Chromium draws no canvas on a GPU.")

  async function expectItComesBack(what) {
    const before = await pictureAtRest(tab)
    await tab.run(() => {
      window.lost = new Set(document.querySelectorAll("canvas"))
      for (const canvas of lost) canvas.addEventListener("contextrestored", () => lost.delete(canvas))
    })

    await send("Browser.crashGpuProcess")
    await until(() => tab.run(() => lost.size === 0), `the browser didn't reset ${what}`)
    const isBack = await becomesTrue(async () => looksSame(tab, before, await screenshot(tab)))
    assert(isBack, `${what} didn't come back`)
  }

  await tab.press("[aria-label='Choose a log']")
  await tab.press(".log-card", "Heartwood")
  await tab.drag(0, 1)
  await expectItComesBack("Heartwood")
  assert.equal(await tab.run(() => document.querySelector("#growth").textContent), "52 of 54")

  await tab.press("[aria-label='Choose a log']")
  await tab.press("button", "Make a log")
  for (const [brush, ...pores] of [["Knot", 32], ["Soft", 50, 53], ["Food", 64], ["Mushroom", 65]]) {
    await tab.press(".brushes button", brush)
    await tab.drag(...pores)
  }

  await expectItComesBack("the draft")

  await tab.press("button", "Try it")
  await tab.drag(64, 49, 65, 64)
  await expectItComesBack("a try")
})
