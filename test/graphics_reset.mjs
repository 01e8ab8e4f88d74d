#!/usr/bin/env node
// Restarts Chromium's GPU process, as a driver's crash would, which wipes every canvas.
import assert from "node:assert/strict"
import { setTimeout as sleep } from "node:timers/promises"

import { until, withPage } from "./support/chromium.mjs"

// These put canvases on a GPU that's drawn in software, and keep them there however often it crashes.
const acceleration = [
  "--enable-gpu", "--enable-gpu-rasterization", "--ignore-gpu-blocklist", "--use-gl=angle",
  "--use-angle=swiftshader", "--enable-unsafe-swiftshader", "--disable-gpu-process-crash-limit",
]

// The GPU smooths a few edges differently each time that it paints. The homestead alone is over a
// thousand pixels.
function looksLike(picture, other) {
  const differs = (pixel, at) => pixel.some((part, color) => Math.abs(part - other[at][color]) > 16)
  return picture.filter(differs).length < 200
}

await withPage(acceleration, async page => {
  const save = () => page.run(() => localStorage.getItem("ranch"))

  // The window, once it has stopped changing.
  async function stillPicture() {
    let last = await page.screenshot()
    await until("the picture is still", async () => {
      const earlier = last
      await sleep(500)
      last = await page.screenshot()
      return looksLike(last, earlier)
    })
    return last
  }

  async function resetGraphics() {
    await page.run(() => {
      window.isRestored = false
      document.addEventListener("contextrestored", () => { window.isRestored = true }, true)
    })
    await page.sendToBrowser("Browser.crashGpuProcess")
    await until("the browser restores a canvas", () => page.run(() => window.isRestored))
  }

  const expectBack = (name, picture) => until(
    `${name} looks as it did before the reset`,
    async () => looksLike(await page.screenshot(), picture),
  )

  for (const label of ["To the ranch", "Run the year", "On to year 2", "Next spring"]) {
    await page.click(label)
  }

  const nextSpring = await stillPicture()
  await page.click("This spring")
  const thisSpring = await stillPicture()
  const saved = await save()
  assert.ok(saved)

  await resetGraphics()
  await expectBack("this spring", thisSpring)
  await page.click("Next spring")
  await expectBack("next spring", nextSpring)
  assert.equal(await save(), saved)
})
