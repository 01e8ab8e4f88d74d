#!/usr/bin/env node
// Restarts Chromium's GPU process, as a driver's crash would, which wipes every canvas.
import assert from "node:assert/strict"
import { setTimeout as sleep } from "node:timers/promises"

import { until, withPage } from "./support/chromium.mjs"

// These put canvases on a GPU that's drawn in software, and keep them there however often it crashes.
const acceleration = [
  "--enable-gpu", "--enable-gpu-rasterization", "--ignore-gpu-blocklist", "--use-gl=angle",
  "--use-angle=swiftshader", "--enable-unsafe-swiftshader", "--disable-gpu-process-crash-limit",
]

// The GPU smooths a few edges differently each time that it paints. The homestead alone is over a
// thousand pixels.
function looksLike(picture, other) {
  const differs = (pixel, at) => pixel.some((part, color) => Math.abs(part - other[at][color]) > 16)
  return picture.filter(differs).length < 200
}

await withPage(acceleration, async page => {
  const save = () => page.run(() => localStorage.getItem("ranch"))

  // The window, once it has stopped changing.
  async function stillPicture() {
    let last = await page.screenshot()
    await until("the picture is still", async () => {
      const earlier = last
      await sleep(500)
      last = await page.screenshot()
      return looksLike(last, earlier)
    })
    return last
  }

  const crash = () => page.sendToBrowser("Browser.crashGpuProcess")

  // A tab that's behind another has no frames in which to notice.
  async function crashWhileHidden() {
    const { targetId } = await page.sendToBrowser("Target.createTarget", { url: "about:blank" })
    await until("the tab is hidden", () => page.run(() => document.hidden))
    await crash()
    await sleep(1000)
    await page.sendToBrowser("Target.closeTarget", { targetId })
    await page.send("Page.bringToFront")
  }

  const expectBack = (name, picture) => until(
    `${name} looks as it did before the reset`,
    async () => looksLike(await page.screenshot(), picture),
  )

  async function expectToSurvive(name, reset = crash) {
    const picture = await stillPicture()
    await page.run(() => {
      window.isRestored = false
      document.addEventListener("contextrestored", () => { window.isRestored = true }, true)
    })
    await reset()
    await until("the browser restores a canvas", () => page.run(() => window.isRestored))
    await expectBack(name, picture)
  }

  // Each screen that has a canvas is tried. The ending's is the count's.
  await expectToSurvive("Help")
  for (const label of ["To the ranch", "Run the year"]) await page.click(label)
  await expectToSurvive("the count")
  for (const label of ["On to year 2", "Next spring"]) await page.click(label)

  const nextSpring = await stillPicture()
  await page.click("This spring")
  const saved = await save()
  assert.ok(saved)

  await expectToSurvive("this spring")
  await page.click("Next spring")
  await expectBack("next spring, which wasn't showing,", nextSpring)
  await expectToSurvive("next spring")
  await expectToSurvive("a hidden tab", crashWhileHidden)
  assert.equal(await save(), saved)
})
