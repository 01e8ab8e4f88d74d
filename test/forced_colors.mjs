#!/usr/bin/env node
// Reads the page's pixels with forced colors, as a high-contrast theme sets them.
import assert from "node:assert/strict"
import { setTimeout as sleep } from "node:timers/promises"

import { withPage } from "./support/chromium.mjs"

const tools = ["Big burn", "Small burn", "Clear cedars", "Build a blind"]
const swatchColors = { short: [179, 204, 107], medium: [79, 138, 63], tall: [196, 149, 75] }

// These two are as WCAG defines them.
function luminance(color) {
  const [red, green, blue] = color.map(part => part / 255)
    .map(part => part <= 0.04045 ? part / 12.92 : ((part + 0.055) / 1.055) ** 2.4)
  return 0.2126 * red + 0.7152 * green + 0.0722 * blue
}

function contrast(one, other) {
  const [dark, light] = [one, other].map(luminance).sort((a, b) => a - b)
  return (light + 0.05) / (dark + 0.05)
}

function commonest(pixels) {
  const groups = [...Map.groupBy(pixels, String).values()]
  return groups.reduce((most, group) => group.length > most.length ? group : most)[0]
}

await withPage([], async page => {
  const faults = []

  // It's enlarged, so that thin strokes have pixels of their full color.
  const pixelsIn = ({ x, y, width, height }) => page.screenshot({ x, y, width, height, scale: 3 })

  const boxesOf = selector => page.run(selector => [...document.querySelectorAll(selector)]
    .map(it => it.getBoundingClientRect().toJSON()), selector)

  const textsIn = selector => page.run(selector => [...document.querySelectorAll(selector)]
    .flatMap(it => [it, ...it.querySelectorAll("*")].flatMap(part => [...part.childNodes]))
    .filter(node => node instanceof Text && node.data.trim() !== "")
    .map(node => {
      const range = new Range()
      range.selectNode(node)
      return { text: node.data, box: range.getBoundingClientRect().toJSON() }
    }), selector)

  async function checkTexts(where, selector) {
    const texts = await textsIn(selector)
    assert.ok(texts.length > 0)
    for (const { text, box } of texts) {
      const pixels = await pixelsIn(box)
      const background = commonest(pixels)
      const ratio = pixels.reduce((most, pixel) => Math.max(most, contrast(pixel, background)), 1)
      if (ratio < 4.5) faults.push(`${where}: "${text}" has a contrast of ${ratio.toFixed(1)}`)
    }
  }

  async function checkTool(where, tool) {
    await checkTexts(where, `[aria-label="${tool}"]`)
    const fills = []
    for (const box of await boxesOf(".tools button")) fills.push(commonest(await pixelsIn(box)))
    const [chosen] = fills.splice(tools.indexOf(tool), 1)
    if (fills.some(fill => contrast(fill, chosen) < 3)) faults.push(`${where}: ${tool} doesn't look chosen`)
  }

  async function checkSwatches(where, scope) {
    for (const [cover, color] of Object.entries(swatchColors)) {
      const boxes = await boxesOf(`${scope} .swatch-${cover}`)
      assert.ok(boxes.length > 0)
      for (const box of boxes) {
        const shown = commonest(await pixelsIn(box))
        if (`${shown}` !== `${color}`) faults.push(`${where}: a ${cover} swatch is ${shown}`)
      }
    }
  }

  // The wait is for colors that fade from one to the next.
  async function click(label) {
    await page.click(label)
    await sleep(300)
  }

  // The browser leaves the colors of whatever is chosen to the page, with or without the pointer on it.
  async function checkChosen(where, scope) {
    const selector = `${scope} :is([aria-pressed="true"], [aria-selected="true"])`
    await checkTexts(where, selector)
    for (const { x, y } of await boxesOf(selector)) {
      await page.send("Input.dispatchMouseEvent", { type: "mouseMoved", x: x + 6, y: y + 6 })
      await sleep(300)
      await checkTexts(`${where}, under the pointer`, `${selector}:hover`)
    }

    await page.send("Input.dispatchMouseEvent", { type: "mouseMoved", x: 0, y: 0 })
  }

  await click("Listen")
  await click("To the ranch")
  for (const scheme of ["light", "dark"]) {
    await page.setMedia({ "forced-colors": "active", "prefers-color-scheme": scheme })
    for (const tool of tools) {
      await click(tool)
      await checkTool(scheme, tool)
    }

    await checkSwatches(`${scheme} legend`, ".caption")
    await checkSwatches(`${scheme} cards`, ".hills")
    await checkChosen(`${scheme} planner`, ".game")

    await click("Help")
    await checkSwatches(`${scheme} Help`, ".guide")
    await checkChosen(`${scheme} Help`, ".guide")
    await click("To the ranch")

    await click("Run the year")
    await checkChosen(`${scheme} count`, ".dawn-count")
    await click(scheme === "light" ? "On to year 2" : "On to year 3")
    await click("Books")
    await checkChosen(`${scheme} books`, ".books")
    await click("Close")
  }

  assert.equal(faults.length, 0, faults.join("\n"))
})
