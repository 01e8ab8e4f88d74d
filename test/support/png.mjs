// Reads the PNGs that Chromium's screenshots come in, which have 8 bits to a color.
import { inflateSync } from "node:zlib"

function paeth(left, up, corner) {
  const off = value => Math.abs(left + up - corner - value)
  if (off(left) <= off(up) && off(left) <= off(corner)) return left
  return off(up) <= off(corner) ? up : corner
}

const predictors = [() => 0, left => left, (_, up) => up, (left, up) => (left + up) >> 1, paeth]

// Returns each pixel as [red, green, blue], row by row.
export function pixelsOf(png) {
  const chunks = []
  for (let at = 8; at < png.length; at += 12 + png.readUInt32BE(at)) {
    const isData = png.toString("ascii", at + 4, at + 8) === "IDAT"
    if (isData) chunks.push(png.subarray(at + 8, at + 8 + png.readUInt32BE(at)))
  }

  const bytes = inflateSync(Buffer.concat(chunks))
  const channels = png[25] === 6 ? 4 : 3
  const rowSize = png.readUInt32BE(16) * channels
  const pixels = []
  let above = []
  for (let start = 0; start < bytes.length; start += 1 + rowSize) {
    const predict = predictors[bytes[start]]
    const row = bytes.subarray(start + 1, start + 1 + rowSize)
    for (let at = 0; at < rowSize; at++) {
      row[at] += predict(row[at - channels] ?? 0, above[at] ?? 0, above[at - channels] ?? 0)
    }

    for (let at = 0; at < rowSize; at += channels) pixels.push([row[at], row[at + 1], row[at + 2]])
    above = row
  }

  return pixels
}
