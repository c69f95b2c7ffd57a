// Restyles the page for a picture, and reads that picture's pixels.

const dye = document.createElement("style"), hiding = document.createElement("style")

function newCanvas(width, height) {
  return new OffscreenCanvas(width, height).getContext("2d", { willReadFrequently: true })
}

// An element's box in the screen's pixels, with one to spare on each side.
function areaOf(selector) {
  const box = all(selector)[0].getBoundingClientRect()
  const [left, top] = [box.left, box.top].map(at => Math.floor(at * devicePixelRatio) - 1)
  const [right, bottom] = [box.right, box.bottom].map(at => Math.ceil(at * devicePixelRatio) + 1)
  return [left, top, right - left, bottom - top]
}

function bitmapOf(picture) {
  return createImageBitmap(new Blob([Uint8Array.from(atob(picture), letter => letter.charCodeAt(0))]))
}

function pixelsOf(bitmap, [left, top, width, height]) {
  const canvas = newCanvas(width, height)
  canvas.drawImage(bitmap, -left, -top)
  return new Uint32Array(canvas.getImageData(0, 0, width, height).data.buffer)
}

// From an element's own units to the pixels of an area.
function toPixels(element, [left, top]) {
  return new DOMMatrix().translate(-left, -top).scale(devicePixelRatio).multiply(element.getScreenCTM())
}

// The pixels of a slot. The browser may smooth those within one of its outline, so they're all
// put in, or else all left out.
function maskOf(rim, area, { hasOutline = true } = {}) {
  const [, , width, height] = area
  const canvas = newCanvas(width, height), outline = new Path2D()
  outline.addPath(new Path2D(rim.getAttribute("d")), toPixels(rim, area))
  canvas.lineWidth = 2
  canvas.fill(outline)
  if (!hasOutline) canvas.globalCompositeOperation = "destination-out"
  canvas.stroke(outline)
  return new Uint32Array(canvas.getImageData(0, 0, width, height).data.buffer)
}

function indexesInside(rim, area) {
  const indexes = []
  maskOf(rim, area, { hasOutline: false }).forEach((color, at) => {
    if (color >>> 24 === 255) indexes.push(at)
  })
  return indexes
}

Object.assign(probe, {
  // Paints all that's in an element one color.
  async dye(selector, color) {
    dye.textContent = `${selector} * { fill: ${color} !important; stroke: ${color} !important }`
    document.head.append(dye)
    await settle()
  },

  // Hides what a selector matches, and shows again what was hidden before.
  async hide(selector) {
    hiding.textContent = `${selector} { visibility: hidden }`
    document.head.append(hiding)
    await settle()
  },

  addStyle(css) {
    document.head.appendChild(document.createElement("style")).textContent = css
  },

  // The middle of each pixel inside a rim, and a pixel's width, in the drawing's own units.
  pointsInside(selector) {
    const rim = all(selector)[0], area = areaOf(selector), width = area[2]
    const toUnits = toPixels(rim, area).inverse()
    const points = indexesInside(rim, area)
      .map(at => toUnits.transformPoint({ x: at % width + 0.5, y: Math.floor(at / width) + 0.5 }))
    return { points: points.map(({ x, y }) => [x, y]), pixel: toUnits.a }
  },

  // For each rim, the colors that a picture has at those same pixels, as 0xAABBGGRR.
  async colorsInside(selectors, picture) {
    const screen = await bitmapOf(picture)
    return selectors.map(selector => {
      const area = areaOf(selector), pixels = pixelsOf(screen, area)
      return indexesInside(all(selector)[0], area).map(at => pixels[at])
    })
  },

  // The least of a picture's red, green and blue, at each of some points in an <svg>'s own units.
  async whitenessAt(selector, points, picture) {
    const area = areaOf(selector), pixels = pixelsOf(await bitmapOf(picture), area)
    const matrix = toPixels(all(selector)[0], area)
    return points.map(([x, y]) => matrix.transformPoint({ x, y }))
      .map(({ x, y }) => pixels[Math.floor(y) * area[2] + Math.floor(x)])
      .map(color => Math.min(color & 255, color >> 8 & 255, color >> 16 & 255))
  },

  // Names the places in an element where any of the pictures differs at all from the first:
  // a slot by its letter, the help's as "slots", and anything else as "elsewhere".
  async changes(selector, pictures) {
    const area = areaOf(selector)
    const slots = all(`${selector} :is(.rim, .rims)`)
      .map(rim => [rim.closest(".slot")?.textContent ?? "slots", maskOf(rim, area)])
    const [first, ...others] = (await Promise.all(pictures.map(bitmapOf))).map(one => pixelsOf(one, area))
    const places = new Set()
    first.forEach((color, at) => {
      if (others.every(other => other[at] === color)) return
      places.add(slots.find(([, mask]) => mask[at])?.[0] ?? "elsewhere")
    })
    return [...places]
  },
})
