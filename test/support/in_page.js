// This runs in the page, before the game does.
{
  // The game's frames go on coming, but its clock only moves in `wait`.
  let now = 0, holdsFades = false
  const realFrame = requestAnimationFrame.bind(window)
  const nextFrame = () => new Promise(realFrame)
  window.requestAnimationFrame = callback => realFrame(() => callback(now))

  // A timer that comes due while timers are held waits until they're let go.
  let timersHeld = Promise.withResolvers()
  timersHeld.resolve()
  const realTimeout = setTimeout.bind(window)
  window.setTimeout = (callback, ms) => realTimeout(() => timersHeld.promise.then(callback), ms)

  const all = selector => [...document.querySelectorAll(selector)]
  const labelOf = element => element.ariaLabel ?? element.textContent
  const dye = document.createElement("style"), hiding = document.createElement("style")

  async function until(find) {
    while (!find()) await nextFrame()
    return find()
  }

  const control = label => until(() => all("button, a").find(one => !one.disabled && labelOf(one) === label))

  // Lets the page draw, and skips to the end of any fade or shutter that's under way, unless
  // those are being held.
  async function settle() {
    await nextFrame()
    await nextFrame()
    for (const animation of document.getAnimations()) {
      if (animation.effect.getTiming().iterations === Infinity || holdsFades) animation.pause()
      else animation.finish()
    }
  }

  function newCanvas(width, height) {
    return new OffscreenCanvas(width, height).getContext("2d", { willReadFrequently: true })
  }

  // An element's box in the screen's pixels, with one to spare on each side.
  function areaOf(selector) {
    const box = all(selector)[0].getBoundingClientRect()
    const [left, top] = [box.left, box.top].map(at => Math.floor(at * devicePixelRatio) - 1)
    const [right, bottom] = [box.right, box.bottom].map(at => Math.ceil(at * devicePixelRatio) + 1)
    return [left, top, right - left, bottom - top]
  }

  function bitmapOf(picture) {
    return createImageBitmap(new Blob([Uint8Array.from(atob(picture), letter => letter.charCodeAt(0))]))
  }

  function pixelsOf(bitmap, [left, top, width, height]) {
    const canvas = newCanvas(width, height)
    canvas.drawImage(bitmap, -left, -top)
    return new Uint32Array(canvas.getImageData(0, 0, width, height).data.buffer)
  }

  // From an element's own units to the pixels of an area.
  function toPixels(element, [left, top]) {
    return new DOMMatrix().translate(-left, -top).scale(devicePixelRatio).multiply(element.getScreenCTM())
  }

  // The pixels of a slot. The browser may smooth those within one of its outline, so they're all
  // put in, or else all left out.
  function maskOf(rim, area, { hasOutline = true } = {}) {
    const [, , width, height] = area
    const canvas = newCanvas(width, height), outline = new Path2D()
    outline.addPath(new Path2D(rim.getAttribute("d")), toPixels(rim, area))
    canvas.lineWidth = 2
    canvas.fill(outline)
    if (!hasOutline) canvas.globalCompositeOperation = "destination-out"
    canvas.stroke(outline)
    return new Uint32Array(canvas.getImageData(0, 0, width, height).data.buffer)
  }

  function indexesInside(rim, area) {
    const indexes = []
    maskOf(rim, area, { hasOutline: false }).forEach((color, at) => {
      if (color >>> 24 === 255) indexes.push(at)
    })
    return indexes
  }

  window.probe = {
    async start(zoom) {
      await until(() => all(".glass, .bill")[0])
      await settle()
      if (Math.abs(devicePixelRatio - zoom) > 0.001) throw new Error("the zoom wasn't set")
    },

    labels: selector => all(selector).map(labelOf),

    async wait(ms) {
      for (const end = now + ms; now < end; await settle()) now = Math.min(now + 250, end)
    },

    async click(label) {
      (await control(label)).click()
      await settle()
    },

    // Says where a control is, as soon as it's drawn.
    async firstSightOf(label) {
      const { x, y, width, height } = (await control(label)).getBoundingClientRect()
      return { x: x + width / 2, y: y + height / 2 }
    },

    // Scrolls a control into sight, and says where it is.
    async middleOf(label) {
      const found = await control(label)
      found.scrollIntoView({ block: "nearest", behavior: "instant" })
      await settle()
      const { x, y, width, height } = found.getBoundingClientRect()
      return { x: x + width / 2, y: y + height / 2 }
    },

    async rightEndOf(label) {
      const { x, y } = await probe.middleOf(label)
      return { x: x + (await control(label)).offsetWidth / 2 - 8, y }
    },

    // A point just to the right of the help, which is over the dial on a wide screen.
    besideHelp: () => ({ x: all("dialog")[0].getBoundingClientRect().right + 5, y: innerHeight * 0.6 }),

    // Whether there's a match, and the whole of each one is on the screen.
    isInSight(selector) {
      const boxes = all(selector).map(element => element.getBoundingClientRect())
      return boxes.length > 0 && boxes.every(({ left, top, right, bottom, width }) =>
        width > 0 && left >= 0 && top >= 0 && right <= innerWidth && bottom <= innerHeight)
    },

    // Whether there's a match, and all of each one's text is on the screen, with nothing over it and
    // none of it cut off.
    isLegible(selector) {
      const isShown = (element, { left, top, right, bottom }) =>
        [left + 1, right - 1].every(x => [top + 1, bottom - 1].every(y => element.contains(document.elementFromPoint(x, y))))
      return all(selector).length > 0 && all(selector).every(element => {
        const text = new Range()
        text.selectNodeContents(element)
        return [...text.getClientRects()].every(line => isShown(element, line))
      })
    },

    countDrawn: selector => all(selector).filter(element => element.checkVisibility()).length,

    widthOf: selector => all(selector)[0].getBoundingClientRect().width,

    // In the page's pixels, for text in an <svg>.
    smallestType: selector => Math.min(...all(selector).map(text =>
      parseFloat(getComputedStyle(text).fontSize) * text.getScreenCTM().a)),

    async scrollToEnd() {
      scrollTo({ top: document.documentElement.scrollHeight, behavior: "instant" })
      await settle()
    },

    selection: () => getSelection().toString(),

    async pressOnDial(key, times) {
      for (let i = 0; i < times; i++) {
        all("#dial")[0].dispatchEvent(new KeyboardEvent("keydown", { key, bubbles: true }))
      }
      await settle()
    },

    // Plays any windows that are left.
    async finishGame() {
      while (!all(".bill")[0]) {
        await probe.pressOnDial("ArrowUp", 8)
        await probe.click("Lift the board")
        await probe.click(labelOf(all(".paper .primary")[0]))
      }
    },

    onScreen: (selector, [x, y]) => new DOMPoint(x, y).matrixTransform(all(selector)[0].getScreenCTM()).toJSON(),

    // Paints all that's in an element one color.
    async dye(selector, color) {
      dye.textContent = `${selector} * { fill: ${color} !important; stroke: ${color} !important }`
      document.head.append(dye)
      await settle()
    },

    // Hides what a selector matches, and shows again what was hidden before.
    async hide(selector) {
      hiding.textContent = `${selector} { visibility: hidden }`
      document.head.append(hiding)
      await settle()
    },

    // While this is on, a fade or a shutter that starts gets no further.
    async holdFades(isOn) {
      holdsFades = isOn
      await settle()
    },

    holdTimers(isOn) {
      if (isOn) timersHeld = Promise.withResolvers()
      else timersHeld.resolve()
    },

    slowDatabase(ms) {
      indexedDB.open = (...values) => {
        delete indexedDB.open
        const request = indexedDB.open(...values)
        request.addEventListener("success", event => {
          event.stopImmediatePropagation()
          realTimeout(() => request.dispatchEvent(new Event("success")), ms)
        }, { once: true })
        return request
      }
    },

    refuseClipboard() {
      navigator.clipboard.write = navigator.clipboard.writeText =
        () => Promise.reject(new DOMException("Write permission denied.", "NotAllowedError"))
    },

    localTexts: () => ({ ...localStorage }),

    // Leaves localStorage as a crash does, with only what had reached the disk.
    rollBackTo(texts) {
      localStorage.clear()
      Object.assign(localStorage, texts)
    },

    addStyle(css) {
      document.head.appendChild(document.createElement("style")).textContent = css
    },

    style: (selector, property) => getComputedStyle(all(selector)[0]).getPropertyValue(property),

    // Sets the time of the animations that loop, which the game's clock doesn't drive.
    async seek(ms) {
      for (const animation of document.getAnimations()) {
        if (animation.playState === "paused") animation.currentTime = ms
      }
      await settle()
    },

    // The middle of each pixel inside a rim, and a pixel's width, in the drawing's own units.
    pointsInside(selector) {
      const rim = all(selector)[0], area = areaOf(selector), width = area[2]
      const toUnits = toPixels(rim, area).inverse()
      const points = indexesInside(rim, area)
        .map(at => toUnits.transformPoint({ x: at % width + 0.5, y: Math.floor(at / width) + 0.5 }))
      return { points: points.map(({ x, y }) => [x, y]), pixel: toUnits.a }
    },

    // For each rim, the colors that a picture has at those same pixels, as 0xAABBGGRR.
    async colorsInside(selectors, picture) {
      const screen = await bitmapOf(picture)
      return selectors.map(selector => {
        const area = areaOf(selector), pixels = pixelsOf(screen, area)
        return indexesInside(all(selector)[0], area).map(at => pixels[at])
      })
    },

    // The least of a picture's red, green and blue, at each of some points in an <svg>'s own units.
    async whitenessAt(selector, points, picture) {
      const area = areaOf(selector), pixels = pixelsOf(await bitmapOf(picture), area)
      const matrix = toPixels(all(selector)[0], area)
      return points.map(([x, y]) => matrix.transformPoint({ x, y }))
        .map(({ x, y }) => pixels[Math.floor(y) * area[2] + Math.floor(x)])
        .map(color => Math.min(color & 255, color >> 8 & 255, color >> 16 & 255))
    },

    // Scrolls this many screenfuls past an element's top, and says whether there's more below.
    async scrollTo(selector, screenfuls) {
      all(selector)[0].scrollIntoView({ behavior: "instant" })
      scrollBy({ top: screenfuls * innerHeight, behavior: "instant" })
      await settle()
      return all(selector)[0].getBoundingClientRect().bottom > innerHeight
    },

    // Names the places in an element where any of the pictures differs at all from the first:
    // a slot by its letter, the help's as "slots", and anything else as "elsewhere".
    async changes(selector, pictures) {
      const area = areaOf(selector)
      const slots = all(`${selector} :is(.rim, .rims)`)
        .map(rim => [rim.closest(".slot")?.textContent ?? "slots", maskOf(rim, area)])
      const [first, ...others] = (await Promise.all(pictures.map(bitmapOf))).map(one => pixelsOf(one, area))
      const places = new Set()
      first.forEach((color, at) => {
        if (others.every(other => other[at] === color)) return
        places.add(slots.find(([, mask]) => mask[at])?.[0] ?? "elsewhere")
      })
      return [...places]
    },
  }
}
