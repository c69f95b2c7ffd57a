// Says where things are on the screen, and whether they can be seen there.

Object.assign(probe, {
  // Says where a control is, as soon as it's drawn.
  async firstSightOf(label) {
    const { x, y, width, height } = (await control(label)).getBoundingClientRect()
    return { x: x + width / 2, y: y + height / 2 }
  },

  // Scrolls a control into sight, and says where it is.
  async middleOf(label) {
    const found = await control(label)
    found.scrollIntoView({ block: "nearest", behavior: "instant" })
    await settle()
    const { x, y, width, height } = found.getBoundingClientRect()
    return { x: x + width / 2, y: y + height / 2 }
  },

  async rightEndOf(label) {
    const { x, y } = await probe.middleOf(label)
    return { x: x + (await control(label)).offsetWidth / 2 - 8, y }
  },

  // A point just to the right of the help, which is over the dial on a wide screen.
  besideHelp: () => ({ x: all("dialog")[0].getBoundingClientRect().right + 5, y: innerHeight * 0.6 }),

  onScreen: (selector, [x, y]) => new DOMPoint(x, y).matrixTransform(all(selector)[0].getScreenCTM()).toJSON(),

  // Whether there's a match, and the whole of each one is on the screen.
  isInSight(selector) {
    const boxes = all(selector).map(element => element.getBoundingClientRect())
    return boxes.length > 0 && boxes.every(({ left, top, right, bottom, width }) =>
      width > 0 && left >= 0 && top >= 0 && right <= innerWidth && bottom <= innerHeight)
  },

  // Whether there's a match, and all of each one's text is on the screen, with nothing over it and
  // none of it cut off.
  isLegible(selector) {
    const isShown = (element, { left, top, right, bottom }) =>
      [left + 1, right - 1].every(x => [top + 1, bottom - 1].every(y => element.contains(document.elementFromPoint(x, y))))
    return all(selector).length > 0 && all(selector).every(element => {
      const text = new Range()
      text.selectNodeContents(element)
      return [...text.getClientRects()].every(line => isShown(element, line))
    })
  },

  countDrawn: selector => all(selector).filter(element => element.checkVisibility()).length,

  widthOf: selector => all(selector)[0].getBoundingClientRect().width,

  // In the page's pixels, for text in an <svg>.
  smallestType: selector => Math.min(...all(selector).map(text =>
    parseFloat(getComputedStyle(text).fontSize) * text.getScreenCTM().a)),

  // Scrolls this many screenfuls past an element's top, and says whether there's more below.
  async scrollTo(selector, screenfuls) {
    all(selector)[0].scrollIntoView({ behavior: "instant" })
    scrollBy({ top: screenfuls * innerHeight, behavior: "instant" })
    await settle()
    return all(selector)[0].getBoundingClientRect().bottom > innerHeight
  },

  async scrollToEnd() {
    scrollTo({ top: document.documentElement.scrollHeight, behavior: "instant" })
    await settle()
  },
})
